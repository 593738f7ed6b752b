// Handles whose offsets are out of date, or came from another workspace.

import codec
import swizzle { MemoryStore, Options, Problem, Workspace }
import ./helpers { id, sample, small_options }

test "a Record isn't fooled by data that mimics it in its old place" {
  var space = sample(1)
  record = space.find(id(0, 1))  // It's 48 bytes from the frame's end.
  space.release(0)

  var mimic = List.filled(64, u8(0))
  mimic.store_le64(64 - 48, 0x0002_0001_0000_0000)
  space.create(9)
  _ = space.add(9, 0, mimic)
  expect space.data(record) == "0:1"
}

test "a Record from a workspace with smaller frames isn't fooled by its own segment's data" {
  var space = Workspace.new(MemoryStore {}, Options { frames: 2, frame_bytes: 64 })
  space.create(1)
  space.create(5)
  kept = space.add(5, 0, "AB")
  space.save_all()

  var mimic = try codec.from_hex("05000000000000000300000000000000")
  mimic.extend("XYZ")
  mimic.grow_to(128, 0)
  var later = Workspace.new(space.store, small_options())
  second = later.add(5, 0, mimic)
  expect later.data(kept) == "AB"
  later.edit_data(kept).fill('!')
  expect later.data(kept) == "!!" and later.data(second) == mimic
}

test "a Record that was never saved isn't fooled by data in a frame of the same size" {
  var space = sample(1)
  space.create(9)
  space.save_all()
  _ = space.add(9, 0, "")
  lost = space.add(9, 1, "")  // It's 32 bytes from the frame's end.

  var mimic = List.filled(32, u8(0))
  mimic.store_le64(0, 0x0001_0001_0000_0009)
  var later = Workspace.new(space.store, small_options(frames: 1))
  _ = later.add(9, 1, mimic)
  expect later.data(lost) fails Problem.no_such_record(_)
  expect later.follow(lost, 0) fails Problem.no_such_record(_)
  expect later.set_link(lost, 0, id(0, 0)) fails Problem.no_such_record(_)
}

test "a Record that was never saved isn't found in a later workspace" {
  var space = sample(1)
  lost = space.add(1, 0, "lost")

  // Another segment's third record has been in the same place.
  var later = Workspace.new(space.store, small_options(frames: 1))
  _ = later.add(0, 0, "kept")
  _ = later.find(id(1, 0))
  expect later.data(lost) fails Problem.no_such_record(_)
}

type FrameSteps = Int where 0 <= it <= 2

test "a Record from any workspace reaches its own record" (sizes: List<u8>, steps: FrameSteps) {
  var other = Workspace.new(MemoryStore {}, Options { frames: 1, frame_bytes: 256 << steps })
  other.create(5)
  for size in sizes.first_items(3) { _ = other.add(5, 0, List.filled(size % 40, u8(0))) }
  stranger = other.add(5, 0, "")

  // Wherever it points, the first record's data spells its identifier.
  mimic = concat([u32(5).le_bytes(), u32(stranger.id.index).le_bytes()]).repeat(100)
  var space = Workspace.new(MemoryStore {}, Options { frames: 1, frame_bytes: 1024 })
  space.create(5)
  all_data = [mimic, copy "one".bytes, copy "two".bytes, copy "three".bytes]
  for data in all_data {
    record = space.add(5, 1, data)
    space.set_link(record, 0, record.id)
  }

  expect space.data(stranger) == all_data[stranger.id.index]
  expect space.link_count(stranger) == 1 and space.follow(stranger, 0)?.id == stranger.id
}
