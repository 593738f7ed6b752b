import codec
import crc
import swizzle { MemoryStore, Options, Problem, RecordId, Workspace }
import ./helpers { StoreDown, id, sample, sealed, small_options }

test "a segment is loaded when one of its records is wanted" {
  var space = sample(2)
  expect not space.is_loaded(3)
  record = space.find(id(3, 1))
  expect space.is_loaded(3) and not space.is_loaded(2)
  expect record.id == id(3, 1) and space.data(record) == "3:1"
}

test "what's missing is named" {
  var space = sample(2)
  expect space.find(id(9, 0)) fails Problem.no_such_segment(9)
  expect space.add(9, 0, "") fails Problem.no_such_segment(9)
  expect space.find(id(0, 2)) fails Problem.no_such_record(_)
}

test "listing a segment's records loads it, and changes nothing" {
  var space = sample(2)
  expect space.records(3) == [id(3, 0), id(3, 1)] and space.is_loaded(3)
  space.save_all()
  expect space.store.writes == 0
  space.create(9)
  expect space.records(9).is_empty()
}

test "listing fails as any load does" {
  var space = sample(1)
  space.store.segments[2] = []
  space.pin(0)
  expect space.records(9) fails Problem.no_such_segment(9)
  expect space.records(2) fails Problem.damaged(2, :not_a_segment)
  expect space.records(1) fails Problem.all_pinned
  space.store.can_read = false
  expect space.records(1) fails StoreDown {}
  expect space.records(0) == [id(0, 0), id(0, 1)]
}

test "a segment can't be created over one that's stored or loaded" {
  var space = sample(2)
  space.create(9)
  expect space.create(each(u32(0), 9)) fails Problem.segment_exists(_)
}

test "changes reach a later workspace, whose frames may have another size" {
  var space = sample(2)
  record = space.find(id(0, 0))
  space.edit_data(record).copy_from("new")
  expect space.add(1, 0, "third").id == id(1, 2)
  space.save_all()

  var later = Workspace.new(space.store, Options { frames: 2, frame_bytes: 1024 })
  expect later.data(record) == "new"
  third = later.find(id(1, 2))
  expect later.data(third) == "third"
}

test "only a changed segment is written, and only once" {
  var space = sample(2)
  _ = space.find(id(0, 0))
  _ = space.add(1, 0, "")
  space.save_all()
  for segment in u32(0)..4 { space.release(segment) }
  expect space.store.writes == 1
}

type Change = add | set_link | clear_link | edit_data | create

test "each kind of change is enough to have its segment saved" {
  var space = sample(2)
  record = space.find(id(0, 0))
  space.set_link(record, 0, record.id)
  _ = space.follow(record, 0)
  space.save_all()

  before = copy space.store.segments
  match each(Change.all) {
    :add => _ = space.add(0, 0, "")
    :set_link => space.set_link(record, 0, id(1, 0))
    :clear_link => space.set_link(record, 0, none)
    :edit_data => space.edit_data(record).fill(0)
    :create => space.create(9)
  }

  space.save_all()
  expect space.store.writes == 2 and space.store.segments != before
}

test "a segment that can't be saved stays, with its changes" {
  var space = sample(2)
  record = space.add(0, 0, "keep me")
  space.store.can_write = false
  expect space.release(0) fails StoreDown {}
  expect space.is_loaded(0)

  space.store.can_write = true
  space.release(0)
  expect not space.is_loaded(0) and space.data(record) == "keep me"
}

test "a Record isn't fooled by data that mimics it in its old place" {
  var space = sample(1)
  record = space.find(id(0, 1))  // It's 48 bytes from the frame's end.
  space.release(0)

  var mimic = List.filled(64, u8(0))
  mimic.store_le64(64 - 48, 0x0002_0001_0000_0000)
  space.create(9)
  _ = space.add(9, 0, mimic)
  expect space.data(record) == "0:1"
}

test "a Record from a workspace with smaller frames isn't fooled by its own segment's data" {
  var space = Workspace.new(MemoryStore {}, Options { frames: 2, frame_bytes: 64 })
  space.create(1)
  space.create(5)
  kept = space.add(5, 0, "AB")
  space.save_all()

  var mimic = try codec.from_hex("05000000000000000300000000000000")
  mimic.extend("XYZ")
  mimic.grow_to(128, 0)
  var later = Workspace.new(space.store, small_options())
  second = later.add(5, 0, mimic)
  expect later.data(kept) == "AB"
  later.edit_data(kept).fill('!')
  expect later.data(kept) == "!!" and later.data(second) == mimic
}

test "a Record that was never saved isn't fooled by data in a frame of the same size" {
  var space = sample(1)
  space.create(9)
  space.save_all()
  _ = space.add(9, 0, "")
  lost = space.add(9, 1, "")  // It's 32 bytes from the frame's end.

  var mimic = List.filled(32, u8(0))
  mimic.store_le64(0, 0x0001_0001_0000_0009)
  var later = Workspace.new(space.store, small_options(frames: 1))
  _ = later.add(9, 1, mimic)
  expect later.data(lost) fails Problem.no_such_record(_)
  expect later.follow(lost, 0) fails Problem.no_such_record(_)
  expect later.set_link(lost, 0, id(0, 0)) fails Problem.no_such_record(_)
}

type FrameSteps = Int where 0 <= it <= 2

test "a Record from any workspace reaches its own record" (sizes: List<u8>, steps: FrameSteps) {
  var other = Workspace.new(MemoryStore {}, Options { frames: 1, frame_bytes: 256 << steps })
  other.create(5)
  for size in sizes.first_items(3) { _ = other.add(5, 0, List.filled(size % 40, u8(0))) }
  stranger = other.add(5, 0, "")

  // Wherever it points, the first record's data spells its identifier.
  mimic = concat([u32(5).le_bytes(), u32(stranger.id.index).le_bytes()]).repeat(100)
  var space = Workspace.new(MemoryStore {}, Options { frames: 1, frame_bytes: 1024 })
  space.create(5)
  all_data = [mimic, copy "one".bytes, copy "two".bytes, copy "three".bytes]
  for data in all_data {
    record = space.add(5, 1, data)
    space.set_link(record, 0, record.id)
  }

  expect space.data(stranger) == all_data[stranger.id.index]
  expect space.link_count(stranger) == 1 and space.follow(stranger, 0)?.id == stranger.id
}

test "a segment fills its frame exactly, and no further" {
  var space = sample(2)
  space.create(9)
  expect space.add(9, 0xffff_ffff, "") fails Problem.segment_full(9)
  expect space.add(9, 1, "x".repeat(233)) fails Problem.segment_full(9)
  record = space.add(9, 1, "x".repeat(232))
  expect space.add(9, 0, "") fails Problem.segment_full(9)
  space.release(9)
  expect space.data(record) == "x".repeat(232)
}

test "a segment has at most 65,536 records, so no identifier is used twice" {
  var space = Workspace.new(MemoryStore {}, Options { frames: 1, frame_bytes: 1 << 21 })
  space.create(0)
  for _ in 0..65_536 { _ = space.add(0, 0, "") }
  expect space.add(0, 0, "") fails Problem.segment_full(0)
  space.release(0)
  expect space.find(id(0, 65_535)).id == id(0, 65_535)
}

test "a segment that's damaged or too large isn't loaded" {
  var space = Workspace.new(sample(1).store, Options { frames: 1, frame_bytes: 64 })
  space.store.segments[1][20] ^= 1
  expect space.find(id(0, 0)) fails Problem.segment_too_large(0)
  expect space.find(id(1, 0)) fails Problem.damaged(1, :bad_checksum)
  expect not space.is_loaded(0) and not space.is_loaded(1)
}

test "a problem says which record or segment it's about" {
  expect "{Problem.no_such_link(id(3, 1), 2)}" == "record 3:1 has no link 2"
  expect "{Problem.removed(id(2, 0))}" == "record 2:0 was removed"
  expect "{Problem.damaged(3, :bad_checksum)}" == "segment 3 is damaged: its checksum is wrong"
}

test "a Record that was never saved isn't found in a later workspace" {
  var space = sample(1)
  lost = space.add(1, 0, "lost")

  // Another segment's third record has been in the same place.
  var later = Workspace.new(space.store, small_options(frames: 1))
  _ = later.add(0, 0, "kept")
  _ = later.find(id(1, 0))
  expect later.data(lost) fails Problem.no_such_record(_)
}

// In the first version's form, record 1:0 links to 1:1 and 2:0, and record 1:1 has the data "abc".
const old_records: List<u64> = [
  0x1_0000_0001,
  2,
  0x1_0001_0001,
  0x2_0000_0001,
  0x1_0001_0001,
  3 << 32,
  0x63_6261,
]

fn old_image(segment: u32, words: [u64]) -> List<u8> {
  var body = List<u8>()
  for word in words { body.put_le64(word) }
  sealed(1, segment, body)
}

test "a segment can be reverted to the first version's form" {
  var space = sample(2)
  space.store.segments[1] = old_image(1, old_records)
  (source, target) = (space.find(id(1, 0)), space.find(id(1, 1)))
  space.remove(target)
  space.set_link(source, 0, none)
  _ = space.add(1, 0, "new")
  space.revert(1)
  expect space.records(1) == [source.id, target.id]
  expect space.follow(source, 0)?.id == target.id and space.data(target) == "abc"
}

test "a segment in the first version's form loads with 65,536 records, and no more" {
  words =
    List.filled_by(2 * 65_537, n => if n % 2 == 0 { u64(((n / 2 % 65_536) << 16) + 1) } else { 0 })
  var space = Workspace.new(MemoryStore {}, Options { frames: 1, frame_bytes: 1 << 20 })
  space.store.segments[0] = old_image(0, words)
  expect space.pin(0) fails Problem.damaged(0, :bad_record)
  space.store.segments[0] = old_image(0, words[..2 * 65_536])
  expect space.find(id(0, 65_535)).id == id(0, 65_535)
}

test "whatever is under a good checksum is either refused or usable" (
  is_old: Bool,
  changes: List<(u8, u8)>,
) {
  var space = sample(2)
  source = space.find(id(1, 0))
  space.set_link(source, 0, id(1, 1))
  space.set_link(source, 1, id(2, 0))
  space.release(1)
  if is_old { space.store.segments[1] = old_image(1, old_records) }

  edit saved = space.store.segments[1]
  end = saved.size - 4
  for (at, byte) in changes.first_items(2) { saved[8 + Int(at) % (end - 8)] = byte }
  saved.store_le32(end, crc.crc32(0, saved[..end]))
  space.pin(1) catch Problem.damaged(_, _) | Problem.segment_too_large(_) { return }

  for index in u16(0)..16 {
    record = space.find(id(1, index)) catch Problem.no_such_record(_) { break }
    _ = space.edit_data(record).size
    for number in 0..space.link_count(record) { _ = space.link(record, number) }
  }

  expect space.rewritten_count() == 0
  space.save_all()
}

test "data of any size, in runs of any length, comes back" (shapes: List<(u8, u8)>) {
  var space = Workspace.new(MemoryStore {}, Options { frames: 1, frame_bytes: 1 << 17 })
  var plain = List<List<u8>>()
  space.create(0)
  for (size, repeats) in shapes.first_items(50) {
    for _ in 0..=repeats % 4 {
      data = List.filled_by(size, i => u8.wrap(i + plain.size))
      _ = space.add(0, size % 3, data)
      plain.push(data)
    }
  }

  for _ in 0..2 {
    for index, data in plain {
      record = space.find(id(0, u16(index)))
      expect space.data(record) == data and space.link_count(record) == data.size % 3
    }

    space.release(0)
  }
}

test "a saved segment's removed records keep their indexes, and are saved again as they were" {
  // Records 0, 1 and 3 were removed. Record 2 has the data "x", and links to record 3.
  body = [
    "01000000", "0100000000000000", "0000000000000000", "0300",
    "0100", "ffffffff", "00000000",
    "0000", "01000000", "01000000", "78",
    "0000", "ffffffff", "00000000",
  ]

  image = sealed(2, 7, try codec.from_hex(body.join("")))
  var space = Workspace.new(MemoryStore {}, Options { frames: 1, frame_bytes: 32 })
  space.store.segments[7] = image

  expect space.records(7) == [id(7, 2)]
  for index in [u16(0), 1, 3] { expect space.find(id(7, index)) fails Problem.removed(_) }
  expect space.find(id(7, 4)) fails Problem.no_such_record(_)
  record = space.find(id(7, 2))
  expect space.follow(record, 0) fails Problem.removed(RecordId { segment: 7, index: 3 })

  space.store.segments.clear()
  space.edit_data(record).copy_from("x")
  space.save_all()
  expect space.store.segments[7] == image
}
