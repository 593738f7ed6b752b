// Loading segments whose bytes are spelled out, in the first version's form and in today's.

import codec
import swizzle { MemoryStore, Options, Problem, RecordId, Workspace }
import ./helpers { first_version_sample, found, id, reopen, sample, sealed }

test "a segment can be reverted to the first version's form" {
  var space = sample(2)
  space.store.segments[1] = first_version_sample()
  (source, target) = (space.find(id(1, 0)), space.find(id(1, 1)))
  space.remove(target)
  space.set_link(source, 0, none)
  _ = space.add(1, 0, "new")
  space.revert(1)
  expect space.records(1) == [source.id, target.id]
  expect space.follow(source, 0)?.id == target.id and space.data(target) == "abc"
}

test "the first version's form is only written again for a change, even one that was reverted" {
  var space = sample(2)
  space.store.segments[1] = first_version_sample()
  reopen(edit space)
  source = space.find(id(1, 0))
  for _ in 0..2 { _ = space.follow(source, 0) }
  space.release(1)
  expect space.store.writes == 0

  expect space.add(1, 0, "new").id == id(1, 2)
  space.revert(1)
  space.release(1)
  expect space.store.saved == [1] and space.store.segments[1].starts_with("SWZ2")

  reopen(edit space)
  expect space.find(id(1, 2)) fails Problem.removed(_)
  expect space.add(1, 0, "newer").id == id(1, 3)
  expect found(edit space, id(1, 1)) == "abc"
}

test "a segment in the first version's form loads with 65,536 records, and no more" {
  var body = List<u8>()
  for n in 0..65_537 {
    body.put_le64(u64(((n % 65_536) << 16) + 1))
    body.put_le64(0)
  }

  var space = Workspace.new(MemoryStore {}, Options { frames: 1, frame_bytes: 1 << 20 })
  space.store.segments[0] = sealed(1, 0, body)
  expect space.pin(0) fails Problem.damaged(0, :bad_record)
  space.store.segments[0] = sealed(1, 0, body[..16 * 65_536])
  expect space.find(id(0, 65_535)).id == id(0, 65_535)
}

test "a saved segment's removed records keep their indexes, and are saved again as they were" {
  // Records 0, 1 and 3 were removed. Record 2 has the data "x", and links to record 3.
  body = [
    "01000000", "0100000000000000", "0000000000000000", "0300",
    "0100", "ffffffff", "00000000",
    "0000", "01000000", "01000000", "78",
    "0000", "ffffffff", "00000000",
  ]

  image = sealed(2, 7, try codec.from_hex(body.join("")))
  var space = Workspace.new(MemoryStore {}, Options { frames: 1, frame_bytes: 32 })
  space.store.segments[7] = image

  expect space.records(7) == [id(7, 2)]
  for index in [u16(0), 1, 3] { expect space.find(id(7, index)) fails Problem.removed(_) }
  expect space.find(id(7, 4)) fails Problem.no_such_record(_)
  record = space.find(id(7, 2))
  expect space.follow(record, 0) fails Problem.removed(RecordId { segment: 7, index: 3 })

  space.store.segments.clear()
  space.edit_data(record).copy_from("x")
  space.save_all()
  expect space.store.segments[7] == image
}
