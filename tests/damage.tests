// Saved segments that can't be loaded.

import crc
import swizzle { Options, Problem, Workspace }
import ./helpers { first_version_sample, id, sample }

test "a segment that's damaged or too large isn't loaded" {
  var space = Workspace.new(sample(1).store, Options { frames: 1, frame_bytes: 64 })
  space.store.segments[1][20] ^= 1
  expect space.find(id(0, 0)) fails Problem.segment_too_large(0)
  expect space.find(id(1, 0)) fails Problem.damaged(1, :bad_checksum)
  expect not space.is_loaded(0) and not space.is_loaded(1)
}

test "whatever is under a good checksum is either refused or usable" (
  is_old: Bool,
  changes: List<(u8, u8)>,
) {
  var space = sample(2)
  source = space.find(id(1, 0))
  space.set_link(source, 0, id(1, 1))
  space.set_link(source, 1, id(2, 0))
  space.release(1)
  if is_old { space.store.segments[1] = first_version_sample() }

  edit saved = space.store.segments[1]
  end = saved.size - 4
  for (at, byte) in changes.first_items(2) { saved[8 + Int(at) % (end - 8)] = byte }
  saved.store_le32(end, crc.crc32(0, saved[..end]))
  space.pin(1) catch Problem.damaged(_, _) | Problem.segment_too_large(_) { return }

  for index in u16(0)..16 {
    record = space.find(id(1, index)) catch Problem.no_such_record(_) { break }
    _ = space.edit_data(record).size
    for number in 0..space.link_count(record) { _ = space.link(record, number) }
  }

  expect space.rewritten_count() == 0
  space.save_all()
}
