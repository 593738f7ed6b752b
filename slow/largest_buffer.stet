// Fills the last frame of the largest buffer with the largest segment, and rewrites a link in its
// last record. Then it moves all of its records by a remove and a resize, and reverts those. This
// needs about 16 GiB of memory.
import swizzle { MemoryStore, Options, RecordId, Workspace }

fn main() {
  options = Options { frames: 4, frame_bytes: 1 << 32, threshold: 1 }
  var space = Workspace.new(MemoryStore {}, options)
  for segment in u32(0)..4 { space.create(segment) }
  first = space.add(0, 1, "")

  data = List.filled(65_536 - 24, u8(7))
  for _ in 0..65_536 { _ = space.add(3, 1, data) }
  last = space.find(RecordId { segment: 3, index: 65_535 })
  space.set_link(first, 0, last.id)
  space.set_link(last, 0, first.id)

  for _ in 0..2 {
    for _ in 0..2 {
      there = space.follow(first, 0) else panic("a link was emptied")
      back = space.follow(there, 0) else panic("a link was emptied")
      if there.id != last.id or back.id != first.id or space.data(there) != data {
        panic("a link reached the wrong record")
      }
    }

    if space.rewritten_count() != 2 { panic("the links weren't rewritten") }
    space.release(3)
    if space.rewritten_count() != 0 { panic("the links weren't restored") }
  }

  (oldest, next) =
    (space.find(RecordId { segment: 3, index: 0 }), space.find(RecordId { segment: 3, index: 1 }))
  _ = space.follow(first, 0)
  space.remove(oldest)
  space.resize(next, 2, u32(data.size + 65_536 - 8))
  there = space.follow(first, 0) else panic("a link was emptied")
  if space.data(there) != data
      or space.link(there, 0) != first.id
      or space.records(3).size != 65_535 {
    panic("a record was changed by moving it")
  }

  space.revert(3)
  again = space.follow(first, 0) else panic("a link was emptied")
  if [oldest, next, again].any(record => space.data(record) != data)
      or space.link(again, 0) != first.id
      or space.records(3).size != 65_536 {
    panic("a record wasn't brought back")
  }

  Console.print("ok")
}
