// Times removing, reverting and making room.
import swizzle { MemoryStore, Options, Record, RecordId, Workspace }

type Model = Workspace<MemoryStore>

// Saves segment 0 with `count` records of one shape, and returns them.
fn fill(edit model: Model, count: Size, link_count: u32, data: [u8]) -> List<Record> {
  model.create(0)
  records = List.filled_by(count, _ => model.add(0, link_count, data))
  model.save_all()
  records
}

// Prints how long one step takes, on average.
fn report<E>(title: Str, count: Int, step: fn(Int) fails E) {
  start = Clock.monotonic()
  for n in 0..count { step(n) }
  total = Clock.monotonic() - start
  Console.print("{title}: {(F64(total.micros()) / F64(count)).to_fixed(2)} µs, {total} in all")
}

fn time_small_segment() {
  var model = Workspace.new(MemoryStore {}, Options { frames: 1 })
  first = fill(edit model, 500, link_count: 5, data: [u8(1); 48])[0]
  report("an edit and a revert among 500 records", 50_000, _ => {
    model.edit_data(first).fill(0)
    model.revert(0)
  })

  report("a remove and a revert among 500 records", 50_000, _ => {
    model.remove(first)
    model.revert(0)
  })
}

fn time_emptying(is_downward: Bool) {
  var model = Workspace.new(MemoryStore {}, Options { frames: 1, frame_bytes: 16 << 20 })
  var records = fill(edit model, 16_384, link_count: 0, data: [u8(1); 1_000])
  if is_downward { records.reverse() }
  title = "removing each of {records.size} records, starting at index {records[0].id.index}"
  report(title, records.size, n => model.remove(records[n]))
}

// Goes round one more segment than there are unpinned frames, so that each turn needs a load.
fn time_loads(frames: Size, pinned: Size, loads: Int) {
  var model = Workspace.new(MemoryStore {}, Options { frames, frame_bytes: 16 })
  for segment in u32(0)..=u32(frames) {
    model.create(segment)
    _ = model.add(segment, 0, "")
    if segment < pinned { model.pin(segment) }
  }

  model.save_all()
  report("a load with {pinned} of {frames} frames pinned", loads, n => {
    _ = model.find(RecordId { segment: u32(pinned + n % (frames - pinned + 1)), index: 0 })
  })
}

fn main() {
  time_small_segment()
  time_emptying(is_downward: false)
  time_emptying(is_downward: true)
  time_loads(1_024, pinned: 1_023, loads: 20_000)
  time_loads(262_144, pinned: 262_143, loads: 100)
  time_loads(262_144, pinned: 131_072, loads: 1_000_000)
}
