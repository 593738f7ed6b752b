// Times following rewritten links in segments that have had a record removed or resized.
//
// Segments form regions of 8, as in main.stet. No link leads to the record that's changed.
import random
import swizzle { MemoryStore, Options, Record, RecordId, Workspace }

const records_per_segment = 1_000
const changed_index = records_per_segment / 2
const segments_per_region = 8
const steps = 20_000_000
const steps_per_visit = 10_000

type Model = Workspace<MemoryStore>
type Change = nothing | remove | remove_in_half | resize | resize_and_reload

fn any_record(edit rng: random.Rng, region: Int) -> RecordId {
  index = rng.below(records_per_segment - 1)
  RecordId {
    segment: u32(region * segments_per_region + rng.below(segments_per_region)),
    index: u16(index + Int(index >= changed_index)),
  }
}

// Returns the model, and some handles from before the change.
fn build(regions: Size, change: Change) -> (Model, List<Record>) {
  frames = regions * segments_per_region
  var model = Workspace.new(MemoryStore {}, Options { frames, threshold: 1 }), rng = random.new(1)
  for segment in u32(0)..u32(frames) {
    model.create(segment)
    for index in 0..records_per_segment {
      record = model.add(segment, 4, u64(index).le_bytes().repeat(2))
      for number in 0..4 {
        model.set_link(record, number, any_record(edit rng, segment / segments_per_region))
      }
    }
  }

  handles = List.filled_by(4_096, _ => model.find(any_record(edit rng, 0)))
  for segment in u32(0)..u32(frames) {
    record = model.find(RecordId { segment, index: changed_index })
    match change {
      :nothing => {}
      :remove => model.remove(record)
      :remove_in_half => if segment % 2 == 0 { model.remove(record) }
      :resize | :resize_and_reload => model.resize(record, 5, 40)
    }

    if change == :resize_and_reload {
      model.release(segment)
      model.pin(segment)
    }
  }

  (model, handles)
}

inline fn next(edit state: u64) -> u64 {
  state = state *% 6_364_136_223_846_793_005 +% 1
  state
}

simd fn walk(edit model: Model, regions: Size) -> u64 {
  var sum: u64 = 0, rng = random.new(2), state: u64 = 1
  for _ in 0..steps / steps_per_visit {
    region = rng.below(regions)
    var record = model.find(any_record(edit rng, region))
    for _ in 0..steps_per_visit {
      record = model.follow(record, Int(next(edit state) >> 62)) else panic("every link is set")
      sum += model.with_data(record, data => data.load_le64(0))
    }
  }

  sum
}

simd fn hop(edit model: Model, handles: [Record]) -> u64 {
  var sum: u64 = 0, state: u64 = 1
  for _ in 0..steps {
    bits = Int(next(edit state) >> 50)
    target = model.follow(handles[bits / 4], bits % 4) else panic("every link is set")
    sum += target.id.index
  }

  sum
}

// The first run also rewrites the links.
fn best_ns<E>(run: fn() -> u64 fails E) -> Text {
  var best = 1h
  for _ in 0..4 {
    start = Clock.monotonic()
    if run() == 0 { panic("the walk reached nothing") }
    best = min(best, Clock.monotonic() - start)
  }

  (F64(best.micros()) * 1000.0 / F64(steps)).to_fixed(1)
}

fn main() {
  for (title, regions) in [("512 KiB", 1), ("64 MiB", 128)] {
    for change in Change.all {
      (built, handles) = build(regions, change)
      var model = take built
      walked = best_ns(() => walk(edit model, regions))
      hopped = best_ns(() => hop(edit model, handles))
      Console.print("{title}, {change.name}: {walked} ns a link, or {hopped} ns from an old handle")
    }
  }
}
