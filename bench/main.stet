// Times walks over a model of 1 GiB, through a buffer of 64 MiB.
//
// Each record has 4 links and 16 bytes of data. Segments form regions of 8, and a link leads to a
// random record of its own region. A walk stays in one region for a while, and then moves on.
import random
import swizzle { MemoryStore, Options, RecordId, Workspace }

const segments = 16_384
const records_per_segment = 1_024
const segments_per_region = 8
const frames = 1_024
const steps = 50_000_000

type Model = Workspace<MemoryStore>
data Walk { title: Str, regions: Int, steps_per_visit: Int }

fn build(edit model: Model) {
  var rng = random.new(1)
  for segment in u32(0)..segments {
    model.create(segment)
    first = Int(segment) - Int(segment) % segments_per_region
    for _ in 0..records_per_segment {
      var data = [u8(0); 16]
      data.store_le64(0, u64(rng.below(1000)))
      record = model.add(segment, 4, data)
      for number in 0..4 {
        model.set_link(record, number, RecordId {
          segment: u32(first + rng.below(segments_per_region)),
          index: u16(rng.below(records_per_segment)),
        })
      }
    }
  }

  model.save_all()
}

// Returns the sum of the numbers in the records that it passes. Without `use_follow`, it looks up
// every link's identifier, as a program would without swizzling.
inline fn run(edit model: Model, walk: Walk, use_follow: Bool) -> u64 {
  var sum: u64 = 0, rng = random.new(2), state: u64 = 1
  for _ in 0..steps / walk.steps_per_visit {
    segment = u32(rng.below(walk.regions) * segments_per_region)
    var record = model.find(RecordId { segment, index: 0 })
    for _ in 0..walk.steps_per_visit {
      state = state *% 6_364_136_223_846_793_005 +% 1
      number = Int(state >> 62)
      record = if use_follow {
        model.follow(record, number) else panic("every link is set")
      } else {
        model.find(model.link(record, number) else panic("every link is set"))
      }

      sum += model.with_data(record, data => data.load_le64(0))
    }
  }

  sum
}

fn ns_per_step(since: MonotonicTime) -> Text {
  (F64((Clock.monotonic() - since).micros()) * 1000.0 / F64(steps)).to_fixed(1)
}

fn main() {
  var start = Clock.monotonic(), model = Workspace.new(MemoryStore {}, Options { frames })
  build(edit model)
  Console.print("built {segments * records_per_segment} records in {Clock.monotonic() - start}")

  all_regions = segments / segments_per_region
  for walk in [
    Walk { title: "512 KiB", regions: 1, steps_per_visit: steps },
    Walk { title: "8 MiB", regions: 16, steps_per_visit: 10_000 },
    Walk { title: "64 MiB", regions: frames / segments_per_region, steps_per_visit: 10_000 },
    Walk { title: "1 GiB, long visits", regions: all_regions, steps_per_visit: 1_000_000 },
    Walk { title: "1 GiB, short visits", regions: all_regions, steps_per_visit: 10_000 },
  ] {
    for segment in u32(0)..segments { model.release(segment) }
    start = Clock.monotonic()
    plain_sum = run(edit model, walk, false)
    plain = ns_per_step(start)

    for segment in u32(0)..segments { model.release(segment) }
    start = Clock.monotonic()
    sum = run(edit model, walk, true)
    Console.print("{walk.title}: {ns_per_step(start)} ns a link, or {plain} ns by identifier")
    if sum != plain_sum { panic("the two walks reached different records") }
  }
}
