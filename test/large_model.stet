// Follows and repoints millions of links in a model that's 16 times the size of the buffer, and
// compares each step with a plain list of targets.
import random
import swizzle { MemoryStore, Options, RecordId, Workspace }

const segments = 256
const per_segment = 512
const records = segments * per_segment

fn id_of(n: Int) -> RecordId {
  RecordId { segment: u32(n / per_segment), index: u16(n % per_segment) }
}

// Nearly always a record in one of the same four segments as n.
fn pick_target(edit rng: random.Rng, n: Int) -> Int {
  nearby = 4 * per_segment
  if rng.below(2_000) == 0 { rng.below(records) } else { n - n % nearby + rng.below(nearby) }
}

fn main() {
  options = Options { frames: segments / 16, frame_bytes: 32_768, threshold: 3 }
  var space = Workspace.new(MemoryStore {}, options), rng = random.new(1), targets = List<Int>()
  for n in 0..records {
    if n % per_segment == 0 { space.create(id_of(n).segment) }
    record = space.add(id_of(n).segment, 4, u64(n).le_bytes())
    for number in 0..4 {
      target = pick_target(edit rng, n)
      targets.push(target)
      space.set_link(record, number, id_of(target))
    }
  }

  var n = 0, record = space.find(id_of(0)), rewritten_follows = 0
  for _ in 0..3_000_000 {
    number = rng.below(4)
    if rng.below(100) == 0 {
      targets[4 * n + number] = pick_target(edit rng, n)
      space.set_link(record, number, id_of(targets[4 * n + number]))
    }

    rewritten_follows += Int(space.is_rewritten(record.id, number))
    record = space.follow(record, number) else panic("a link was emptied")
    n = targets[4 * n + number]
    if record.id != id_of(n) or space.with_data(record, data => data.load_le64(0)) != u64(n) {
      panic("a link reached the wrong record")
    }
  }

  if rewritten_follows < 10_000 { panic("too few links were rewritten for this to be a test") }

  space.save_all()
  var reopened = Workspace.new(space.store, options)
  for at, target in targets {
    source = reopened.find(id_of(at / 4))
    if reopened.link(source, at % 4) != id_of(target) { panic("a link was saved wrongly") }
  }

  Console.print("{rewritten_follows} follows were of rewritten links")
}
