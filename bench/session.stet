// Times a design program's working session on a model of about 400 MiB, through a buffer of 64 MiB.
//
// Each assembly is a segment that holds a tree of parts. A part's first four links lead to its
// children, and its last to one of the standard parts, which all the assemblies share. The trees
// are balanced, or with the argument `ragged`, each has a random shape.
import random
import swizzle { MemoryStore, Options, Record, RecordId, Workspace }

const assemblies = 8_000
const standard_segments = 64
const parts_per_segment = 500
const children_per_part = 4
const standard_link = children_per_part
const data_bytes = 48

// A walk follows about 1,000 links, and each length of visit gets a quarter of the walks.
const walks = 200_000
const visit_lengths = [100, 10, 3, 1]

type Model = Workspace<MemoryStore>
data Visit { assembly: u32, walks: Int }

fn any_part(edit rng: random.Rng, segment: u32) -> RecordId {
  RecordId { segment, index: u16(rng.below(parts_per_segment)) }
}

fn any_standard_part(edit rng: random.Rng) -> RecordId {
  segment = u32(assemblies + rng.below(standard_segments))
  any_part(edit rng, segment)
}

fn add_part(edit model: Model, edit rng: random.Rng, segment: u32) -> Record {
  var data = [u8(1); data_bytes]
  data.store_le64(0, u64(rng.below(1000)))
  model.add(segment, children_per_part + 1, data)
}

fn build(edit model: Model, is_ragged: Bool) {
  var rng = random.new(1), open_links = List<(Record, Int)>()
  for segment in u32(assemblies)..assemblies + standard_segments {
    model.create(segment)
    for _ in 0..parts_per_segment { _ = add_part(edit model, edit rng, segment) }
  }

  for segment in u32(0)..assemblies {
    model.create(segment)
    open_links.clear()
    for index in 0..parts_per_segment {
      part = add_part(edit model, edit rng, segment)
      model.set_link(part, standard_link, any_standard_part(edit rng))
      if index > 0 {
        (parent, number) = if is_ragged {
          open_links.swap_remove(rng.below(open_links.size))
        } else {
          open_links[index - 1]
        }

        model.set_link(parent, number, part.id)
      }

      for number in 0..children_per_part { open_links.push((part, number)) }
    }
  }

  model.save_all()
}

fn plan_visits(edit rng: random.Rng) -> List<Visit> {
  var visits = List<Visit>()
  for length in visit_lengths {
    for _ in 0..walks / visit_lengths.size / length {
      visits.push(Visit { assembly: u32(rng.below(assemblies)), walks: length })
    }
  }

  rng.shuffle(edit visits)
  visits
}

inline fn weight(edit model: Model, part: Record) -> u64 {
  model.with_data(part, data => data.load_le64(0) + data.load_le64(data_bytes - 8) % 2)
}

// allow(may-not-terminate): the parts form a tree.
fn walk(edit model: Model, part: Record) -> u64 {
  standard = model.follow(part, standard_link) else panic("every part has a standard part")
  var sum = weight(edit model, standard)
  for number in 0..children_per_part {
    child = model.follow(part, number) else continue
    sum += weight(edit model, child)
    sum += walk(edit model, child)
  }

  sum
}

fn change(edit model: Model, edit rng: random.Rng, assembly: u32) {
  for _ in 0..20 {
    edited = model.find(any_part(edit rng, assembly))
    model.edit_data(edited).store_le64(0, u64(rng.below(1000)))
    repointed = model.find(any_part(edit rng, assembly))
    model.set_link(repointed, standard_link, any_standard_part(edit rng))
  }
}

// Returns the sum of the numbers in the parts that it passes.
fn work(edit model: Model) -> u64 {
  var rng = random.new(2), sum: u64 = 0
  visits = plan_visits(edit rng)
  for n, visit in visits {
    is_editing = n % 10 == 0
    if is_editing { model.pin(visit.assembly) }
    root = model.find(RecordId { segment: visit.assembly, index: 0 })
    for _ in 0..visit.walks { sum += walk(edit model, root) }
    if is_editing {
      change(edit model, edit rng, visit.assembly)
      model.unpin(visit.assembly)
    }

    if n % 1_000 == 999 {
      for recent in visits[n - 9..n + 1] { model.release(recent.assembly) }
      model.save_all()
    }
  }

  model.save_all()
  sum
}

fn main() {
  var start = Clock.monotonic(), model = Workspace.new(MemoryStore {}, Options { frames: 1_024 })
  build(edit model, Env.args().any(arg => arg == "ragged"))
  Log.line("built in {Clock.monotonic() - start}")

  start = Clock.monotonic()
  sum = work(edit model)
  Log.line("worked in {Clock.monotonic() - start}")
  Console.print("The sum is {sum}, and {model.rewritten_count()} links hold offsets.")
}
