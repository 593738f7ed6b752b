// Which segment goes when the buffer is full.

import random
import swizzle { MemoryStore, Problem, Record, Workspace }
import ./helpers { StoreDown, TestStore, id, sample, small_options }

// Which of the sample's segments are loaded.
fn loaded(space: Workspace<TestStore>) -> List<u32> {
  [u32(0), 1, 2, 3].filter(segment => space.is_loaded(segment))
}

test "a full buffer makes room, and saves what it releases" {
  var space = sample(1)
  record = space.add(0, 0, "new")
  _ = space.find(id(1, 0))
  expect not space.is_loaded(0) and space.store.writes == 1
  expect space.data(record) == "new"
}

test "a segment that's been used lately outlasts one that hasn't" {
  var space = sample(3)
  for segment in u32(0)..4 { _ = space.find(id(segment, 0)) }
  _ = space.find(id(1, 0))
  _ = space.find(id(0, 0))
  expect space.is_loaded(1) and not space.is_loaded(2)
}

test "a load that fails pushes nothing out" {
  var space = sample(1)
  _ = space.add(0, 0, "new")
  space.store.segments[2] = []
  expect space.find(id(9, 0)) fails Problem.no_such_segment(9)
  expect space.find(id(2, 0)) fails Problem.damaged(2, :not_a_segment)
  space.store.can_write = false
  expect space.find(id(1, 0)) fails StoreDown {}
  expect space.is_loaded(0)
}

test "a pinned segment counts as used when it's passed over" {
  var space = Workspace.new(sample(2).store, small_options(frames: 3))
  space.pin(0)
  for segment in u32(1)..4 { _ = space.find(id(segment, 0)) }
  expect loaded(space) == [0, 2, 3]
  space.unpin(0)
  _ = space.find(id(1, 0))
  expect loaded(space) == [0, 1, 3]
}

test "a find that fails still uses its segment" {
  var space = Workspace.new(sample(2).store, small_options())
  for segment in u32(0)..2 { _ = space.find(id(segment, 0)) }
  expect space.find(id(0, 9)) fails Problem.no_such_record(_)
  _ = space.find(id(2, 0))
  expect loaded(space) == [0, 2]
}

test "unpinning, saving, reporting, an idle revert and a refused create use no segment" {
  var space = Workspace.new(sample(2).store, small_options())
  space.pin(0)
  record = space.find(id(0, 0))
  space.edit_data(record).copy_from("new")
  _ = space.find(id(1, 0))

  space.unpin(0)
  space.save_all()
  expect not space.is_rewritten(record.id, 0)
  space.revert(0)
  expect space.create(0) fails Problem.segment_exists(0)
  _ = space.find(id(2, 0))
  expect loaded(space) == [1, 2]
}

// The loaded segments, from the one that was used longest ago to the latest.
type PlainQueue { frames: Int, segments: List<u32> = [], pinned: u32? = none }

fn PlainQueue.release(edit self, segment: u32) { @segments.retain(other => other != segment) }

fn PlainQueue.use(edit self, segment: u32) {
  @release(segment)
  while @segments.size == @frames {
    oldest = @segments.remove(0)
    if @pinned == oldest { @segments.push(oldest) }
  }

  @segments.push(segment)
}

// Makes one of the calls that use just the record's own segment.
fn use_once(edit space: Workspace<MemoryStore>, record: Record, choice: Int) {
  match choice {
    0 => expect space.find(record.id).id == record.id
    1 => expect space.data(record) == "data"
    2 => expect space.records(record.id.segment) == [record.id]
    3 => expect space.link_count(record) == 2
    4 => expect space.link(record, 0) is not none
    5 => space.edit_data(record).copy_from("data")
    6 => space.set_link(record, 0, record.id)
    7 => space.resize(record, 2, 4)
    else => {
      added = space.add(record.id.segment, 0, "")
      space.remove(added)
    }
  }
}

test "the unpinned segment that was used longest ago is the one to go" (seed: u64) {
  var rng = random.new(seed)
  frames = 2 + rng.below(6)
  options = small_options(frames, threshold: 1 + rng.below(3))
  var space = Workspace.new(MemoryStore {}, options), plain = PlainQueue { frames }

  // Segments may have any numbers, and these often have the same low bits.
  shift = rng.below(29)
  segments = List.filled_by(frames + 3, i => u32(i << shift))
  records = segments.map(segment => {
    space.create(segment)
    record = space.add(segment, 2, "data")
    for number in 0..2 {
      space.set_link(record, number, id(segments[rng.below(segments.size)], 0))
    }

    plain.use(segment)
    record
  })

  for _ in 0..300 {
    record = records[rng.below(records.size)]
    segment = record.id.segment
    match rng.below(16) {
      0 => if plain.pinned != segment {
        space.release(segment)
        plain.release(segment)
      }
      1 => if plain.pinned.take() is some(last) {
        space.unpin(last)
      } else {
        space.pin(segment)
        plain.use(segment)
        plain.pinned = segment
      }
      2..=7 => {
        use_once(edit space, record, rng.below(9))
        plain.use(segment)
      }
      8 => {
        // This only uses a segment that has a change to throw away.
        other = records[rng.below(records.size)]
        space.save_all()
        for used in [record, other] {
          _ = space.edit_data(used).size
          plain.use(used.id.segment)
        }

        space.revert(segment)
        if plain.segments.has(segment) { plain.use(segment) }
      }
      else => {
        // A rewritten link's target isn't looked up, so that's no use of its segment.
        number = rng.below(2)
        was_rewritten = space.is_rewritten(record.id, number)
        target = try space.follow(record, number)
        plain.use(segment)
        if not was_rewritten { plain.use(target.id.segment) }
      }
    }

    for other in segments { expect space.is_loaded(other) == plain.segments.has(other) }
  }
}
