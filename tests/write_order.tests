// Which segments are written, and in what order, when links lead to new records.

import swizzle { Options, Record, RecordId, Workspace }
import ./helpers { StoreDown, TestStore, id, sample, small_options }

// Adds a record with one link to each of the first `count` segments, which it creates.
fn with_new_records(count: Size) -> (Workspace<TestStore>, List<Record>) {
  var space = Workspace.new(TestStore {}, Options { frames: count, frame_bytes: 64 })
  records = List.filled_by(count, segment => {
    space.create(u32(segment))
    space.add(u32(segment), 1, "")
  })

  (space, records)
}

fn link_of(edit space: Workspace<TestStore>, source: RecordId, number: Int) -> RecordId? {
  record = space.find(source)
  space.link(record, number)
}

test "a long chain of new records is written from its end, and a ring takes one more write" {
  count = 5_000
  (made, records) = with_new_records(count)
  var space = take made
  for n in 1..count { space.set_link(records[n - 1], 0, records[n].id) }
  is_ring = each(false, true)
  if is_ring { space.set_link(records[count - 1], 0, records[0].id) }

  space.release(0)
  space.save_all()
  expect space.store.writes == count + Int(is_ring)
  expect space.store.saved.last_items(count) == List.filled_by(count, n => u32(count - 1 - n))
}

test "a thousand pairs of new records that link to each other take three writes" {
  var space = Workspace.new(TestStore {}, Options { frames: 2 })
  space.create(1)
  space.create(2)
  for _ in 0..1_000 {
    left = space.add(1, 1, "left")
    right = space.add(2, 1, "right")
    space.set_link(left, 0, right.id)
    space.set_link(right, 0, left.id)
  }

  space.save_all()
  expect space.store.saved == [1, 2, 1]
}

type Target = saved | not_given_out | in_own_segment | saved_since

test "a segment is written alone unless it was linked to a record that the store lacks" {
  var space = sample(2)
  source = space.find(id(0, 0))
  new = space.add(1, 0, "new")
  match each(Target.all) {
    :saved => space.set_link(source, 0, id(1, 1))
    :not_given_out => {
      space.set_link(source, 0, id(1, 3))
      _ = space.add(1, 0, "newer")
    }
    :in_own_segment => {
      near = space.add(0, 0, "near")
      space.set_link(source, 0, near.id)
    }
    :saved_since => {
      space.set_link(source, 0, new.id)
      space.release(1)
      _ = space.add(1, 0, "newer")
    }
  }

  space.store.saved.clear()
  space.release(0)
  expect space.store.saved == [0]
}

test "segments that only link to each other's saved records are written once each" {
  var space = sample(4)
  for segment in u32(0)..4 {
    source = space.find(id(segment, 0))
    space.set_link(source, 0, id((segment + 1) % 4, 1))
  }

  space.release(0)
  expect space.store.writes == 1
  space.save_all()
  expect space.store.writes == 4
}

test "a stop after a draft leaves the links that were saved, and trying again saves the new ones" {
  var space = sample(2)
  source = space.find(id(0, 0))
  space.set_link(source, 0, id(3, 1))
  space.set_link(source, 1, id(1, 2))  // This will be the identifier of `right`.
  space.save_all()

  left = space.add(0, 1, "left")
  right = space.add(1, 1, "right")
  space.set_link(source, 0, right.id)
  space.set_link(right, 0, left.id)
  (space.store.good_writes, space.store.can_write) = (1, false)
  expect space.release(0) fails StoreDown {}

  var stopped = Workspace.new(space.store, small_options())
  expect stopped.data(left) == "left"
  expect link_of(edit stopped, source.id, 0) == id(3, 1)
  expect link_of(edit stopped, source.id, 1) == id(1, 2)

  space.store.can_write = true
  space.release(0)
  var later = Workspace.new(space.store, small_options())
  expect link_of(edit later, source.id, 0) == right.id
  expect link_of(edit later, right.id, 0) == left.id
}

test "a segment still waits for a new record after a failed save has stored an older one" {
  var space = sample(2)
  source = space.find(id(0, 0))
  older = space.add(1, 0, "older")
  space.set_link(source, 0, older.id)
  (space.store.good_writes, space.store.can_write) = (1, false)
  expect space.release(0) fails StoreDown {}

  newer = space.add(1, 0, "newer")
  space.set_link(source, 1, newer.id)
  space.store.can_write = true
  space.store.saved.clear()
  space.release(0)
  expect space.store.saved == [1, 0]
}
