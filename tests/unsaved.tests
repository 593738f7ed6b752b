// What a store holds if its workspace is dropped before `save_all`.

import swizzle { MemoryStore, Problem, Store, Workspace }
import ./helpers { StoreDown, TestStore, id, reached, small_options }

// Keeps what's written apart until it's committed, as a database's transaction does.
data CommittingStore { committed: Map<u32, List<u8>> = Map(), pending: Map<u32, List<u8>> = Map() }

CommittingStore is Store {
  fn read(edit self, segment: u32) -> List<u8>? {
    try (@pending.get(segment) else @committed.get(segment))
  }

  fn write(edit self, segment: u32, bytes: [u8]) { @pending[segment] = copy bytes }
}

fn CommittingStore.commit(edit self) {
  for segment, bytes in replace(edit @pending, Map()) { @committed[segment] = bytes }
}

fn save_wheel<S: Store>(edit space: Workspace<S>) {
  space.create(1)
  space.create(2)
  _ = space.add(1, 1, "wheel")
  space.save_all()
}

// The wheel's segment is saved to make room, while the spoke's stays loaded.
fn attach_spoke<S: Store>(edit space: Workspace<S>) {
  space.pin(2)
  wheel = space.find(id(1, 0))
  spoke = space.add(2, 0, "spoke")
  space.set_link(wheel, 0, spoke.id)
  space.create(3)
}

// The data of the record that a segment's first link leads to.
fn first_target_data<S: Store>(edit space: Workspace<S>, segment: u32) -> List<u8>? {
  source = space.find(id(segment, 0))
  reached(edit space, source, 0)
}

test "a link that's pushed out keeps its new target, even in a pinned segment" {
  var space = Workspace.new(MemoryStore {}, small_options())
  save_wheel(edit space)
  attach_spoke(edit space)

  var later = Workspace.new(space.store, small_options())
  _ = later.add(2, 0, "saddle")
  expect first_target_data(edit later, 1) == "spoke"
}

test "a link that's released keeps its target in a new segment" {
  var space = Workspace.new(MemoryStore {}, small_options())
  space.create(1)
  wheel = space.add(1, 1, "wheel")
  space.save_all()
  space.create(2)
  spoke = space.add(2, 0, "spoke")
  space.set_link(wheel, 0, spoke.id)
  space.release(1)

  var later = Workspace.new(space.store, small_options())
  expect later.create(2) fails Problem.segment_exists(2)
  _ = later.add(2, 0, "saddle")
  expect first_target_data(edit later, 1) == "spoke"
}

test "new records that link to each other reach no other, whichever write fails" {
  var space = Workspace.new(TestStore {}, small_options())
  space.create(1)
  space.create(2)
  space.save_all()
  left = space.add(1, 1, "left")
  right = space.add(2, 1, "right")
  space.set_link(left, 0, right.id)
  space.set_link(right, 0, left.id)

  good_writes = each(0..=3)
  space.store.good_writes = good_writes
  if each(false, true) { space.store.loses_replies = true } else { space.store.can_write = false }
  var is_saved = true
  space.save_all() catch StoreDown(_) { is_saved = false }
  expect is_saved or good_writes < 3

  var later = Workspace.new(TestStore { segments: space.store.segments }, small_options())
  for segment in u32(1)..=2 { _ = later.add(segment, 1, "other") }
  for (segment, partner) in [(u32(1), "right"), (2, "left")] {
    found = first_target_data(edit later, segment)
    expect found == partner or (found is none and not is_saved)
  }
}

test "a link to an identifier that hasn't been given out reaches the record that gets it" {
  var space = Workspace.new(MemoryStore {}, small_options())
  space.create(1)
  wheel = space.add(1, 1, "wheel")
  space.set_link(wheel, 0, id(1, 1))
  space.save_all()

  var later = Workspace.new(space.store, small_options())
  expect later.follow(wheel, 0) fails Problem.no_such_record(_)
  expect later.add(1, 0, "hub").id == id(1, 1)
  expect first_target_data(edit later, 1) == "hub"
}

test "a store that commits after save_all drops the link along with its target" {
  var space = Workspace.new(CommittingStore {}, small_options())
  save_wheel(edit space)
  space.store.commit()
  attach_spoke(edit space)

  var later = Workspace.new(CommittingStore { committed: space.store.committed }, small_options())
  wheel = later.find(id(1, 0))
  _ = later.add(2, 0, "saddle")
  expect later.follow(wheel, 0) is none
}
