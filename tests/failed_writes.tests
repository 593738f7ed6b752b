// What still works while the store refuses writes.

import swizzle { Workspace }
import ./helpers { StoreDown, TestStore, found, id, sample, small_options }

fn overwrite(edit space: Workspace<TestStore>, segment: u32) {
  record = space.find(id(segment, 0))
  space.edit_data(record).copy_from("new {segment}")
}

// Segments 1 to 4 have a record each, which links to the next one's. Segment 1 is loaded and
// edited, and 2 is just loaded.
fn with_one_edit() -> Workspace<TestStore> {
  var first = Workspace.new(TestStore {}, small_options())
  for segment in u32(1)..=4 {
    first.create(segment)
    record = first.add(segment, 1, "old {segment}")
    first.set_link(record, 0, id(segment + 1, 0))
  }

  first.save_all()
  var space = Workspace.new(first.store, small_options())
  overwrite(edit space, 1)
  _ = found(edit space, id(2, 0))
  space
}

test "an unchanged segment makes room if the changed one can't be saved" {
  var space = with_one_edit()
  space.store.can_write = false
  for _ in 0..4 {
    expect found(edit space, id(3, 0)) == "old 3" and space.is_loaded(1)
    expect found(edit space, id(2, 0)) == "old 2" and space.is_loaded(1)
  }

  expect space.save_all() fails StoreDown {}
  expect space.release(1) fails StoreDown {}
  space.store.can_write = true
  space.save_all()
  var later = Workspace.new(space.store, small_options())
  expect found(edit later, id(1, 0)) == "new 1"
}

test "a load fails after one write if every segment is changed or pinned" {
  var space = with_one_edit()
  is_pinned = each(false, true)
  if is_pinned { space.pin(2) } else { overwrite(edit space, 2) }
  space.store.can_write = false
  expect found(edit space, id(3, 0)) fails StoreDown {}
  expect space.store.failed_writes == 1 and space.is_loaded(1) and space.is_loaded(2)
  expect found(edit space, id(1, 0)) == "new 1"
  expect found(edit space, id(2, 0)) == if is_pinned { "old 2" } else { "new 2" }
}

test "a follow that loads both of its segments tries one write" {
  var space = with_one_edit()
  source = space.find(id(2, 0))
  space.release(2)
  _ = found(edit space, id(4, 0))
  space.store.can_write = false
  expect space.follow(source, 0)?.id == id(3, 0)
  expect space.store.failed_writes == 1 and space.is_loaded(1)
}

test "a segment that couldn't be saved isn't tried again until it's the oldest once more" {
  var space = sample(3)
  _ = space.add(0, 0, "new")
  space.store.can_write = false
  for load in u32(0)..12 { _ = space.find(id(1 + load % 3, 0)) }
  expect space.store.failed_writes == 5 and space.is_loaded(0)
}
