import swizzle { Problem }
import ./helpers { StoreDown, id, sample }

test "a full buffer makes room, and saves what it releases" {
  var space = sample(1)
  record = space.add(0, 0, "new")
  _ = space.find(id(1, 0))
  expect not space.is_loaded(0) and space.store.writes == 1
  expect space.data(record) == "new"
}

test "a segment that's been used lately outlasts one that hasn't" {
  var space = sample(3)
  for segment in u32(0)..4 { _ = space.find(id(segment, 0)) }
  _ = space.find(id(1, 0))
  _ = space.find(id(0, 0))
  expect space.is_loaded(1) and not space.is_loaded(2)
}

test "a load that fails pushes nothing out" {
  var space = sample(1)
  _ = space.add(0, 0, "new")
  space.store.segments[2] = []
  expect space.find(id(9, 0)) fails Problem.no_such_segment(9)
  expect space.find(id(2, 0)) fails Problem.damaged(2, :not_a_segment)
  space.store.can_write = false
  expect space.find(id(1, 0)) fails StoreDown {}
  expect space.is_loaded(0)
}

test "a pinned segment stays while others come and go" {
  var space = sample(2)
  space.pin(0)
  for round in u32(0)..9 {
    _ = space.find(id(1 + round % 3, 0))
    expect space.is_loaded(0)
  }
}

test "a segment can be released once each pin is undone" {
  var space = sample(2)
  space.pin(0)
  space.pin(0)
  for _ in 0..2 {
    expect space.release(0) fails Problem.pinned(0)
    space.unpin(0)
  }

  expect space.unpin(0) fails Problem.not_pinned(0)
  space.release(0)
  expect not space.is_loaded(0)
  expect space.unpin(0) fails Problem.not_pinned(0)
}

test "nothing can be loaded while every frame is pinned" {
  var space = sample(2)
  space.pin(0)
  space.pin(1)
  expect space.find(id(2, 0)) fails Problem.all_pinned
  expect space.create(9) fails Problem.all_pinned

  space.unpin(1)
  space.pin(2)
  expect space.is_loaded(0) and not space.is_loaded(1)
}
