import swizzle { Problem }
import ./helpers { id, sample }

test "a pinned segment stays while others come and go" {
  var space = sample(2)
  space.pin(0)
  for round in u32(0)..9 {
    _ = space.find(id(1 + round % 3, 0))
    expect space.is_loaded(0)
  }
}

test "a segment can be released once each pin is undone" {
  var space = sample(2)
  space.pin(0)
  space.pin(0)
  for _ in 0..2 {
    expect space.release(0) fails Problem.pinned(0)
    space.unpin(0)
  }

  expect space.unpin(0) fails Problem.not_pinned(0)
  space.release(0)
  expect not space.is_loaded(0)
  expect space.unpin(0) fails Problem.not_pinned(0)
}

test "nothing can be loaded while every frame is pinned" {
  var space = sample(2)
  space.pin(0)
  space.pin(1)
  expect space.find(id(2, 0)) fails Problem.all_pinned
  expect space.create(9) fails Problem.all_pinned

  space.unpin(1)
  space.pin(2)
  expect space.is_loaded(0) and not space.is_loaded(1)
}
