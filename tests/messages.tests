// How problems are shown.

import swizzle { Options, Problem, Workspace }
import ./helpers { StoreDown, id, sample, small_options }

test "a problem says which record or segment it's about" {
  expect "{Problem.no_such_link(id(3, 1), 2)}" == "record 3:1 has no link 2"
  expect "{Problem.removed(id(2, 0))}" == "record 2:0 was removed"
  expect "{Problem.damaged(3, :bad_checksum)}" == "segment 3 is damaged: its checksum is wrong"
}

// How the problem that a call fails with is shown, or none if it succeeds.
fn shown(call: fn() fails Problem | StoreDown) -> Text? {
  call() catch Problem(problem) { return "{problem}" }
  none
}

test "a call that fails shows why" {
  var space = Workspace.new(sample(1).store, small_options(frames: 1))
  expect shown(() => { _ = space.find(id(9, 0)) }) == "there's no segment 9"
  expect shown(() => { _ = space.find(id(0, 2)) }) == "there's no record 0:2"
  expect shown(() => space.create(0)) == "segment 0 already exists"
  expect shown(() => { _ = space.add(0, 99, "") }) == "the record doesn't fit in segment 0"
  space.pin(0)
  expect shown(() => space.release(0)) == "segment 0 is pinned"
  expect shown(() => space.unpin(1)) == "segment 1 isn't pinned"
  expect shown(() => { _ = space.find(id(1, 0)) })
    == "the buffer is full, and every segment in it is pinned"

  space = Workspace.new(space.store, Options { frames: 1, frame_bytes: 64 })
  expect shown(() => { _ = space.find(id(0, 0)) }) == "segment 0 is larger than frame_bytes"
}
