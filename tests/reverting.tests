import swizzle { Options, Problem, RecordId, Workspace }
import ./helpers { StoreDown, TestStore, id, reached, reopen, small_options, with_segments }

test "reverting brings back the saved shapes, data and links, with one read" {
  var space = with_segments([1])
  wheel = space.add(1, 2, "wheel")
  spoke = space.add(1, 0, "spoke")
  rim = space.add(1, 0, "rim")
  space.set_link(wheel, 0, spoke.id)
  space.save_all()
  space.edit_data(wheel).copy_from("WHEEL")
  space.resize(spoke, 3, 2)
  for number, target in [rim, spoke] {
    space.set_link(wheel, number, target.id)
    for _ in 0..2 { _ = space.follow(wheel, number) }
  }

  space.store = TestStore { segments: space.store.segments }
  space.revert(1)
  expect space.store.reads == [1] and space.rewritten_count() == 0
  for _ in 0..2 {
    expect space.data(wheel) == "wheel" and space.data(rim) == "rim"
    expect space.data(spoke) == "spoke" and space.link_count(spoke) == 0
    expect reached(edit space, wheel, 0) == "spoke" and space.follow(wheel, 1) is none
    space.save_all()
    expect space.store.writes == 0
    reopen(edit space)
  }
}

test "reverting brings back a removed record, unless the removal was saved" {
  var space = with_segments([1, 2])
  wheel = space.add(1, 1, "wheel")
  spoke = space.add(2, 0, "spoke")
  _ = space.add(2, 0, "rim")
  space.set_link(wheel, 0, spoke.id)
  space.save_all()
  space.remove(spoke)
  expect space.follow(wheel, 0) fails Problem.removed(RecordId { segment: 2, index: 0 })
  space.revert(2)
  expect reached(edit space, wheel, 0) == "spoke" and space.data(spoke) == "spoke"
  expect space.records(2) == [id(2, 0), id(2, 1)]

  space.remove(spoke)
  space.save_all()
  space.store.reads.clear()
  space.revert(2)
  expect space.store.reads.is_empty()
  expect space.follow(wheel, 0) fails Problem.removed(RecordId { segment: 2, index: 0 })
}

test "reverting keeps another segment's unsaved changes" {
  var space = with_segments([1, 2])
  wheel = space.add(1, 1, "wheel")
  spoke = space.add(2, 0, "spoke")
  space.save_all()
  space.edit_data(wheel).copy_from("WHEEL")
  space.edit_data(spoke).copy_from("SPOKE")
  space.set_link(wheel, 0, spoke.id)
  for _ in 0..2 { _ = space.follow(wheel, 0) }

  space.revert(2)
  for _ in 0..2 {
    expect space.data(wheel) == "WHEEL" and reached(edit space, wheel, 0) == "spoke"
    space.save_all()
    reopen(edit space)
  }
}

test "reverting frees the room of added records, and leaves a new segment empty" {
  var space = with_segments([1])
  hub = space.add(1, 0, "hub")
  space.save_all()
  _ = space.add(1, 0, "x".repeat(216))
  space.revert(1)
  expect space.records(1) == [id(1, 0)]
  space.resize(hub, 0, 240)

  space.create(2)
  _ = space.add(2, 0, "rim")
  space.revert(2)
  for _ in 0..2 {
    expect space.records(1) == [id(1, 0)] and space.records(2).is_empty()
    expect space.create(2) fails Problem.segment_exists(2)
    space.save_all()
    reopen(edit space)
  }
}

test "reverting needs a good read but no write, and keeps the pins" {
  var space = with_segments([1, 2])
  wheel = space.add(1, 0, "wheel")
  space.save_all()
  for segment in [u32(1), 1, 2] { space.pin(segment) }
  space.edit_data(wheel).copy_from("WHEEL")

  space.store.can_read = false
  expect space.revert(1) fails StoreDown {}
  expect space.data(wheel) == "WHEEL"
  space.store.can_read = true
  space.store.segments[1][20] ^= 1
  expect space.revert(1) fails Problem.damaged(1, :bad_checksum)
  expect space.data(wheel) == "WHEEL"
  space.store.segments[1][20] ^= 1
  space.store.can_write = false
  space.revert(1)
  expect space.is_loaded(1) and space.is_loaded(2) and space.data(wheel) == "wheel"

  space.unpin(1)
  expect space.is_pinned(1)
  space.unpin(1)
  expect not space.is_pinned(1)
}

test "reverting a segment that isn't loaded does nothing" {
  var space = Workspace.new(TestStore {}, small_options(frames: 1))
  space.create(1)
  wheel = space.add(1, 0, "wheel")
  space.save_all()
  space.edit_data(wheel).copy_from("WHEEL")
  space.create(2)

  before = space.store
  space.revert(1)
  space.revert(9)
  expect space.store == before and space.is_loaded(2)
  expect space.data(wheel) == "WHEEL"
}

test "a link or a handle to a record that was thrown away never reaches a later one" {
  var space = with_segments([1])
  wheel = space.add(1, 1, "wheel")
  space.create(2)
  if each(false, true) { space.save_all() }
  spoke = space.add(2, 0, "spoke")
  if each(false, true) {
    space.set_link(wheel, 0, spoke.id)
    for _ in 0..2 { _ = space.follow(wheel, 0) }
    space.revert(2)
  } else {
    space.revert(2)
    if each(false, true) { space.release(2) }
    space.set_link(wheel, 0, spoke.id)
  }

  if each(false, true) {
    space.release(1)
    reopen(edit space)
  }

  expect space.add(2, 0, "saddle").id == id(2, 1)
  expect space.follow(wheel, 0) fails Problem.removed(RecordId { segment: 2, index: 0 })
  expect space.find(spoke.id) fails Problem.removed(_)
  expect space.data(spoke) fails Problem.removed(_)
  expect space.rewritten_count() == 0
}

test "reverting to a segment that's too large or lost changes nothing" {
  var space = with_segments([1])
  wheel = space.add(1, 1, "wheel")
  space.save_all()
  space.set_link(wheel, 0, wheel.id)
  for _ in 0..2 { _ = space.follow(wheel, 0) }

  var larger = Workspace.new(TestStore {}, Options { frames: 1 })
  larger.create(1)
  _ = larger.add(1, 0, "x".repeat(241))
  larger.save_all()
  space.store = larger.store
  expect space.revert(1) fails Problem.segment_too_large(1)
  space.store = TestStore {}
  expect space.revert(1) fails Problem.no_such_segment(1)

  expect space.is_rewritten(wheel.id, 0)
  space.save_all()
  reopen(edit space)
  expect reached(edit space, wheel, 0) == "wheel"
}

test "a new segment that never had a record is still saved after it's reverted" {
  var space = with_segments([1])
  space.revert(1)
  space.release(1)
  expect space.records(1).is_empty()
}

test "a second revert doesn't use the store, though the segment still needs saving" {
  var space = with_segments([1])
  if each(false, true) { space.save_all() }
  for _ in 0..2 {
    _ = space.add(1, 0, "rim")
    space.revert(1)
    space.store.can_read = false
    space.revert(1)
    space.store.can_read = true
    expect space.records(1).is_empty()
  }

  space.release(1)
  expect space.add(1, 0, "hub").id == id(1, 2)
}

test "a link that was thrown away isn't in the first of two later writes" {
  var space = with_segments([1, 2])
  wheel = space.add(1, 2, "wheel")
  space.save_all()
  right = space.add(2, 1, "right")
  space.set_link(wheel, 0, wheel.id)
  space.set_link(wheel, 1, right.id)  // The segment now keeps a copy of link 0.
  space.revert(1)

  left = space.add(1, 1, "left")
  space.set_link(left, 0, right.id)
  space.set_link(right, 0, left.id)
  (space.store.good_writes, space.store.can_write) = (1, false)
  expect space.save_all() fails StoreDown {}
  if each(false, true) { space.revert(1) } else { reopen(edit space) }
  expect space.data(left) == "left" and space.link(left, 0) is none
  expect space.link(wheel, 0) is none and space.link(wheel, 1) is none
}

test "a new segment goes back to a write that took effect, though it failed" {
  var space = with_segments([1])
  wheel = space.add(1, 0, "wheel")
  space.store.loses_replies = true
  expect space.save_all() fails StoreDown {}
  space.edit_data(wheel).copy_from("WHEEL")
  space.revert(1)
  expect space.data(wheel) == "wheel"
}
