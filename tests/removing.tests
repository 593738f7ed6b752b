import swizzle { MemoryStore, Options, Problem, RecordId, Workspace }
import ./helpers {
  TestStore, found, id, reached, reopen, sample, sealed, small_options, with_four_records,
  with_segments,
}

test "a removed record can't be reached, and the others still can" {
  var space = with_segments([1, 2])
  wheel = space.add(1, 2, "wheel")
  spoke = space.add(2, 0, "spoke")
  rim = space.add(2, 0, "rim")
  for number, target in [spoke, rim] {
    space.set_link(wheel, number, target.id)
    for _ in 0..2 { _ = space.follow(wheel, number) }
  }

  space.remove(spoke)
  expect space.add(2, 0, "saddle").id == id(2, 2)
  for _ in 0..2 {
    expect not space.is_rewritten(wheel.id, 0) and space.link(wheel, 0) == id(2, 0)
    for _ in 0..3 {
      expect space.follow(wheel, 0) fails Problem.removed(RecordId { segment: 2, index: 0 })
    }

    expect not space.is_rewritten(wheel.id, 0)
    expect space.data(spoke) fails Problem.removed(RecordId { segment: 2, index: 0 })
    expect space.resize(spoke, 0, 0) fails Problem.removed(RecordId { segment: 2, index: 0 })
    expect space.remove(spoke) fails Problem.removed(RecordId { segment: 2, index: 0 })
    expect reached(edit space, wheel, 1) == "rim" and space.data(rim) == "rim"
    expect space.records(2) == [id(2, 1), id(2, 2)]
    expect space.find(id(2, 3)) fails Problem.no_such_record(_)
    expect space.records(3) fails Problem.no_such_segment(3)
    space.save_all()
    reopen(edit space)
  }
}

test "every call on a removed record fails and marks nothing, though another has its place" {
  var space = sample(2)
  gone = space.find(id(0, 0))
  _ = space.follow(gone, 0)  // This selects it.
  space.remove(gone)
  if each(false, true) { space.release(0) } else { space.save_all() }

  expect space.follow(gone, 0) fails Problem.removed(_)
  expect space.find(gone.id) fails Problem.removed(_)
  expect space.link(gone, 0) fails Problem.removed(_)
  expect space.link_count(gone) fails Problem.removed(_)
  expect space.set_link(gone, 0, none) fails Problem.removed(_)
  expect space.with_data(gone, data => data.size) fails Problem.removed(_)
  expect space.edit_data(gone) fails Problem.removed(_)
  expect space.resize(gone, 0, 999) fails Problem.removed(_)
  expect space.remove(gone) fails Problem.removed(_)
  expect not space.is_rewritten(gone.id, 0)
  space.save_all()
  expect space.store.writes == 1
}

test "a link can be set to a removed record, whose own targets stay" {
  var space = sample(2)
  (kept, gone) = (space.find(id(0, 0)), space.find(id(1, 0)))
  space.set_link(gone, 0, kept.id)
  _ = space.follow(gone, 0)
  space.remove(gone)
  expect space.rewritten_count() == 0 and space.data(kept) == "0:0"

  space.set_link(kept, 1, gone.id)
  expect space.link(kept, 1) == gone.id
  expect space.follow(kept, 1) fails Problem.removed(_)
}

test "all of a removed record's room can be used again, but not its index" {
  var space = with_four_records()
  for index in [u16(0), 2] { remove(edit space, id(1, index)) }
  expect space.add(1, 0, "4".repeat(113)) fails Problem.segment_full(1)
  expect space.add(1, 0, "4".repeat(112)).id == id(1, 4)
  expect space.add(1, 0, "") fails Problem.segment_full(1)
  space.save_all()
  reopen(edit space)

  expect space.records(1) == [id(1, 1), id(1, 3), id(1, 4)]
  for key in space.records(1) {
    expect found(edit space, key) == "{key.index}".repeat(if key.index == 4 { 112 } else { 48 })
    remove(edit space, key)
  }

  space.save_all()
  reopen(edit space)
  expect space.records(1).is_empty()
  expect space.create(1) fails Problem.segment_exists(1)
  expect space.add(1, 0, "5".repeat(240)).id == id(1, 5)
}

fn remove(edit space: Workspace<TestStore>, key: RecordId) {
  record = space.find(key)
  space.remove(record)
}

test "a link to a new record that's been removed never reaches a later one" {
  var space = with_segments([1, 2])
  wheel = space.add(1, 1, "wheel")
  space.save_all()
  spoke = space.add(2, 0, "spoke")
  is_set_first = each(true, false)
  if is_set_first { space.set_link(wheel, 0, spoke.id) }
  space.remove(spoke)
  if not is_set_first { space.set_link(wheel, 0, spoke.id) }
  space.release(1)

  reopen(edit space)
  expect space.add(2, 0, "saddle").id == id(2, 1)
  expect space.follow(wheel, 0) fails Problem.removed(RecordId { segment: 2, index: 0 })
}

test "a segment gives out 65,536 indexes, however many records are removed" {
  options = Options { frames: 1, frame_bytes: 16 }
  var space = Workspace.new(MemoryStore {}, options)
  space.create(1)
  for index in 0..65_536 {
    record = space.add(1, 0, "")
    expect record.id == id(1, u16(index))
    space.remove(record)
  }

  for _ in 0..2 {
    expect space.add(1, 0, "") fails Problem.segment_full(1)
    expect space.records(1).is_empty()
    for index in [u16(0), 65_535] { expect space.find(id(1, index)) fails Problem.removed(_) }
    space.save_all()
    space = Workspace.new(space.store, options)
  }
}

fn part_data(index: Int) -> List<u8> { u64(index).le_bytes().repeat(6) }

// Segment 1 as an earlier version saved it, with 500 parts that each have five empty links.
fn earlier_image(version: Int) -> List<u8> {
  var body = List<u8>()
  if version == 1 {
    for index in 0..500 {
      body.put_le64(u64((1 << 32) + (index << 16) + 1))
      body.extend(concat([u32(5).le_bytes(), u32(48).le_bytes(), [u8(0); 40], part_data(index)]))
    }
  } else {
    body.put_le32(2_500)
    body.grow_by(40 * 16, 0)
    body.extend(concat([u16(499).le_bytes(), u32(5).le_bytes(), u32(48).le_bytes()]))
    for index in 0..500 { body.extend(part_data(index)) }
  }

  sealed(version, 1, body)
}

test "a segment in an earlier form can have its parts replaced 10,000 times" {
  var space = Workspace.new(TestStore {}, Options { frames: 2 })
  space.store.segments[1] = earlier_image(each(1, 2))
  for index in u16(0)..10_000 {
    remove(edit space, id(1, index))
    _ = space.add(1, 5, part_data(index + 500))
  }

  space.save_all()
  space = Workspace.new(space.store, Options { frames: 2 })
  expect space.records(1) == List.filled_by(500, n => id(1, u16(10_000 + n)))
  for key in space.records(1) { expect found(edit space, key) == part_data(key.index) }
}

test "a record with more links than fit in 16 bits keeps them when its neighbors go" {
  var space = Workspace.new(MemoryStore {}, Options { frames: 1, frame_bytes: 1 << 20 })
  space.create(0)
  records = [u32(3), 70_000, 2, 1].map(count => space.add(0, count, ""))
  space.set_link(records[1], 69_999, id(0, 1))
  for index in [2, 0, 3] {
    space.remove(records[index])
    if each(false, true) { space.release(0) }
    expect space.link_count(records[1]) == 70_000
    expect space.follow(records[1], 69_999)?.id == id(0, 1)
  }
}

test "removing restores the links from and into one segment, and loads no other" {
  var space = sample(3)
  pairs = [(id(0, 0), id(1, 1)), (id(0, 1), id(2, 0)), (id(1, 1), id(2, 1)), (id(2, 0), id(2, 1))]
  for (source, target) in pairs {
    record = space.find(source)
    space.set_link(record, 0, target)
    _ = space.follow(record, 0)
  }

  space.store.can_read = false
  remove(edit space, id(1, 0))
  expect pairs.map(((source, _)) => space.is_rewritten(source, 0)) == [false, true, false, true]
  expect space.rewritten_count() == 2
}

test "a link into a segment keeps its count through a removal, unless it was rewritten" {
  var space = Workspace.new(sample(2).store, small_options(threshold: 3))
  source = space.find(id(0, 0))
  for number, follows in [2, 3] {
    space.set_link(source, number, id(1, 1))
    for _ in 0..follows { _ = space.follow(source, number) }
  }

  other = space.find(id(1, 0))
  expect space.resize(other, 0, 999) fails Problem.segment_full(1)
  expect space.is_rewritten(source.id, 1)
  space.remove(other)
  expect space.rewritten_count() == 0
  for number, follows in [1, 3] {
    for _ in 0..follows {
      expect not space.is_rewritten(source.id, number)
      _ = space.follow(source, number)
    }

    expect space.is_rewritten(source.id, number)
  }
}
