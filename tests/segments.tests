// Creating, filling, listing, loading and saving segments.

import swizzle { MemoryStore, Options, Problem, Workspace }
import ./helpers { StoreDown, id, sample }

test "a segment is loaded when one of its records is wanted" {
  var space = sample(2)
  expect not space.is_loaded(3)
  record = space.find(id(3, 1))
  expect space.is_loaded(3) and not space.is_loaded(2)
  expect record.id == id(3, 1) and space.data(record) == "3:1"
}

test "what's missing is named" {
  var space = sample(2)
  expect space.find(id(9, 0)) fails Problem.no_such_segment(9)
  expect space.add(9, 0, "") fails Problem.no_such_segment(9)
  expect space.find(id(0, 2)) fails Problem.no_such_record(_)
}

test "listing a segment's records loads it, and changes nothing" {
  var space = sample(2)
  expect space.records(3) == [id(3, 0), id(3, 1)] and space.is_loaded(3)
  space.save_all()
  expect space.store.writes == 0
  space.create(9)
  expect space.records(9).is_empty()
}

test "listing fails as any load does" {
  var space = sample(1)
  space.store.segments[2] = []
  space.pin(0)
  expect space.records(9) fails Problem.no_such_segment(9)
  expect space.records(2) fails Problem.damaged(2, :not_a_segment)
  expect space.records(1) fails Problem.all_pinned
  space.store.can_read = false
  expect space.records(1) fails StoreDown {}
  expect space.records(0) == [id(0, 0), id(0, 1)]
}

test "a segment can't be created over one that's stored or loaded" {
  var space = sample(2)
  space.create(9)
  expect space.create(each(u32(0), 9)) fails Problem.segment_exists(_)
}

test "changes reach a later workspace, whose frames may have another size" {
  var space = sample(2)
  record = space.find(id(0, 0))
  space.edit_data(record).copy_from("new")
  expect space.add(1, 0, "third").id == id(1, 2)
  space.save_all()

  var later = Workspace.new(space.store, Options { frames: 2, frame_bytes: 1024 })
  expect later.data(record) == "new"
  third = later.find(id(1, 2))
  expect later.data(third) == "third"
}

test "only a changed segment is written, and only once" {
  var space = sample(2)
  _ = space.find(id(0, 0))
  _ = space.add(1, 0, "")
  space.save_all()
  for segment in u32(0)..4 { space.release(segment) }
  expect space.store.writes == 1
}

type Change = add | set_link | clear_link | edit_data | create

test "each kind of change is enough to have its segment saved" {
  var space = sample(2)
  record = space.find(id(0, 0))
  space.set_link(record, 0, record.id)
  _ = space.follow(record, 0)
  space.save_all()

  before = copy space.store.segments
  match each(Change.all) {
    :add => _ = space.add(0, 0, "")
    :set_link => space.set_link(record, 0, id(1, 0))
    :clear_link => space.set_link(record, 0, none)
    :edit_data => space.edit_data(record).fill(0)
    :create => space.create(9)
  }

  space.save_all()
  expect space.store.writes == 2 and space.store.segments != before
}

test "a segment that can't be saved stays, with its changes" {
  var space = sample(2)
  record = space.add(0, 0, "keep me")
  space.store.can_write = false
  expect space.release(0) fails StoreDown {}
  expect space.is_loaded(0)

  space.store.can_write = true
  space.release(0)
  expect not space.is_loaded(0) and space.data(record) == "keep me"
}

test "a segment fills its frame exactly, and no further" {
  var space = sample(2)
  space.create(9)
  expect space.add(9, 0xffff_ffff, "") fails Problem.segment_full(9)
  expect space.add(9, 1, "x".repeat(233)) fails Problem.segment_full(9)
  record = space.add(9, 1, "x".repeat(232))
  expect space.add(9, 0, "") fails Problem.segment_full(9)
  space.release(9)
  expect space.data(record) == "x".repeat(232)
}

test "a segment has at most 65,536 records, so no identifier is used twice" {
  var space = Workspace.new(MemoryStore {}, Options { frames: 1, frame_bytes: 1 << 21 })
  space.create(0)
  for _ in 0..65_536 { _ = space.add(0, 0, "") }
  expect space.add(0, 0, "") fails Problem.segment_full(0)
  space.release(0)
  expect space.find(id(0, 65_535)).id == id(0, 65_535)
}

test "data of any size, in runs of any length, comes back" (shapes: List<(u8, u8)>) {
  var space = Workspace.new(MemoryStore {}, Options { frames: 1, frame_bytes: 1 << 17 })
  var plain = List<List<u8>>()
  space.create(0)
  for (size, repeats) in shapes.first_items(50) {
    for _ in 0..=repeats % 4 {
      data = List.filled_by(size, i => u8.wrap(i + plain.size))
      _ = space.add(0, size % 3, data)
      plain.push(data)
    }
  }

  for _ in 0..2 {
    for index, data in plain {
      record = space.find(id(0, u16(index)))
      expect space.data(record) == data and space.link_count(record) == data.size % 3
    }

    space.release(0)
  }
}
