import swizzle { MemoryStore, Options, Problem, Record, Workspace }
import ./helpers {
  StoreDown, TestStore, id, reached, reopen, sample, with_four_records, with_segments,
}

// Sets a link, and follows it until it's rewritten.
fn set_and_rewrite(edit space: Workspace<TestStore>, source: Record, number: Int, target: Record) {
  space.set_link(source, number, target.id)
  for _ in 0..2 { _ = space.follow(source, number) }
}

test "a resized record keeps what fits, with every frame pinned and the store down" {
  var space = with_segments([1, 2])
  hub = space.add(1, 1, "hub")
  wheel = space.add(1, 1, "wheel")
  rim = space.add(1, 1, "rim")
  bike = space.add(2, 2, "bike")
  others = [(hub, 0, wheel), (rim, 0, hub), (bike, 0, wheel), (bike, 1, rim)]
  set_and_rewrite(edit space, wheel, 0, rim)
  for (source, number, target) in others { set_and_rewrite(edit space, source, number, target) }
  for segment in u32(1)..=2 { space.pin(segment) }
  (space.store.can_read, space.store.can_write) = (false, false)

  for (link_count, kept, zeros) in [(u32(3), "wheel", 3), (0, "wh", 0), (1, "wh", 3)] {
    data = concat([kept, List.filled(zeros, u8(0))])
    space.resize(wheel, link_count, u32(data.size))
    expect space.data(wheel) == data
    expect space.follow(wheel, link_count) fails Problem.no_such_link(_, _)
    if link_count == 3 { expect reached(edit space, wheel, 0) == "rim" }
    for number in Int(link_count == 3)..link_count { expect space.follow(wheel, number) is none }

    expect space.data(hub) == "hub" and space.data(rim) == "rim" and space.data(bike) == "bike"
    for (source, number, target) in others.repeat(3) {
      expect reached(edit space, source, number) == space.data(target)
    }

    expect space.rewritten_count() == 4 and space.store.failed_writes == 0
  }
}

test "a resize fails just if the living records wouldn't fit" {
  var space = with_four_records()
  records = space.records(1).map(key => space.find(key))
  space.save_all()
  for (link_count, data_size) in [(u32(0), u32(49)), (1, 48), (0xffff_ffff, 0xffff_ffff)] {
    expect space.resize(records[1], link_count, data_size) fails Problem.segment_full(1)
    expect space.data(records[1]) == "1".repeat(48) and space.data(records[2]) == "2".repeat(48)
  }

  space.save_all()
  expect space.store.writes == 1
  space.resize(records[1], 1, 40)
  expect space.data(records[2]) == "2".repeat(48)
  space.remove(records[3])
  expect space.resize(records[0], 0, 113) fails Problem.segment_full(1)
  space.resize(records[0], 0, 112)
  expect space.data(records[1]) == "1".repeat(40) and space.data(records[2]) == "2".repeat(48)
}

test "a full frame can trade links for data and back" {
  var space = with_segments([1])
  first = space.add(1, 24, "first")
  last = space.add(1, 2, "the last")
  for (link_count, data_size) in [(u32(0), u32(200)), (24, 5)] {
    set_and_rewrite(edit space, last, 1, first)
    space.resize(first, link_count, data_size)
    expect space.data(last) == "the last" and space.link(last, 1) == first.id
    expect space.data(first) == concat(["first", List.filled(data_size - 5, u8(0))])
  }

  for number in 0..24 { expect space.link(first, number) is none }
}

test "a resize loads only its own segment, and is a change even if the shape is the same" {
  var space = sample(2)
  record = space.find(id(0, 0))
  space.set_link(record, 0, id(1, 0))
  space.release(0)
  space.store.reads.clear()
  space.resize(record, 2, 3)
  space.save_all()
  expect space.store.reads == [0] and space.store.writes == 2
}

test "a record can grow past 65,535 links, and shrink again" {
  var space = Workspace.new(MemoryStore {}, Options { frames: 1, frame_bytes: 1 << 21 })
  space.create(0)
  first = space.add(0, 1, "")
  last = space.add(0, 70_000, "")
  space.set_link(last, 69_999, first.id)
  for count in [u32(65_535), 80_000, 65_534] {
    space.resize(first, count, 0)
    expect space.link_count(first) == count and space.follow(first, count - 1) is none
    expect space.link_count(last) == 70_000 and space.follow(last, 69_999)?.id == first.id
  }
}

test "a stop at any write leaves each link with its own target, after a remove and a resize" {
  var space = with_segments([1, 2])
  (a, b) = (space.add(1, 2, "a"), space.add(1, 1, "b"))
  (c, d) = (space.add(2, 2, "c"), space.add(2, 1, "d"))
  for (source, number, target) in [
    (a, 0, c),
    (a, 1, c),
    (c, 0, a),
    (c, 1, a),
    (b, 0, d),
    (d, 0, b),
  ] {
    space.set_link(source, number, target.id)
  }

  space.save_all()
  (left, right) = (space.add(1, 1, "left"), space.add(2, 1, "right"))
  space.set_link(left, 0, right.id)
  space.set_link(right, 0, left.id)
  space.remove(a)
  space.resize(c, 0, 1)

  good_writes = each(0..=3)
  space.store.good_writes = good_writes
  if each(false, true) { space.store.loses_replies = true } else { space.store.can_write = false }
  var is_saved = true
  space.save_all() catch StoreDown(_) { is_saved = false }
  expect is_saved == (good_writes == 3)

  reopen(edit space)
  for segment in u32(1)..=2 { _ = space.add(segment, 0, "other") }
  expect reached(edit space, b, 0) == "d" and reached(edit space, d, 0) == "b"
  for (record, partner) in [(left, "right"), (right, "left")] {
    if space.data(record) == "other" and not is_saved { continue }
    target = reached(edit space, record, 0)
    expect target == partner or (target is none and not is_saved)
  }

  if is_saved {
    expect space.data(a) fails Problem.removed(_)
    expect space.link_count(c) == 0
  }
}
