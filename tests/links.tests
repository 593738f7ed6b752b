import swizzle { MemoryStore, Options, Problem, Workspace }
import ./helpers { id, sample }

test "following a link loads its target, even in place of its source" {
  var space = sample(each(1, 2))
  source = space.find(id(0, 0))
  space.set_link(source, 1, id(2, 1))
  expect space.link(source, 1) == id(2, 1) and not space.is_loaded(2)

  target = try space.follow(source, 1)
  expect target.id == id(2, 1) and space.data(target) == "2:1"
  expect space.link(source, 1) == id(2, 1)
}

test "a link starts empty, and can be emptied again" {
  var space = sample(2)
  source = space.find(id(0, 0))
  expect space.link_count(source) == 2 and space.follow(source, 0) is none
  space.set_link(source, 0, id(0, 1))
  space.set_link(source, 0, none)
  expect space.follow(source, 0) is none
}

test "a link's number is checked" {
  var space = sample(2)
  source = space.find(id(0, 0))
  number = each(-1, 2, 1 << 32, Int.min_value(), Int.max_value())
  expect space.follow(source, number) fails Problem.no_such_link(_, _)
  expect space.set_link(source, number, none) fails Problem.no_such_link(_, _)
}

test "a link may be set before its target exists" {
  var space = sample(2)
  source = space.find(id(0, 0))
  space.set_link(source, 0, id(9, 0))
  expect space.follow(source, 0) fails Problem.no_such_segment(9)
  space.create(9)
  expect space.follow(source, 0) fails Problem.no_such_record(_)
  _ = space.add(9, 0, "")
  expect space.follow(source, 0)?.id == id(9, 0)
}

test "a record may have more links than fit in 16 bits" {
  count = each(u32(65_534), 65_535, 65_536, 70_000)
  var space = Workspace.new(MemoryStore {}, Options { frames: 1, frame_bytes: 1 << 21 })
  space.create(0)
  first = space.add(0, count, "first")
  last = space.add(0, count + 1, "last")
  space.set_link(first, count - 1, last.id)
  space.set_link(last, count, first.id)
  space.release(0)

  for _ in 0..3 {
    expect space.follow(first, count - 1)?.id == last.id
    expect space.follow(last, count)?.id == first.id
  }

  expect space.link_count(first) == count and space.link_count(last) == count + 1
  expect space.follow(first, count) fails Problem.no_such_link(_, _)
  expect space.follow(last, count + 1) fails Problem.no_such_link(_, _)
}

// Only walks as long as these set off prefetching.
test "long walks reach the right records, through links that may dangle" {
  var space = Workspace.new(MemoryStore {}, Options { frames: 3, frame_bytes: 8_192 })
  for segment in u32(0)..4 {
    space.create(segment)
    for index in u16(0)..150 {
      record = space.add(segment, 3, "")
      space.set_link(record, 0, id(segment, index + 1))
      space.set_link(record, 1, id((segment + 1) % 5, 2 * index))
    }
  }

  for segment in [u32(0), 1, 0, 2, 1, 3, 2, 0, 3] {
    var record = space.find(id(segment, 0))
    for index in u16(1)..150 {
      record = try space.follow(record, 0)
      expect record.id == id(segment, index)
    }
  }
}
