import codec
import swizzle { Problem, Record, RecordId, Workspace }
import ./helpers { TestStore, id, sample }

// Points a record's first link at a target, and follows it once.
fn set_and_follow(edit space: Workspace<TestStore>, source: RecordId, target: RecordId) -> Record {
  record = space.find(source)
  space.set_link(record, 0, target)
  expect space.follow(record, 0)?.id == target
  record
}

test "a link is rewritten on the follow that reaches the threshold" {
  threshold = each(1, 2, 3, 16_384)
  var space = sample(2, threshold)
  source = space.find(id(0, 0))
  space.set_link(source, 0, id(1, 1))
  for follows in 0..threshold + 2 {
    expect space.is_rewritten(source.id, 0) == (follows >= threshold)
    expect space.link(source, 0) == id(1, 1) and space.follow(source, 0)?.id == id(1, 1)
  }

  expect space.rewritten_count() == 1
}

test "a follow that fails isn't counted" {
  var space = sample(2, 2)
  source = space.find(id(0, 0))
  space.set_link(source, 0, id(0, 2))
  expect space.follow(source, 0) fails Problem.no_such_record(_)
  _ = space.add(0, 0, "")
  _ = space.follow(source, 0)
  expect not space.is_rewritten(source.id, 0)
}

test "releasing a target restores its links, which then earn their rewriting again" {
  var space = sample(2, 2)
  source = set_and_follow(edit space, id(0, 0), id(1, 1))
  _ = space.follow(source, 0)
  space.release(1)
  expect space.rewritten_count() == 0 and not space.is_rewritten(source.id, 0)

  space.pin(0)
  _ = space.find(id(2, 1))  // This takes the target's old offset.
  expect space.follow(source, 0)?.id == id(1, 1) and not space.is_rewritten(source.id, 0)
  expect space.follow(source, 0)?.id == id(1, 1) and space.is_rewritten(source.id, 0)
}

test "a released source's links aren't restored over what took its frame" {
  var space = sample(2)
  _ = set_and_follow(edit space, id(0, 0), id(1, 0))
  space.release(0)
  space.create(9)
  newcomer = space.add(9, 0, "don't overwrite me")
  space.release(1)
  expect space.data(newcomer) == "don't overwrite me"
}

test "a link that's pointed elsewhere isn't restored to its old target" {
  var space = sample(3)
  first = set_and_follow(edit space, id(0, 0), id(1, 0))
  second = set_and_follow(edit space, id(0, 1), id(1, 1))
  _ = set_and_follow(edit space, first.id, id(2, 0))
  space.release(1)
  expect space.is_rewritten(first.id, 0) and space.link(first, 0) == id(2, 0)
  expect not space.is_rewritten(second.id, 0) and space.link(second, 0) == id(1, 1)
}

test "a link isn't rewritten once its target has taken its frame" {
  var space = sample(1)
  _ = set_and_follow(edit space, id(0, 0), id(1, 0))
  target = space.find(id(1, 0))
  expect space.rewritten_count() == 0 and space.link(target, 0) is none
}

test "what's saved is the same whether a link is unused, counted or rewritten" {
  target = each(id(0, 0), id(1, 1))
  var unused = sample(2), used = sample(2, each(1, 2))
  source = unused.find(id(0, 0))
  unused.set_link(source, 0, target)
  unused.save_all()

  _ = set_and_follow(edit used, id(0, 0), target)
  rewritten = used.rewritten_count()
  used.save_all()
  expect used.store.segments == unused.store.segments
  expect used.rewritten_count() == rewritten
}

test "counting and rewriting aren't changes that need saving" {
  var space = sample(2, 3)
  source = set_and_follow(edit space, id(0, 0), id(1, 0))
  space.save_all()
  for _ in 0..3 { _ = space.follow(source, 0) }
  space.release(1)
  space.release(0)
  expect space.store.writes == 1
}

test "an old offset isn't saved with a new record" {
  var space = sample(1)
  _ = set_and_follow(edit space, id(0, 0), id(0, 1))
  _ = space.add(0, 0, "")
  space.create(9)
  _ = space.add(9, 1, "x")  // Its link is where the rewritten one was.
  space.save_all()
  saved = space.store.segments[9]
  expect codec.hex(saved[8..saved.size - 4])
    == "01000000" + "00".repeat(16) + "0000010000000100000078"
}

test "links are still restored after many others have come and gone" {
  var space = sample(4)
  kept = set_and_follow(edit space, id(0, 0), id(1, 0))
  for round in u32(0)..500 {
    _ = set_and_follow(edit space, id(0, 1), id(1 + round % 2, 1))
    _ = set_and_follow(edit space, id(3, 0), id(1, 0))
    if round % 3 == 0 { space.release(3) }
  }

  expect space.rewritten_count() == 3
  space.release(1)
  expect space.rewritten_count() == 1 and space.is_rewritten(id(0, 1), 0)
  expect space.link(kept, 0) == id(1, 0) and not space.is_rewritten(kept.id, 0)
}
