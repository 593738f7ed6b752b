// These tests' frames are 8,000 bytes long.
fn frame_at(place: Offset) -> Size { place / 8_000 }

test "detaching a frame gives the links into it once, apart from those of a released frame" {
  var tracker = Tracker.new(4)
  for source in 0..3 { tracker.add(8_000 * source, source, 3) }
  expect tracker.detach(1, frame_at).is_empty()
  tracker.add(8_008, 1, 3)
  expect tracker.detach(3, frame_at) == [0, 16_000, 8_008]
  expect tracker.detach(3, frame_at).is_empty()
}

test "the last place in the largest buffer can be listed" {
  var tracker = Tracker.new(2)
  tracker.add(link.max_buffer_bytes - 8, 1, 0)
  expect tracker.detach(0, _ => 1) == [link.max_buffer_bytes - 8]
}

test "a list that drains gives its memory back" {
  var tracker = Tracker.new(2)
  for word in 0..1000 { tracker.add(8 * word, 0, 1) }
  expect tracker.needs_sweep()
  _ = tracker.detach(0, frame_at)
  tracker.sweep(0, frame_at, (_, _) => panic("no link has to be read"))
  expect tracker.size() == 0 and tracker.incoming[1].peak == 0 and not tracker.needs_sweep()
}

test "a link that's set and rewritten again and again doesn't fill memory" {
  var tracker = Tracker.new(3)
  for round in 0..1000 {
    target = 1 + round % 2
    tracker.add(8, 0, target)
    if tracker.needs_sweep() { tracker.sweep(1, frame_at, (_, frame) => frame == target) }
    expect tracker.size() < 2 * min_room
  }

  expect tracker.detach(2, frame_at).has(8)
}
