test "the last link moves into a gap" {
  var tracker = Tracker {}
  for position, place in [8, 16, link.max_buffer_bytes - 8] {
    expect tracker.add(place) == position
  }

  expect tracker.swap_remove(0) == link.max_buffer_bytes - 8
  expect tracker.swap_remove(1) is none
  expect tracker.size() == 1
}

test "a list that drains gives its memory back" {
  var tracker = Tracker {}
  for word in 0..1000 { _ = tracker.add(8 * word) }
  for left in reverse 1..1000 { expect tracker.swap_remove(0) == 8 * left }
  expect tracker.peak <= min_peak
}
