// Checks how much the buffer's bookkeeping holds, which no call of a workspace reports.

import ./swizzle { MemoryStore, Options, Workspace }

test "one link that's set again and again has few entries, among many that need none" {
  var space = Workspace.new(MemoryStore {}, Options { frames: 2, threshold: 1 })
  space.create(0)
  space.create(1)
  source = space.add(0, 1_000, "")
  target = space.add(1, 0, "")
  for number in 1..1_000 {
    space.set_link(source, number, source.id)
    _ = space.follow(source, number)
  }

  for _ in 0..1_000 {
    space.set_link(source, 0, target.id)
    _ = space.follow(source, 0)
    expect space.buffer.tracker.size() < 100
  }
}
