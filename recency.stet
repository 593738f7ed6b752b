// When each frame was last used, and which was used longest ago.
//
// A use is on the path of every link that's followed, so it only stores the time. The search for
// the oldest frame goes down a binary tree that has the frames as its leaves. Each other node has a
// time that no frame below it is older than, and is only brought up to date when a search needs it.

pub type Recency {
  pub readonly frames: Size,

  // How many uses there have been.
  pub readonly now: Int = 0,

  // The frames come first, and the root is last. Nodes 2n and 2n + 1 are below node `frames + n`.
  times: List<Int>,
} where frames >= 1 and times.size == 2 * frames - 1
  claim every time in @times { time <= @now }
  claim is_ordered(@times, @frames)

spec fn is_ordered(times: [Int], frames: Int) -> Bool {
  times.size == 2 * frames - 1
    and every node in 0..times.size - 1 { times[frames + node / 2] <= times[node] }
}

pub fn Recency.new(frames: Size) -> Recency {
  require frames >= 1
  claim result.frames == frames

  Recency { frames, times: List.filled(2 * frames - 1, 0) }
}

pub inline fn Recency.last_use(self, frame: Size) -> Int {
  require frame < @frames
  claim result <= @now

  @times[frame]
}

pub inline fn Recency.note_use(edit self, frame: Size) {
  require frame < @frames
  claim @frames == old @frames and @now == old @now + 1 and @last_use(frame) == @now
  claim every other in 0..@frames {
    other == frame or @last_use(other) == (old self).last_use(other)
  }

  @now += 1
  @times[frame] = @now
}

pub spec fn Recency.has_uses_of(self, other: Recency) -> Bool {
  @frames == other.frames
    and @now == other.now
    and every frame in 0..@frames { @last_use(frame) == other.last_use(frame) }
}

// The frame that has gone longest without a use.
pub fn Recency.oldest(edit self) -> Size {
  claim @has_uses_of(old self) and result < @frames
  claim every frame in 0..@frames { @last_use(result) <= @last_use(frame) }

  root = @times.size - 1
  loop {
    invariant @has_uses_of(old self)

    var node = root
    while node >= @frames { node = @older_child(node) }
    if @times[node] == @times[root] {
      prove every frame in 0..@frames { @times[root] <= @times[frame] } by {
        root_is_oldest(@times, @frames, frame)
      }

      return node
    }

    // That frame has been used since the nodes above it were set.
    while node < root {
      invariant @has_uses_of(old self)

      node = @frames + node / 2
      @times[node] = @times[@older_child(node)]
    }
  }
}

inline fn Recency.older_child(self, node: Size) -> Size {
  left = 2 * (node - @frames)
  left + Int(@times[left + 1] < @times[left])
}

proof fn root_is_oldest(times: [Int], frames: Int, node: Int) {
  require is_ordered(times, frames), 0 <= node < times.size
  decreases times.size - node
  claim times[times.size - 1] <= times[node]

  if node < times.size - 1 { root_is_oldest(times, frames, frames + node / 2) }
}
