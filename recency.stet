// When each frame was last used, and which was used longest ago.
//
// A use is on the path of every link that's followed, so it only stores the time. The frames are
// sorted now and then. Any that's used after that is newer than all the rest, so they needn't be
// sorted again until each has been.

data Use { frame: Size, time: Int }

pub type Recency {
  // How many uses there have been.
  pub readonly now: Int = 0,
  times: List<Int>,

  // Each frame's last use as of `sorted_at`, with the oldest last. Some that are out of date may
  // have been dropped.
  queue: List<Use> = [],
  sorted_at: Int = -1,
}
  claim @sorted_at <= @now and every time in @times { 0 <= time <= @now }
  claim every use in @queue { use.frame < @times.size and use.time <= @sorted_at }
  claim every frame, time in @times { time > @sorted_at or @queue.has(Use { frame, time }) }
  claim every j in 0..@queue.size {
    every i in 0..j { @queue[i].time >= @queue[j].time }
  }

pub fn Recency.new(frames: Size) -> Recency {
  claim result.size() == frames

  Recency { times: List.filled(frames, 0) }
}

pub inline fn Recency.size(self) -> Size { @times.size }

pub inline fn Recency.last_use(self, frame: Size) -> Int {
  require frame < @size()
  claim result <= @now

  @times[frame]
}

pub inline fn Recency.note_use(edit self, frame: Size) {
  require frame < @size()
  claim @size() == (old self).size() and @now == old @now + 1 and @last_use(frame) == @now
  claim every other in 0..@size() {
    other == frame or @last_use(other) == (old self).last_use(other)
  }

  @now += 1
  @times[frame] = @now
}

// The frame that has gone longest without a use.
pub fn Recency.oldest(edit self) -> Size {
  require @size() > 0
  claim result < @size() and every frame in 0..@size() { @last_use(result) <= @last_use(frame) }

  while @queue.last() is some(use) {
    if @times[use.frame] == use.time { return use.frame }
    _ = @queue.pop()
  }

  @sort()
  @queue[@queue.size - 1].frame
}

fn Recency.sort(edit self) {
  claim @queue.size == @size() and every use in @queue { @times[use.frame] == use.time }

  var uses = List.filled_by(@times.size, frame => Use { frame, time: @times[frame] })
  uses.sort_by_int(use => -use.time)
  (@queue, @sorted_at) = (uses, @now)
}
