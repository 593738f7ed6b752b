// The rewritten links that lead from one frame into another, listed by their target's frame. A link
// within a frame needs no entry, since it goes when its target does.
//
// Removing an entry whenever its link goes would miss the cache each time. So entries are only
// added, and those that are out of date are swept away once they may be half of the total. Until
// then, a listed place may hold anything, and has to be checked before it's written to.

import ./link { Offset }

// Sweeping fewer entries than this isn't worth it.
const min_room = 64

// A link's place, divided by 8, and the generation that its own frame had when it was added.
data Entry { word: u32 where it < 1 << 31, generation: u32 }

type Incoming {
  entries: List<Entry> = [],

  // The most entries that a sweep has found since the list was last shrunk.
  peak: Size = 0,
}

pub type Tracker {
  incoming: List<Incoming>,

  // How often each frame has been detached. If one wraps, an old entry may be kept for longer.
  generations: List<u32>,

  // How many entries can be added before the next sweep.
  room: Int,
}
  claim @incoming.size == @generations.size

// Whether the link at `place` in the frame `source` has an entry that detaching `target` will
// return.
pub spec fn Tracker.lists(self, place: Int, source: Int, target: Int) -> Bool {
  opaque

  claim if result {
    0 <= source < @generations.size and 0 <= target < @generations.size
  }

  0 <= source < @generations.size
    and 0 <= target < @incoming.size
    and any entry in @incoming[target].entries {
      8 * entry.word == place and entry.generation == @generations[source]
    }
}

pub spec fn Tracker.lists_all_of(self, before: Tracker) -> Bool {
  every place: Offset {
    every source: Size {
      every target: Size {
        if before.lists(place, source, target) { @lists(place, source, target) }
      }
    }
  }
}

pub fn Tracker.new(frames: Size) -> Tracker {
  Tracker {
    incoming: List.filled(frames, Incoming {}),
    generations: List.filled(frames, u32(0)),
    room: frames + min_room,
  }
}

pub inline fn Tracker.add(edit self, place: Offset, source_frame: Size, target_frame: Size) {
  claim if place % 8 == 0 { @lists(place, source_frame, target_frame) }
  claim @lists_all_of(old self)

  entry = Entry { word: u32(place >> 3), generation: @generations[source_frame] }
  @incoming[target_frame].entries.push(entry)
  @room -= 1
}

// Forgets the links into a frame and out of it, and returns each place that may hold one into it.
// This comes before its records move or go, by a release, a remove, a resize or a revert.
pub fn Tracker.detach(edit self, frame: Size, frame_at: fn(Offset) -> Size) -> List<Offset> {
  // A link from any other frame is either returned or still listed.
  claim every place: Offset {
    every target: Size {
      if frame_at(place) != frame and (old self).lists(place, frame_at(place), target) {
        if target == frame { result.has(place) } else { @lists(place, frame_at(place), target) }
      }
    }
  }

  claim every place in result { place % 8 == 0 }

  entries = replace(edit @incoming[frame], Incoming {}).entries
  @room += entries.size
  @generations[frame] +%= 1
  entries.filter_map(entry => {
    place = 8 * Int(entry.word)
    if entry.generation == @generations[frame_at(place)] { place } else { none }
  })
}

pub inline fn Tracker.needs_sweep(self) -> Bool { @room <= 0 }

// Drops the entries whose own frames have been detached, which doesn't read any link. If that
// leaves over twice `live_count`, the number of links that need an entry, links have been set since
// they were listed. Then it also drops repeats, and each place that doesn't lead into its list's
// frame.
pub inline fn Tracker.sweep(
  edit self,
  live_count: Int,
  frame_at: fn(Offset) -> Size,
  leads_into: fn(Offset, Size) -> Bool,
) {
  // A link that's still rewritten is still listed.
  claim every place: Offset {
    every target: Size {
      if (old self).lists(place, frame_at(place), target) and leads_into(place, target) {
        @lists(place, frame_at(place), target)
      }
    }
  }

  for edit list in @incoming {
    list.peak = max(list.peak, list.entries.size)
    list.keep(entry => @generations.get(frame_at(8 * Int(entry.word))) == entry.generation)
  }

  if @size() > 2 * live_count {
    spec current = @incoming
    for frame, edit list in @incoming {
      invariant every target in frame..@incoming.size { @incoming[target] == current[target] }
      invariant every target in 0..frame {
        every entry in current[target].entries {
          if leads_into(8 * Int(entry.word), target) { @incoming[target].entries.has(entry) }
        }
      }

      list.drop_repeats()
      list.keep(entry => leads_into(8 * Int(entry.word), frame))
    }
  }

  @room = @size() + @incoming.size + min_room
}

// How many entries there are, counting those that are out of date.
pub fn Tracker.size(self) -> Int { @incoming.sum(list => list.entries.size) }

// This is like `retain`, but has no branch to mispredict.
inline fn Incoming.keep(edit self, is_wanted: fn(Entry) -> Bool) {
  claim @entries == (old @entries).filter(is_wanted)

  var kept: Size = 0
  for i in 0..@entries.size {
    invariant kept <= i and @entries[..kept] == (old @entries)[..i].filter(is_wanted)
    invariant every later in i..@entries.size { @entries[later] == (old @entries)[later] }

    entry = @entries[i]
    @entries[kept] = entry
    kept += Int(is_wanted(entry))
  }

  @entries.truncate(kept)

  // Otherwise every frame could end up holding room for all of the buffer's links.
  if kept < @peak / 4 {
    @entries.shrink_to_fit()
    @peak = kept
  }
}

inline fn Incoming.drop_repeats(edit self) {
  proved require every a in @entries {
    every b in @entries {
      if a.word == b.word { a == b }
    }
  }

  claim every entry in old @entries { @entries.has(entry) }

  @entries.sort_by_int(entry => entry.word)
  proof dedup_keeps_each(@entries)
  @entries.dedup_by(entry => entry.word)
}

proof fn dedup_keeps_each(entries: [Entry]) {
  require every a in entries {
    every b in entries {
      if a.word == b.word { a == b }
    }
  }

  claim every entry in entries { entries.deduped_by(each => each.word).has(entry) }

  if entries.size > 0 { dedup_keeps_each(entries[..entries.size - 1]) }
}
