// The places of the rewritten links that lead into one frame. Each link holds its position in the
// list, so it can be removed without a search.

import ./link { Offset, Position }

// A list this short isn't worth shrinking.
const min_peak = 64

pub type Tracker {
  // Each place is divided by 8, so that it fits in half the space.
  words: List<u32> = [],

  // The most words that there have been since the list was last shrunk.
  peak: Size = 0,
}

pub fn Tracker.new() -> Tracker { Tracker {} }

pub fn Tracker.size(self) -> Size { @words.size }

pub fn Tracker.place(self, position: Int) -> Offset { Int(@words[position]) * 8 }

pub fn Tracker.add(edit self, place: Offset) -> Position {
  @words.push(u32(place / 8))
  @peak = max(@peak, @words.size)
  @words.size - 1
}

// Removes a link. If the last one has to move into its position, this returns that one's place.
pub fn Tracker.swap_remove(edit self, position: Position) -> Offset? {
  @words.swap_remove(position)

  // Otherwise every frame could end up holding room for all of the buffer's links.
  if @peak > min_peak and @words.size < @peak / 4 {
    @words.shrink_to_fit()
    @peak = @words.size
  }

  if position < @words.size { @place(position) } else { none }
}
