// A link is one word of 64 bits, whose lowest two say what the rest hold.
//
//   empty      | 0                                                | 00
//   stored     | segment: 32 | index: 16 | follows: 14            | 01
//   rewritten  | offset / 8: 31          | first link / 8: 31     | 10
//
// The counter shares the word with the target, so following a link reads nothing else. A rewritten
// link also says where its target's links are, so the next hop needn't wait for the target's
// header.

must not panic

import bytes { Bytes }
import json { Json }

pub const max_threshold = 1 << 14
pub const max_buffer_bytes = 1 << 34

// A record's permanent identifier: its segment, and how many records were added there before it.
pub data RecordId { segment: u32, index: u16 }

// Callers save these, so the fields' names, order and types can't change.
pub RecordId is Json, Bytes

RecordId is Shown {
  fn text(self) -> Text { "{@segment}:{@index}" }
}

// How many times a link has to be followed before it's rewritten.
pub type Threshold = Int where 1 <= it <= max_threshold
pub type FollowCount = Int where 0 <= it < max_threshold

// A place in the working buffer, in bytes. Only a multiple of 8 can go in a link.
pub type Offset = Int where 0 <= it < max_buffer_bytes

// A place in the working buffer, divided by 8.
pub type WordIndex = Int where 0 <= it < max_buffer_bytes / 8

// A rewritten link has the places of its target and of that record's first link.
pub type Link = empty | stored(RecordId, FollowCount) | rewritten(Offset, WordIndex)

pub inline fn pack(link: Link) -> u64 {
  match link {
    :empty => 0
    :stored(id, follows) =>
      (u64(id.segment) << 32) | (u64(id.index) << 16) | (u64(follows) << 2) | 1
    :rewritten(offset, links) => ((u64(offset) >> 3) << 33) | (u64(links) << 2) | 2
  }
}

pub inline fn unpack(word: u64) -> Link {
  if word == 0 { return :empty }
  if (word & 2) != 0 {
    return :rewritten(Int((word >> 33) << 3), Int((word >> 2) & 0x7fff_ffff))
  }

  :stored(id_in(word), follows_in(word))
}

// The same, for claims that needn't look at the bits.
pub spec fn meaning(word: u64) -> Link {
  opaque

  claim (result is :empty) == (word == 0)
  claim if is_permanent(word) { result is :empty | :stored(_, 0) }

  unpack(word)
}

// The identifier in a word that's known to be a stored link.
pub inline fn id_in(word: u64) -> RecordId {
  RecordId { segment: u32(word >> 32), index: u16.wrap(word >> 16) }
}

// The counter in a word that's known to be a stored link.
pub inline fn follows_in(word: u64) -> FollowCount { Int((word & 0xffff) >> 2) }

// Adds one to the counter of a stored link, which mustn't be at its largest.
pub inline fn with_another_follow(word: u64) -> u64 {
  require word + (1 << 2) <= u64.max_value()
  claim if meaning(word) is :stored(id, follows) and follows + 1 < max_threshold {
    meaning(result) is :stored(same, more) and same == id and more == follows + 1
  }

  word + (1 << 2)
}

// The word for a rewritten link.
pub inline fn offset_word(offset: Offset, links: WordIndex) -> u64 {
  claim if offset % 8 == 0 { meaning(result) == Link.rewritten(offset, links) }

  pack(:rewritten(offset, links))
}

// The only form that a link may have in a saved segment.
pub inline fn permanent(target: RecordId?) -> u64 {
  claim is_permanent(result) and result == permanent_word(target)
  claim unpack(result) == if target is some(id) { Link.stored(id, 0) } else { Link.empty }

  if target is some(id) { pack(:stored(id, 0)) } else { pack(:empty) }
}

// The same, for claims.
pub spec fn permanent_word(target: RecordId?) -> u64 {
  opaque

  claim meaning(result) == if target is some(id) { Link.stored(id, 0) } else { Link.empty }
  claim is_permanent(result) and (result == 0) == (target is none)

  id = target else return 0
  (u64(id.segment) << 32) | (u64(id.index) << 16) | 1
}

// Whether a word is empty, or is an identifier whose counter is 0.
pub inline fn is_permanent(word: u64) -> Bool {
  claim if result { unpack(word) is :empty | :stored(_, 0) }

  word == 0 or (word & 0xffff) == 1
}

// No two links share a word, so an identifier is never mistaken for an offset or for another one.
pub proof fn unpack_undoes_pack(link: Link) {
  require if link is :rewritten(offset, _) { offset % 8 == 0 }
  claim unpack(pack(link)) == link
}

pub proof fn reads_stored(word: u64) {
  claim if meaning(word) is :stored(id, follows) {
    id_in(word) == id and follows_in(word) == follows
  }
}
