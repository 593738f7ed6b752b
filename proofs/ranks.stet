// Facts about counting a mask's bits, for the loops that visit each one that's set.

import masks

// How many of a mask's bits are set below `bit`.
pub spec fn rank(mask: u64, bit: Int) -> Int {
  claim 0 <= result <= max(bit, 0)

  if bit <= 0 {
    0
  } else {
    rank(mask, bit - 1) + Int(bit <= 64 and has_bit(mask, bit - 1))
  }
}

// `left` is what's left of `mask` once some of its lowest bits are cleared.
pub spec fn is_tail(left: u64, mask: u64) -> Bool {
  opaque

  every bit in 0..64 {
    has_bit(left, bit) == (has_bit(mask, bit) and bit >= left.trailing_zeros())
  }
}

pub proof fn counts_all(mask: u64) { claim rank(mask, 64) == mask.count_ones() }

pub proof fn grows(mask: u64, low: Int, high: Int) {
  require 0 <= low < high <= 64, has_bit(mask, low)
  claim rank(mask, low) < rank(mask, high)
}

proof fn skips_zeros(mask: u64, low: Int, high: Int) {
  require 0 <= low <= high <= 64, every bit in low..high { not has_bit(mask, bit) }
  claim rank(mask, high) == rank(mask, low)
}

pub proof fn first_bit(mask: u64) {
  claim is_tail(mask, mask) and rank(mask, mask.trailing_zeros()) == 0

  skips_zeros(mask, 0, mask.trailing_zeros())
}

pub proof fn next_bit(mask: u64, left: u64) {
  spec bit = left.trailing_zeros()
  spec rest = masks.clear_first_set_bit(left)

  require left != 0, is_tail(left, mask)

  claim bit < 64 and has_bit(mask, bit) and rank(mask, bit) < rank(mask, 64)
  claim is_tail(rest, mask) and bit < rest.trailing_zeros()
  claim every between in bit + 1..rest.trailing_zeros() { not has_bit(mask, between) }
  claim rank(mask, rest.trailing_zeros()) == rank(mask, bit) + 1

  grows(mask, bit, 64)
  skips_zeros(mask, bit + 1, rest.trailing_zeros())
}

pub proof fn are_apart(a: u64, b: u64) {
  require a & b == 0
  claim every bit in 0..64 {
    if has_bit(a, bit) or has_bit(b, bit) {
      has_bit(a, bit) != has_bit(b, bit) and bit < (a | b).bit_width()
    }
  }
}

// Setting a bit above all the others leaves their ranks alone.
pub proof fn adds_top_bit(mask: u64, top: Int) {
  spec more = mask | (u64(1) << top)

  require 0 <= top < 64, every bit in top..64 { not has_bit(mask, bit) }

  claim every bit in 0..64 { has_bit(more, bit) == (bit == top or has_bit(mask, bit)) }
  claim every bit in 0..top + 1 { rank(more, bit) == rank(mask, bit) }
  claim rank(mask, top) == rank(mask, 64) and rank(more, 64) == rank(mask, 64) + 1

  skips_zeros(mask, top, 64)
  skips_zeros(more, top + 1, 64)
}

pub proof fn fit_together(a: u64, b: u64, width: Int) {
  require 0 <= width <= 64
  require every bit in 0..64 {
    if has_bit(a, bit) or has_bit(b, bit) { has_bit(a, bit) != has_bit(b, bit) and bit < width }
  }

  claim a & b == 0 and (a | b).bit_width() <= width
}
