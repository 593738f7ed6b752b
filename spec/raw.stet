// Terms for claims about raw bytes. Each has a value even where it's out of range.

import ../link

pub spec fn word_at(bytes: [u8], at: Int) -> u64 {
  if 0 <= at <= bytes.size - 8 { bytes.load_le64(at) } else { 0 }
}

pub spec fn part_at(bytes: [u8], at: Int, size: Int) -> [u8] {
  if 0 <= at <= at + size <= bytes.size { bytes[at..at + size] } else { [] }
}

pub spec fn same_outside(a: [u8], b: [u8], start: Int, end: Int) -> Bool {
  a.size == b.size and every at in 0..a.size { start <= at < end or a[at] == b[at] }
}

// How much of a frame a record's header and padded data take.
pub spec fn stride(data_size: u32) -> Int {
  opaque

  claim result % 8 == 0 and 16 + data_size <= result < 24 + data_size

  16 + (data_size + 7) / 8 * 8
}

// `size` bytes of `a`, from `i` on, are also in `b` from `j` on.
pub spec fn same_bytes(a: [u8], i: Int, b: [u8], j: Int, size: Int) -> Bool {
  0 <= i <= i + size <= a.size
    and 0 <= j
    and j + size <= b.size
    and a[i..i + size] == b[j..j + size]
}

// They have the same numbers in them, `offset` bytes in.
pub proof fn same_numbers(a: [u8], i: Int, b: [u8], j: Int, size: Int, offset: Int) {
  require same_bytes(a, i, b, j, size), offset >= 0
  claim if offset + 2 <= size { a.load_le16(i + offset) == b.load_le16(j + offset) }
  claim if offset + 4 <= size { a.load_le32(i + offset) == b.load_le32(j + offset) }
  claim if offset + 8 <= size { word_at(a, i + offset) == word_at(b, j + offset) }
}

// None of these words is an offset or has a count.
pub spec fn are_permanent(bytes: [u8], start: Int, end: Int) -> Bool {
  every at in start..end { at % 8 != 0 or link.is_permanent(word_at(bytes, at)) }
}

pub proof fn words_are_kept(before: [u8], after: [u8], start: Int, end: Int) {
  require same_outside(before, after, start, end)
  claim every at: Size {
    start - 8 < at < end or word_at(after, at) == word_at(before, at)
  }
}

pub proof fn part_has_words(bytes: [u8], start: Int, end: Int) {
  require 0 <= start <= end <= bytes.size
  claim every n in 0..(end - start) / 8 {
    word_at(bytes, start + 8 * n) == word_at(bytes[start..end], 8 * n)
  }
}

pub proof fn part_is_permanent(bytes: [u8], start: Int, end: Int) {
  require 0 <= start <= end <= bytes.size, start % 8 == 0, end % 8 == 0
  require are_permanent(bytes[start..end], 0, end - start)
  claim are_permanent(bytes, start, end)
}
