// Terms for claims about raw bytes. Each has a value even where it's out of range.

pub spec fn word_at(bytes: [u8], at: Int) -> u64 {
  if 0 <= at <= bytes.size - 8 { bytes.load_le64(at) } else { 0 }
}

pub spec fn part_at(bytes: [u8], at: Int, size: Int) -> [u8] {
  if 0 <= at <= at + size <= bytes.size { bytes[at..at + size] } else { [] }
}

pub spec fn same_outside(a: [u8], b: [u8], start: Int, end: Int) -> Bool {
  a.size == b.size and every at in 0..a.size { start <= at < end or a[at] == b[at] }
}

// How much of a frame a record's header and padded data take.
pub spec fn stride(data_size: u32) -> Int {
  opaque

  claim result % 8 == 0 and 16 + data_size <= result < 24 + data_size

  16 + (data_size + 7) / 8 * 8
}

// `size` bytes of `a`, from `i` on, are also in `b` from `j` on.
pub spec fn same_bytes(a: [u8], i: Int, b: [u8], j: Int, size: Int) -> Bool {
  0 <= i <= i + size <= a.size
    and 0 <= j
    and j + size <= b.size
    and a[i..i + size] == b[j..j + size]
}

// They have the same numbers in them, `offset` bytes in.
pub proof fn same_numbers(a: [u8], i: Int, b: [u8], j: Int, size: Int, offset: Int) {
  require same_bytes(a, i, b, j, size), offset >= 0
  claim if offset + 2 <= size { a.load_le16(i + offset) == b.load_le16(j + offset) }
  claim if offset + 4 <= size { a.load_le32(i + offset) == b.load_le32(j + offset) }
  claim if offset + 8 <= size { word_at(a, i + offset) == word_at(b, j + offset) }
}
