// Terms for claims about raw bytes. Each has a value even where it's out of range.

pub spec fn word_at(bytes: [u8], at: Int) -> u64 {
  if 0 <= at <= bytes.size - 8 { bytes.load_le64(at) } else { 0 }
}

pub spec fn part_at(bytes: [u8], at: Int, size: Int) -> [u8] {
  if 0 <= at <= at + size <= bytes.size { bytes[at..at + size] } else { [] }
}

pub spec fn same_outside(a: [u8], b: [u8], start: Int, end: Int) -> Bool {
  a.size == b.size and every at in 0..a.size { start <= at < end or a[at] == b[at] }
}

// How much of a frame a record's header and padded data take.
pub spec fn stride(data_size: u32) -> Int {
  opaque

  claim result % 8 == 0 and 16 + data_size <= result < 24 + data_size

  16 + (data_size + 7) / 8 * 8
}
