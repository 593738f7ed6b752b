import codec

// Two records of segment 7. The first links to 9:2, and the second has three bytes of data.
fn sample_records() -> List<u8> {
  var records = List<u8>()
  for word in [u64(0x7_0000_0001), 1, 0x9_0002_0001, 0x7_0001_0001, 3 << 32, 0x63_6261] {
    records.put_le64(word)
  }

  records
}

test "the format is as documented" {
  expect codec.hex(encode(7, sample_records()))
    == [
      "53575a31", "07000000",
      "0100000007000000", "01000000", "00000000", "0100020009000000",
      "0100010007000000", "00000000", "03000000", "6162630000000000",
      "3af26e60",
    ].join("")
}

test "an image gives back its records" {
  records = sample_records()
  image = encode(7, records)
  checked = decode(7, image)
  expect checked.records == records and checked.starts == [0, 24]
}

test "a segment may have no records" { expect decode(7, encode(7, [])).starts.is_empty() }

test "an image that's cut short, or has a bit flipped, is refused" {
  image = encode(7, sample_records())
  for size in 0..image.size { expect decode(7, image[..size]) fails _ }
  for bit in 0..8 * image.size {
    var damaged = copy image
    damaged[bit / 8] ^= u8(1 << (bit % 8))
    expect decode(7, damaged) fails _
  }
}

test "one segment can't pass for another" {
  expect decode(8, encode(7, sample_records())) fails :wrong_segment
}

test "an offset or a count is refused, even under a good checksum" {
  var records = sample_records()
  bad = each(link.Link.rewritten(24, 0), link.Link.stored(RecordId { segment: 9, index: 2 }, 1))
  records.store_le64(16, link.pack(bad))
  expect decode(7, encode(7, records)) fails :bad_link
}

test "a wrong identifier or size is refused, even under a good checksum" {
  var records = sample_records()
  records.store_le32(each(0, 4, 8, 12, 24, 28, 32, 36), each(u32(9), 0xffff_ffff))
  expect decode(7, encode(7, records)) fails :bad_record
}
