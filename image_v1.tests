// Two records of segment 7. The first links to 9:2, and the second has three bytes of data.
fn sample_records() -> List<u8> {
  var records = List<u8>()
  for word in [u64(0x7_0000_0001), 1, 0x9_0002_0001, 0x7_0001_0001, 3 << 32, 0x63_6261] {
    records.put_le64(word)
  }

  records
}

test "a body gives back its records" {
  records = sample_records()
  checked = check(7, records)
  expect checked.records == records and checked.starts == [0, 24]
}

test "a segment may have no records" { expect check(7, []).starts.is_empty() }

test "an offset or a count is refused" {
  var records = sample_records()
  bad = each(link.Link.rewritten(24, 0), link.Link.stored(RecordId { segment: 9, index: 2 }, 1))
  records.store_le64(16, link.pack(bad))
  expect check(7, records) fails :bad_link
}

test "a wrong identifier or size is refused" {
  var records = sample_records()
  records.store_le32(each(0, 4, 8, 12, 24, 28, 32, 36), each(u32(9), 0xffff_ffff))
  expect check(7, records) fails :bad_record
}
