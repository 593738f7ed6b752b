// An image is a segment as it's saved.
//
//   "SWZ1" | segment: 4 | records | CRC-32 of all that's before it: 4
//
// Each record has its links inside it, and zeros pad it to a multiple of 8 bytes.
//
//   identifier: 8 | number of links: 4 | size of the data: 4 | links: 8 each | data | padding

must not panic

import crc
import ./link { RecordId }
import ./record

const magic = "SWZ1"
const head_bytes = 8
const checksum_bytes = 4

// What's wrong with a saved segment.
pub table Damage | reason: Str {
  not_a_segment  | "it doesn't begin as a segment does"
  bad_checksum   | "its checksum is wrong"
  wrong_segment  | "it was saved as another segment"
  too_long       | "it's longer than any segment can be"
  bad_record     | "a record is cut short or out of order"
  bad_link       | "a link isn't a permanent identifier"
}

// A segment's records, which have passed every check, and where each one starts.
pub type Checked { pub readonly records: [u8], pub readonly starts: List<u32> }

// Makes an image of the records. Their links have to be permanent already.
pub fn encode(segment: u32, records: [u8]) -> List<u8> {
  var image = List<u8>()
  image.reserve(head_bytes + records.size + checksum_bytes)
  image.extend(magic)
  image.put_le32(segment)
  image.extend(records)
  image.put_le32(crc.crc32(0, image))
  image
}

pub fn decode(segment: u32, image: [u8]) -> Checked fails Damage {
  claim if succeeds {
    every index, start in result.starts { is_sound(result.records, start, segment, index) }
  }

  if image.size < head_bytes + checksum_bytes or not image.starts_with(magic) {
    fail :not_a_segment
  }

  end = image.size - checksum_bytes
  if crc.crc32(0, image[..end]) != image.load_le32(end) { fail :bad_checksum }
  if image.load_le32(magic.size) != segment { fail :wrong_segment }

  records = image[head_bytes..end]
  var starts = List<u32>(), at: Size = 0
  while at < records.size {
    index = u16.of(starts.size) else fail :bad_record
    next = check_record(records, at, RecordId { segment, index })
    starts.push(u32.of(at) else fail :too_long)
    at = next
  }

  Checked { records, starts }
}

// Returns where the record ends.
fn check_record(records: [u8], at: Size, id: RecordId) -> Size fails Damage {
  claim if succeeds {
    at < result <= records.size and is_sound(records, at, id.segment, id.index)
  }

  if at > records.size - record.header_bytes or records.le64(at) != link.permanent(id) {
    fail :bad_record
  }

  link_count = records.load_le32(at + 8)
  end = at + record.size(link_count, records.load_le32(at + 12))
  if end > records.size { fail :bad_record }
  for number in 0..link_count {
    place = at + record.header_bytes + record.link_bytes * Int(number)
    if not link.is_permanent(records.load_le64(place)) { fail :bad_link }
  }

  end
}

// The record at `at` is inside the segment, has the identifier that its place gives it, and has no
// offset or count in any link.
spec fn is_sound(records: [u8], at: Size, segment: u32, index: Int) -> Bool {
  records.le64(at) is some(id_word)
    and link.unpack(id_word) is :stored(id, 0)
    and id.segment == segment
    and id.index == index
    and records.le32(at + 8) is some(link_count)
    and records.le32(at + 12) is some(data_size)
    and at + 16 + 8 * link_count + data_size <= records.size
    and every number in 0..link_count { link.is_permanent(records.load_le64(at + 16 + 8 * number)) }
}
