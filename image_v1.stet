// The body that the package's first version saved, which is just the segment's records.
//
// Each record has its links inside it, and zeros pad it to a multiple of 8 bytes.
//
//   identifier: 8 | number of links: 4 | size of the data: 4 | links: 8 each | data | padding

import ./image { Damage }
import ./link { RecordId }
import ./record

// A segment's records, which have passed every check, and where each one starts.
pub type Checked { pub readonly records: [u8], pub readonly starts: List<u32> }

pub fn check(segment: u32, records: [u8]) -> Checked fails Damage {
  claim never panics
  claim if succeeds {
    every index, start in result.starts { is_sound(result.records, start, segment, index) }
  }

  var starts = List<u32>(), at: Size = 0
  while at < records.size {
    index = u16.of(starts.size) else fail :bad_record
    next = check_record(records, at, RecordId { segment, index })
    starts.push(u32.of(at) else fail :too_long)
    at = next
  }

  Checked { records, starts }
}

// Returns where the record ends.
fn check_record(records: [u8], at: Size, id: RecordId) -> Size fails Damage {
  claim if succeeds {
    at < result <= records.size and is_sound(records, at, id.segment, id.index)
  }

  if at > records.size - record.header_bytes or records.le64(at) != link.permanent(id) {
    fail :bad_record
  }

  link_count = records.load_le32(at + 8)
  end = at + record.size(link_count, records.load_le32(at + 12))
  if end > records.size { fail :bad_record }
  for number in 0..link_count {
    place = at + record.header_bytes + record.link_bytes * Int(number)
    if not link.is_permanent(records.load_le64(place)) { fail :bad_link }
  }

  end
}

// The record at `at` is inside the segment, has the identifier that its place gives it, and has no
// offset or count in any link.
spec fn is_sound(records: [u8], at: Size, segment: u32, index: Int) -> Bool {
  records.le64(at) is some(id_word)
    and link.unpack(id_word) is :stored(id, 0)
    and id.segment == segment
    and id.index == index
    and records.le32(at + 8) is some(link_count)
    and records.le32(at + 12) is some(data_size)
    and at + 16 + 8 * link_count + data_size <= records.size
    and every number in 0..link_count { link.is_permanent(records.load_le64(at + 16 + 8 * number)) }
}
