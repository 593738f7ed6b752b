// The body that the package's first version saved, which is just the segment's records.
//
// Each record has its links inside it, and zeros pad it to a multiple of 8 bytes.
//
//   identifier: 8 | number of links: 4 | size of the data: 4 | links: 8 each | data | padding

import ./image { Damage }
import ./link { RecordId }
import ./record
import ./spec/raw { stride, word_at }

// A segment's records, which have passed every check, and where each one starts.
pub type Checked { pub readonly records: [u8], pub readonly starts: List<u32> }
  claim @starts.size <= 65_536 and start_of(@records, @starts, 0) == 0
  claim every index, start in @starts {
    spans(@records, start, start_of(@records, @starts, index + 1))
  }

// Where a record starts, or would if there were one more.
pub spec fn start_of(records: [u8], starts: [u32], index: Int) -> Int {
  if starts.get(index) is some(start) { start } else { records.size }
}

// One record lies between these places, and each of its links is permanent.
pub spec fn spans(records: [u8], at: Int, end: Int) -> Bool {
  opaque

  0 <= at
    and at + 16 <= end <= records.size
    and end == at + 8 * records.load_le32(at + 8) + stride(records.load_le32(at + 12))
    and every n in 0..records.load_le32(at + 8) {
      link.is_permanent(word_at(records, at + 16 + 8 * n))
    }
}

pub fn check(segment: u32, records: [u8]) -> Checked fails Damage {
  claim never panics
  claim if succeeds {
    every index, start in result.starts { is_sound(result.records, start, segment, index) }
  }

  var starts = List<u32>(), at: Size = 0
  while at < records.size {
    invariant every i, start in starts {
      spans(records, start, if i + 1 < starts.size { Int(starts[i + 1]) } else { at })
    }

    index = u16.of(starts.size) else fail :bad_record
    next = check_record(records, at, RecordId { segment, index })
    starts.push(u32.of(at) else fail :too_long)
    at = next
  }

  Checked { records, starts }
}

pub spec fn Checked.start_of(self, index: Int) -> Int { start_of(@records, @starts, index) }

// A record's links and its data.
pub inline fn Checked.parts_of(self, index: Size) -> ([u8], [u8]) {
  require index < @starts.size
  claim never panics
  claim result.0.size % 8 == 0 and raw.are_permanent(result.0, 0, result.0.size)
  claim result.1.size < 1 << 32
    and @start_of(index) + result.0.size + stride(u32(result.1.size)) == @start_of(index + 1)
    and @start_of(index + 1) <= @records.size

  at = Int(@starts[index])
  links = at + record.header_bytes
  data = links + record.link_bytes * Int(@records.load_le32(at + 8))
  proof raw.part_has_words(@records, links, data)

  (@records[links..data], @records[data..data + @records.load_le32(at + 12)])
}

// Returns where the record ends.
fn check_record(records: [u8], at: Size, id: RecordId) -> Size fails Damage {
  claim if succeeds {
    at < result <= records.size
      and spans(records, at, result)
      and is_sound(records, at, id.segment, id.index)
  }

  if at > records.size - record.header_bytes or records.le64(at) != link.permanent(id) {
    fail :bad_record
  }

  link_count = records.load_le32(at + 8)
  end = at + record.size(link_count, records.load_le32(at + 12))
  if end > records.size { fail :bad_record }
  for number in 0..link_count {
    place = at + record.header_bytes + record.link_bytes * Int(number)
    if not link.is_permanent(records.load_le64(place)) { fail :bad_link }
  }

  end
}

// The record at `at` is inside the segment, has the identifier that its place gives it, and has no
// offset or count in any link.
pub spec fn is_sound(records: [u8], at: Size, segment: u32, index: Int) -> Bool {
  records.le64(at) is some(id_word)
    and link.unpack(id_word) is :stored(id, 0)
    and id.segment == segment
    and id.index == index
    and records.le32(at + 8) is some(link_count)
    and records.le32(at + 12) is some(data_size)
    and at + 16 + 8 * link_count + data_size <= records.size
    and every number in 0..link_count { link.is_permanent(records.load_le64(at + 16 + 8 * number)) }
}
