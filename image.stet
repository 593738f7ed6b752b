// An image is a segment as it's saved.
//
//   "SWZ1" or "SWZ2" | segment: 4 | body | CRC-32 of all that's before it: 4
//
// Both versions of the body can be loaded, but only the second is written.

import crc
import ./image_v1
import ./image_v2

const magic_v1 = "SWZ1"
const magic_v2 = "SWZ2"
const head_bytes = 8
const checksum_bytes = 4

// What's wrong with a saved segment.
pub table Damage | reason: Str {
  not_a_segment  | "it doesn't begin as a segment does"
  bad_checksum   | "its checksum is wrong"
  wrong_segment  | "it was saved as another segment"
  too_long       | "it's longer than any segment can be"
  bad_record     | "a record is cut short or out of order"
  bad_link       | "a link isn't a permanent identifier"
}

// A body that has passed every check.
pub type Checked = v1(image_v1.Checked) | v2(image_v2.Checked)

// How much of a frame the segment takes.
pub fn Checked.loaded_bytes(self) -> Int {
  match self {
    :v1(body) => body.records.size
    :v2(body) => body.loaded_bytes
  }
}

// Makes an image, whose body `put_body` appends.
pub inline fn encode(segment: u32, put_body: fn(edit List<u8>)) -> List<u8> {
  var image = List<u8>()
  image.extend(magic_v2)
  image.put_le32(segment)
  put_body(edit image)
  image.put_le32(crc.crc32(0, image))
  image
}

pub fn decode(segment: u32, image: [u8]) -> Checked fails Damage {
  claim never panics

  is_v1 = image.starts_with(magic_v1)
  if image.size < head_bytes + checksum_bytes or not (is_v1 or image.starts_with(magic_v2)) {
    fail :not_a_segment
  }

  end = image.size - checksum_bytes
  if crc.crc32(0, image[..end]) != image.load_le32(end) { fail :bad_checksum }
  if image.load_le32(magic_v2.size) != segment { fail :wrong_segment }

  body = image[head_bytes..end]
  if is_v1 { :v1(image_v1.check(segment, body)) } else { :v2(image_v2.check(body)) }
}
