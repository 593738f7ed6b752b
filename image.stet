// An image is a segment as it's saved.
//
//   "SWZ1" or "SWZ2" | segment: 4 | body | CRC-32 of all that's before it: 4
//
// Both versions of the body can be loaded, but only the second is written.

import crc
import ./image_v1
import ./image_v2
import ./spec/raw
import ./spec/saved

const magic_v1 = "SWZ1"
const magic_v2 = "SWZ2"
const head_bytes = 8
const checksum_bytes = 4

// What's wrong with a saved segment.
pub table Damage | reason: Str {
  not_a_segment  | "it doesn't begin as a segment does"
  bad_checksum   | "its checksum is wrong"
  wrong_segment  | "it was saved as another segment"
  too_long       | "it's longer than any segment can be"
  bad_record     | "a record is cut short or out of order"
  bad_link       | "a link isn't a permanent identifier"
}

// A body that has passed every check.
pub type Checked = v1(image_v1.Checked) | v2(image_v2.Checked)

// How much of a frame the segment takes.
pub fn Checked.loaded_bytes(self) -> Int {
  match self {
    :v1(body) => body.records.size
    :v2(body) => body.loaded_bytes
  }
}

// Starts an image. The caller appends its body, and then calls `finish`.
pub fn begin(segment: u32) -> List<u8> {
  claim never panics
  claim result.size == 8 and has_head(result, segment)

  var image = List<u8>()
  image.extend(magic_v2)
  image.put_le32(segment)
  image
}

pub fn finish(edit image: List<u8>) {
  proved require 8 <= image.size <= 1 << 40
  claim never panics
  claim body_of(image) == (old image)[8..]
  claim every segment: u32 {
    if has_head(old image, segment) and saved.is_sound((old image)[8..]) {
      is_image(image, segment)
    }
  }

  image.put_le32(crc.crc32(0, image))
}

pub spec fn has_head(image: [u8], segment: u32) -> Bool {
  image.size >= 8 and image[..4] == "SWZ2" and image.load_le32(4) == segment
}

// Whether some bytes are a whole segment, in the form that's written.
pub spec fn is_image(image: [u8], segment: u32) -> Bool {
  image.size >= 12
    and has_head(image, segment)
    and saved.is_sound(body_of(image))
    and image.load_le32(image.size - 4) == crc.crc32(0, image[..image.size - 4])
}

pub spec fn body_of(image: [u8]) -> [u8] { raw.part_at(image, 8, image.size - 12) }

pub fn decode(segment: u32, image: [u8]) -> Checked fails Damage {
  claim never panics

  // Each record that passes is sound, in either form.
  claim if succeeds {
    match result {
      :v1(checked) => checked.records == body_of(image) and every index, start in checked.starts {
        image_v1.is_sound(checked.records, start, segment, index)
      }
      :v2(checked) => checked.body == body_of(image) and saved.is_sound(checked.body)
    }
  }

  // A good image passes.
  claim (succeeds and result is :v2(_)) == is_image(image, segment)

  is_v1 = image.starts_with(magic_v1)
  if image.size < head_bytes + checksum_bytes or not (is_v1 or image.starts_with(magic_v2)) {
    fail :not_a_segment
  }

  end = image.size - checksum_bytes
  if crc.crc32(0, image[..end]) != image.load_le32(end) { fail :bad_checksum }
  if image.load_le32(magic_v2.size) != segment { fail :wrong_segment }

  body = image[head_bytes..end]
  if is_v1 { :v1(image_v1.check(segment, body)) } else { :v2(image_v2.check(body)) }
}
