import codec
import ./link

// Two records of segment 7. The first links to 9:2, and the second has three bytes of data.
fn sample(version: Int) -> List<u8> {
  v1 = [
    "53575a31", "07000000",
    "0100000007000000", "01000000", "00000000", "0100020009000000",
    "0100010007000000", "00000000", "03000000", "6162630000000000",
    "3af26e60",
  ]

  v2 = [
    "53575a32", "07000000",
    "01000000", "0000000000000000", "0100000000000000", "020009000000",
    "0000", "01000000", "00000000",
    "0000", "00000000", "03000000", "616263",
    "5d278ac3",
  ]

  codec.from_hex(if version == 1 { v1.join("") } else { v2.join("") }) else panic("it's hex")
}

test "the format is as documented" {
  var image = begin(7)
  word = link.permanent(link.RecordId { segment: 9, index: 2 })
  image_v2.put_links(edit image, 7, image_v2.Links { words: word.le_bytes(), buffer: [] })
  var runs = image_v2.RunWriter.new(image)
  runs.put(edit image, 1, "")
  runs.put(edit image, 0, "abc")
  finish(edit image)
  expect image == sample(2)
}

test "a segment takes as much of a frame in either version" {
  image = sample(each(1, 2))
  expect decode(7, image).loaded_bytes() == 48
}

test "an image that's cut short, or has a bit flipped, is refused" {
  image = sample(each(1, 2))
  for size in 0..image.size { expect decode(7, image[..size]) fails _ }
  for bit in 0..8 * image.size {
    var damaged = copy image
    damaged[bit / 8] ^= u8(1 << (bit % 8))
    expect decode(7, damaged) fails _
  }
}

test "one segment can't pass for another" {
  expect decode(8, sample(each(1, 2))) fails :wrong_segment
}
