// Keeping an identifier in a caller's own saved data.

import bytes { Bytes }
import json { Json }
import swizzle { RecordId }
import ./helpers { id }

data Bookmark { id: RecordId }
Bookmark is Json, Bytes

test "an identifier is an object of two numbers in JSON, and is still shown as a pair" {
  expect json.encode(Bookmark { id: id(2, 7) }) == `{"id":{"segment":2,"index":7}}`
  expect "{id(2, 7)}" == "2:7"
}

test "an identifier reads back equal from JSON and from bytes" {
  bookmark = Bookmark { id: each(id(2, 7), id(0, 0), id(4_294_967_295, 65_535)) }
  expect json.try_decode<Bookmark>(json.encode(bookmark)) == bookmark
  expect bytes.try_decode<Bookmark>(bytes.encode(bookmark)) == bookmark
}

test "an identifier with a number that's missing or out of range is refused" {
  text = each(
    `{"id":{"segment":2,"index":65536}}`,
    `{"id":{"segment":2,"index":-1}}`,
    `{"id":{"segment":4294967296,"index":7}}`,
    `{"id":{"segment":-1,"index":7}}`,
    `{"id":{"segment":2}}`,
    `{"id":{"index":7}}`,
    `{"id":"2:7"}`,
  )

  expect json.try_decode<Bookmark>(text) is none
}

data WideId { segment: Int, index: Int? }
data WideBookmark is Bytes { id: WideId }

test "in bytes too, an identifier is read just if both numbers are there and in range" {
  wide = WideId { segment: each(-1, 2, 1 << 32), index: each(none, -1, 7, 65_536) }
  found = bytes.try_decode<Bookmark>(bytes.encode(WideBookmark { id: wide }))
  expect (found is not none) == (wide == WideId { segment: 2, index: 7 })
}

test "any identifier reads back equal" (segment: u32, index: u16) {
  bookmark = Bookmark { id: id(segment, index) }
  expect json.encode(bookmark.id) == "\{\"segment\":{segment},\"index\":{index}}"
  expect json.try_decode<Bookmark>(json.encode(bookmark)) == bookmark
  expect bytes.try_decode<Bookmark>(bytes.encode(bookmark)) == bookmark
}
