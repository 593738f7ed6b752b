type Words = Int where 2 <= it <= 4

test "it gives back what a plain list would" (sizes: List<Words>) {
  var starts = Starts.new(), plain = List<Int>(), at = link.max_buffer_bytes
  for size in sizes {
    at -= 8 * size
    starts.push(at)
    plain.push(at)
  }

  expect starts.size() == plain.size
  for index in 0..=plain.size { expect starts.get(u16(index)) == plain.get(index) }
}

test "records of one size need no list" {
  var starts = Starts.new()
  for index in reverse 0..65_536 { starts.push(24 * index) }
  expect starts.rest.is_empty() and starts.get(65_535) == 0
}
