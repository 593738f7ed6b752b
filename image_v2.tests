fn body_of(targets: [RecordId?], records: [(u32, Str)]) -> List<u8> {
  var body = List<u8>(), words = List<u8>()
  words.put_le64s(targets, target => link.permanent(target))
  put_links(edit body, 7, Links { words, buffer: [] })
  var runs = RunWriter.new(body)
  for (link_count, data) in records { runs.put(edit body, link_count, data) }
  body
}

// The masks start at 4 and 12, and the run at 28.
fn sample() -> List<u8> {
  (near, far) = (RecordId { segment: 7, index: 1 }, RecordId { segment: 9, index: 2 })
  body_of([near, none, none, far], [(2, "ab"), (2, "cd")])
}

test "a body gives back its links" (pattern: List<(Bool, RecordId?)>, repeats: u8) {
  targets = pattern
    .map(((is_near, target)) => target.map(id => if is_near {
      RecordId { ..id, segment: 7 }
    } else {
      id
    }))
    .repeat(repeats % 40)

  body = body_of(targets, [(u32(targets.size), "")])
  var words = List.filled(8 * targets.size, u8(0xff))
  check(body).unpack_links(7, edit words)
  expect words.load_le64s(word => word) == targets.map(target => link.permanent(target))
}

test "records of one shape share a run" {
  body = body_of([none], [(0, "ab"), (0, "cd"), (1, "ef"), (0, "g")])
  var runs = List<Text>(), rest = check(body).runs
  while first_run(rest) is some(run) {
    runs.push("{run.count} {run.link_count} {run.data.utf8_lossy()}")
    rest = after_run(rest, run)
  }

  expect runs == ["2 0 abcd", "1 1 ef", "1 0 g"]
}

test "a segment may have no records" { expect check(body_of([], [])).loaded_bytes == 0 }

test "a body that's cut short is refused" {
  body = sample()
  expect check(body).loaded_bytes == 80
  for size in 0..body.size { expect check(body[..size]) fails _ }
}

test "a link that's in both masks, or past the last, is refused" {
  var body = sample()
  body.store_le64(4, each(u64(1 << 3), 1 << 4, 1 << 63))
  expect check(body) fails :bad_link
}

test "a wrong count or size is refused" {
  var body = sample()
  body.store_le32(each(0, 28, 30, 34), each(u32(9), 0xffff_ffff))
  expect check(body) fails _
}

test "more than 65,536 records are refused" {
  var body = body_of([], List.filled(65_536, (u32(0), "")))
  expect check(body).loaded_bytes == 16 * 65_536
  body.extend([0; run_head_bytes])
  expect check(body) fails :bad_record
}

test "removed records take no room, but count towards the 65,536" {
  var body = body_of([], List.filled(65_536, (removed_links, "")))
  expect body.size == count_bytes + run_head_bytes and check(body).loaded_bytes == 0
  body.extend([0; run_head_bytes])
  expect check(body) fails :bad_record
}

test "a removed record that has data is refused" {
  expect check(body_of([], [(removed_links, "x")])) fails :bad_record
}
