// Fills a frame from a saved segment, and makes one from a frame.

part of buffer

fn Buffer.fill_from_v2(edit self, frame: Size, segment: u32, body: image_v2.Checked) {
  var links = @frames[frame].links_end, end = @frames[frame].records_start
  links_size = record.link_bytes * Int(body.link_count)
  body.unpack_links(segment, edit @bytes[links..links + links_size])

  // Filling memory doesn't have to fetch it, and leaves it in the cache for the smaller writes.
  @bytes[end - (body.loaded_bytes - links_size)..end].fill(0)
  body.each_run(run => {
    stride = record.size(0, run.data_size)
    first = RecordId { segment, index: u16(@frames[frame].starts.size()) }
    start = end - run.count * stride
    write_run(edit @bytes[start..end], first, links, run)
    @frames[frame].starts.push_run(end - stride, stride, run.count)
    links += run.count * record.link_bytes * Int(run.link_count)
    end = start
  })

  @frames[frame].links_end = links
  @frames[frame].records_start = end
}

// A single record isn't worth a call, and a loop over many needs all the registers.
inline fn write_run(edit place: [u8], first: RecordId, links: Size, run: image_v2.Run) {
  if run.count > 1 { return write_long_run(edit place, first, links, run) }
  record.write_run(edit place, first, run.link_count, links, run.data_size, run.data)
}

simd fn write_long_run(edit place: [u8], first: RecordId, links: Size, run: image_v2.Run) {
  record.write_run(edit place, first, run.link_count, links, run.data_size, run.data)
}

fn Buffer.fill_from_v1(edit self, frame: Size, body: image_v1.Checked) {
  for start in body.starts {
    saved = body.records[start..]
    link_count = saved.load_le32(8)
    links = saved[record.header_bytes..][..record.link_bytes * Int(link_count)]
    data = saved[record.header_bytes + links.size..][..saved.load_le32(12)]
    place = @frames[frame].links_end
    _ = @append(frame, link_count, data) else panic("the segment fits")
    @bytes[place..place + links.size].copy_from(links)
  }
}

// A frame's segment, as it should be saved. The links are restored in a copy, so those in the
// buffer stay fast.
pub fn Buffer.image_of(self, frame: Size) -> List<u8> {
  segment = @segment_in(frame)
  start = @start_of(frame)
  var out = image.begin(segment)
  out.reserve(@used_bytes(frame))
  image_v2.put_links(edit out, segment, @bytes[start..@frames[frame].links_end], @bytes)
  var runs = image_v2.RunWriter.new(out)
  for index in 0..@frames[frame].starts.size() {
    at = @offset_of(frame, u16(index)) else panic("the frame has that many records")
    runs.put(edit out, @link_count(at), @data(at))
  }

  image.finish(edit out)
  out
}
