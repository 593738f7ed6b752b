// Fills a frame from a saved segment, and makes one from a frame.

part of buffer

fn Buffer.fill(edit self, frame: Size, segment: u32, checked: image.Checked) {
  proved require @frame_of(segment) == frame,
    @frames[frame].is_ready_for(@bytes, checked.loaded_bytes())
  claim never panics
  claim @has_added_to(frame, old self)
  claim if checked is :v2(passed) { @memory().is_saved_as(frame, passed.body) }

  @frames[frame].fill(edit @bytes, segment, checked)
  @frames[frame].saved_count = @frames[frame].starts.size()
  @plan = proof_only(@plan.with_layout(frame, @frames[frame].layout))
  proof writes.frame_grown(
    (old self).memory(),
    Memory(@bytes, @plan),
    frame,
    @tracker,
    @hints.shortcuts,
  )
  proof if checked is :v2(passed) {
    images.frame_unpacked(Memory(@bytes, @plan), frame, passed.body)
  }
}

// A frame's segment, as it should be saved. The links are restored in a copy, so those in the
// buffer stay fast.
pub fn Buffer.image_of(self, frame: Size) -> List<u8> {
  proved require frame < @frames.size, @frames[frame].segment is not none
  claim never panics

  // It has each link's target and no offset, whichever links are rewritten, and it will load.
  claim @memory().is_saved_as(frame, image.body_of(result))
  claim @frames[frame].segment is some(own) and image.is_image(result, own)

  (start, end) = (@bounds_of(frame).0, @frames[frame].links_end)
  proof images.frame_has_links(@memory(), frame)
  @encode(frame, image_v2.Links { words: @bytes[start..end], buffer: @bytes })
}

// The same for a frame that's waiting, but with its links as they were before it began to. Those of
// the records that have been added since are empty.
pub fn Buffer.draft_of(self, frame: Size) -> List<u8> {
  proved require frame < @frames.size, @frames[frame].is_waiting()
  claim never panics
  claim @is_drafted_as(frame, image.body_of(result))
  claim @frames[frame].segment is some(own) and image.is_image(result, own)

  wait = @frames[frame].wait else panic("the frame is waiting")
  link_count = (@frames[frame].links_end - @bounds_of(frame).0) / record.link_bytes
  words = permanent_words(wait.earlier_targets, link_count)
  @encode(frame, image_v2.Links { words, buffer: [] })
}

// An image of a frame's records, with these links.
inline fn Buffer.encode(self, frame: Size, links: image_v2.Links) -> List<u8> {
  spec layout = @plan.layouts[frame]
  spec targets = image_v2.targets_in(links.words, links.buffer)

  proved require frame < @frames.size, @frames[frame].segment is not none
  proved require image_v2.are_links(links.words, links.buffer),
    layout.start + links.words.size == layout.links_end
  claim never panics
  claim images.is_body(layout, @bytes, targets, image.body_of(result))
  claim @frames[frame].segment is some(own) and image.is_image(result, own)

  segment = @segment_in(frame)
  var out = image.begin(segment)
  out.reserve(@used_bytes(frame))
  image_v2.put_links(edit out, segment, links)
  spec with_links = out
  @put_records(edit out, frame)
  proof images.body_written(layout, @bytes, targets, with_links[8..], out[8..])
  image.finish(edit out)
  out
}

// Makes `count` links. The first ones have these targets, and the rest are empty.
fn permanent_words(targets: [RecordId?], count: Size) -> List<u8> {
  proved require targets.size <= count <= 1 << 29
  claim never panics
  claim result.size == 8 * count and image_v2.are_links(result, [])
  claim every n, target in image_v2.targets_in(result, []) {
    target == if n < targets.size { targets[n] } else { none }
  }

  claim every n, target in targets { word_at(result, 8 * n) == link.permanent_word(target) }

  var words = List.filled(record.link_bytes * count, u8(0))
  for done, target in targets {
    invariant every n in 0..count {
      word_at(words, 8 * n) == link.permanent_word(if n < done { targets[n] } else { none })
    }

    image_v2.store_word(edit words, done, link.permanent(target))
  }

  words
}

inline fn Buffer.put_records(self, edit out: List<u8>, frame: Size) {
  spec layout = @plan.layouts[frame]
  spec start = old out.size

  proved require frame < @frames.size, out.size <= 1 << 34
  claim never panics
  claim (old out).is_prefix_of(out) and out.size <= 1 << 40
  claim layout.has_saved_records(@bytes, out[start..])

  var runs = image_v2.RunWriter.new(out)
  proof layouts.has_no_gap(layout, layout.records.size)
  for index in 0..@frames[frame].starts.size() {
    invariant out.size <= start + layout.end - layout.start_after(index) + 10 * index
    invariant saved.totals(out[start..]) is some(all)
      and all.records == index
      and layout.start + 8 * all.links == layout.links_after(index)
      and layout.end - all.bytes == layout.start_after(index)
    invariant every done in 0..index {
      layout.records[done].saved(@bytes) == saved.record_in(out[start..], done)
    }

    proof layouts.has_no_gap(layout, index)
    if @offset_of(frame, u16(index)) is some(at) {
      runs.put(edit out, @link_count(at), @data(at))
    } else {
      runs.put(edit out, image_v2.removed_links, [])
    }
  }
}
