// Writes a body.

part of image_v2

// Some links' words, and the buffer that has the records which rewritten ones lead to.
pub data Links { words: [u8], buffer: [u8] }

// Begins a body, with a link for each word.
pub fn put_links(edit image: List<u8>, segment: u32, links: Links) {
  spec start = old image.size
  spec targets = targets_in(links.words, links.buffer)

  proved require image.size <= 1 << 32, links.words.size <= 1 << 32
  proved require are_links(links.words, links.buffer)
  claim never panics
  claim (old image).is_prefix_of(image) and image.size <= 1 << 34
  claim blocks.has_only_links(image[start..], targets.size, (targets.size + 63) / 64)
  claim every n, target in targets { saved.target(image[start..], segment, n) == target }

  Links { words, buffer } = links
  link_count = u32(words.size / record.link_bytes)
  image.put_le32(link_count)
  var near_links = [u8(0); block_links * near_bytes], far_links = [u8(0); block_links * far_bytes]
  for block in 0..block_count(link_count) {
    invariant (old image).is_prefix_of(image) and image.size <= start + 4 + 528 * block

    first = block * block_links
    end = min(first + block_links, Int(link_count))
    part = words[record.link_bytes * first..record.link_bytes * end]
    spec before = image
    proof part_has_links(words, buffer, first, end)
    (near, far) = sort_links(segment, part, buffer, edit near_links, edit far_links)
    put_block(edit image, near, far, near_links, far_links)
    proof blocks.block_written(
      image,
      before.size,
      segment,
      targets[first..end],
      near_links,
      far_links,
    )
    proof blocks.block_added(before, image, start, segment, link_count, block, targets[first..end])
  }
}

pub spec fn targets_in(words: [u8], buffer: [u8]) -> [RecordId?] {
  opaque

  claim result.size == words.size / 8
  claim every n, target in result { target == record.target_in(buffer, word_at(words, 8 * n)) }

  range_list(0, words.size / 8).map(n => record.target_in(buffer, word_at(words, 8 * n)))
}

// Each word is empty or leads somewhere.
pub spec fn are_links(words: [u8], buffer: [u8]) -> Bool {
  words.size % 8 == 0 and every n, target in targets_in(words, buffer) {
    (word_at(words, 8 * n) == 0) == (target is none)
  }
}

proof fn part_has_links(words: [u8], buffer: [u8], first: Int, end: Int) {
  require are_links(words, buffer), 0 <= first <= end <= words.size / 8
  claim targets_in(words[8 * first..8 * end], buffer) == targets_in(words, buffer)[first..end]
  claim are_links(words[8 * first..8 * end], buffer)
}

// Writes the entries of a block's near and far links, and returns the two masks.
inline fn sort_links(
  segment: u32,
  words: [u8],
  buffer: [u8],
  edit near_links: [u8; block_links * near_bytes],
  edit far_links: [u8; block_links * far_bytes],
) -> (u64, u64) {
  spec targets = targets_in(words, buffer)

  proved require are_links(words, buffer), words.size <= 8 * 64
  claim never panics
  claim blocks.has_near(result.0, near_links, segment, targets, 64)
  claim blocks.has_far(result.1, far_links, segment, targets, 64)

  set = nonzero_words(words)
  var left = set, near: u64 = 0, far: u64 = 0, near_size: Size = 0, far_size: Size = 0
  prove every bit in 0..64 {
    has_bit(set, bit) == (bit < targets.size and targets[bit] is not none)
  }

  while left != 0 {
    invariant near_size == 2 * rank(near, 64) and far_size == 6 * rank(far, 64)

    // The next invariant only stays to shorten the search in a caller's release.
    invariant blocks.has_near(near, near_links, segment, targets, left.trailing_zeros())

    proof ranks.next_bit(set, left)
    bit = left.trailing_zeros()
    left = masks.clear_first_set_bit(left)
    spec next = left.trailing_zeros()
    prove targets[bit] == record.target_in(buffer, words.load_le64(8 * bit))
    target = record.target_of(buffer, words.load_le64(record.link_bytes * bit))
      else panic("the link is set")
    prove blocks.is_next(targets, bit, next, target)
    proof blocks.has_room(near, far, near_links, far_links, segment, targets, bit)
    spec (near_before, near_links_before, far_before, far_links_before) =
      (near, near_links, far, far_links)
    if target.segment == segment {
      near |= u64(1) << bit
      near_links.store_le16(near_size, target.index)
      near_size += near_bytes
      proof blocks.near_added(
        near_before, near_links_before, near_links, segment, targets, bit, next, target,
      )
      proof blocks.far_skipped(far, far_links, segment, targets, bit, next, target)
    } else {
      far |= u64(1) << bit
      far_links.store_le16(far_size, target.index)
      far_links.store_le32(far_size + 2, target.segment)
      far_size += far_bytes
      proof blocks.far_added(
        far_before, far_links_before, far_links, segment, targets, bit, next, target,
      )
      proof blocks.near_skipped(near, near_links, segment, targets, bit, next, target)
    }
  }

  (near, far)
}

inline fn put_block(
  edit image: List<u8>,
  near: u64,
  far: u64,
  near_links: [u8; block_links * near_bytes],
  far_links: [u8; block_links * far_bytes],
) {
  spec at = old image.size

  proved require image.size <= 1 << 34
  claim never panics
  claim (old image).is_prefix_of(image)
    and image.size == at + 16 + 2 * rank(near, 64) + 6 * rank(far, 64)
  claim saved.near_mask(image, at) == near and saved.far_mask(image, at) == far
  claim raw.same_bytes(near_links, 0, image, at + 16, 2 * rank(near, 64))
  claim raw.same_bytes(far_links, 0, image, at + 16 + 2 * rank(near, 64), 6 * rank(far, 64))

  proof {
    ranks.counts_all(near)
    ranks.counts_all(far)
  }

  image.put_le64(near)
  image.put_le64(far)
  image.extend(near_links[..near_bytes * near.count_ones()])
  image.extend(far_links[..far_bytes * far.count_ones()])
}

// Has a bit for each of up to 64 words.
simd fn nonzero_words(block: [u8]) -> u64 {
  proved require block.size <= 8 * 64
  claim never panics
  claim every k in 0..64 { has_bit(result, k) == (word_at(block, 8 * k) != 0) }

  if block.size == 8 * block_links { return masks.bitmask_x64(k => block.load_le64(8 * k) != 0) }
  var mask: u64 = 0
  for k in 0..block.size / 8 {
    invariant every bit in 0..64 {
      has_bit(mask, bit) == (bit < k and word_at(block, 8 * bit) != 0)
    }

    mask |= u64(block.load_le64(8 * k) != 0) << k
  }

  mask
}

// Adds the records to a body that has its links.
pub type RunWriter {
  // Where the first run starts.
  pub readonly start: Size,

  // Where the last run starts, and its shape.
  at: Size = 0,
  shape: (u32, u32)? = none,
}

pub fn RunWriter.new(image: [u8]) -> RunWriter {
  claim result.start == image.size and result.is_writing(image)

  RunWriter { start: image.size }
}

// From `start` on, the image has whole runs, and the writer knows the last one.
pub spec fn RunWriter.is_writing(self, image: [u8]) -> Bool {
  opaque

  claim if result { 0 <= @start <= image.size }

  shape = @shape else return @start == image.size
  0 <= @start <= @at <= image.size
    and saved.totals(image[@start..@at]) is not none
    and saved.first_run(image[@at..]) is some(run)
    and run.end == image.size - @at
    and run.shape() == shape
}

// Adds a record, or with `removed_links` and no data, a removed one.
pub inline fn RunWriter.put(edit self, edit image: List<u8>, link_count: u32, data: [u8]) {
  proved require @is_writing(image), image.size <= 1 << 40, data.size < 1 << 32
  proved require saved.totals(image[@start..]) is some(all) and all.records < 65_536
  claim never panics
  claim @is_writing(image) and image[..@start] == (old image)[..@start]
  claim image.size <= old image.size + 10 + data.size
  claim run_lemmas.adds_record((old image)[@start..], image[@start..], link_count, data)

  shape = (link_count, u32(data.size))
  if @shape == shape {
    spec (done, last) = (image[@start..@at], image[@at..])
    proof run_lemmas.runs_join(done, last)
    image.store_le16(@at, image.load_le16(@at) + 1)
    image.extend(data)
    proof run_lemmas.run_grows(last, image[@at..], data)
    proof run_lemmas.adds_after(done, last, image[@at..], link_count, data)
  } else {
    spec done = image[@start..]
    (@at, @shape) = (image.size, shape)
    image.put_le16(0)
    image.put_le32(link_count)
    image.put_le32(u32(data.size))
    image.extend(data)
    proof run_lemmas.adds_after(done, [], image[@at..], link_count, data)
  }
}
