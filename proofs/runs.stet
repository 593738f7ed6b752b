// Lemmas for writing a saved body's runs of records.

import ../spec/raw { stride }
import ../spec/saved { Run, SavedRecord, first_run, record_in, totals }

// `after` has the records of `before`, and then this one.
pub spec fn adds_record(before: [u8], after: [u8], link_count: u32, data: [u8]) -> Bool {
  is_removed = link_count == 0xffff_ffff and data.size == 0
  added = SavedRecord { link_count: if is_removed { 0 } else { link_count }, data, is_removed }
  totals(before) is some(was)
    and totals(after) is some(now)
    and u32.of(data.size) is some(data_size)
    and now.records == was.records + 1
    and now.links == was.links + added.link_count
    and now.bytes == was.bytes + (if is_removed { 0 } else { stride(data_size) })
    and record_in(after, was.records) == added
    and every index in 0..was.records { record_in(after, index) == record_in(before, index) }
}

pub proof fn runs_join(a: [u8], b: [u8]) {
  require totals(a) is not none, totals(b) is not none
  decreases a.size
  claim totals(a) is some(first)
    and totals(b) is some(second)
    and totals(a + b) is some(both)
    and both.records == first.records + second.records
    and both.links == first.links + second.links
    and both.bytes == first.bytes + second.bytes

  if first_run(a) is some(run) {
    same_first_run(a, b)
    runs_join(a[run.end..], b)
  }
}

proof fn same_first_run(a: [u8], b: [u8]) {
  require first_run(a) is not none
  claim first_run(a + b) == first_run(a)
  claim first_run(a) is some(run) and (a + b)[run.end..] == a[run.end..] + b
}

proof fn record_in_join(a: [u8], b: [u8], index: Int) {
  require totals(a) is not none, index >= 0
  decreases a.size
  claim totals(a) is some(first)
    and record_in(a + b, index)
      == if index < first.records {
        record_in(a, index)
      } else {
        record_in(b, index - first.records)
      }

  if first_run(a) is some(run) {
    same_first_run(a, b)
    if index >= run.count { record_in_join(a[run.end..], b, index - run.count) }
  }
}

pub proof fn adds_after(done: [u8], before: [u8], after: [u8], link_count: u32, data: [u8]) {
  require totals(done) is not none, adds_record(before, after, link_count, data)
  claim adds_record(done + before, done + after, link_count, data)

  runs_join(done, after)
  if totals(done + before) is some(was) { record_in_join(done, after, was.records) }
}

pub proof fn run_grows(before: [u8], after: [u8], data: [u8]) {
  require first_run(before) is some(run) and run.end == before.size and run.data_size == data.size
  require after.size == before.size + data.size,
    after[2..] == before[2..] + data,
    after.load_le16(0) == before.load_le16(0) + 1
  claim first_run(before) is some(run)
    and first_run(after) == Run { ..run, count: run.count + 1, end: after.size }
    and adds_record(before, after, run.shape().0, data)

  if first_run(before) is some(run) {
    raw.same_numbers(before, 2, after, 2, 8, 4)

    // The next step only stays to shorten the search in a caller's release.
    prove first_run(after) == Run { ..run, count: run.count + 1, end: after.size }
    prove every index in 0..run.count { record_in(after, index) == record_in(before, index) }
  }
}
