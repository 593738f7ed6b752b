// Runs random sessions, and opens a later workspace on what the store held after each write.

import random
import swizzle { MemoryStore, Options, Problem, RecordId, Store, Workspace }
import ./helpers { StoreDown, TestStore, id }

const segment_count = 5
const links_per_record = 2
const max_records = 8

type Segments = Map<u32, List<u8>>

data WatchedStore { inner: TestStore = TestStore {}, states: List<Segments> = [] }

WatchedStore is Store {
  fn read(edit self, segment: u32) -> List<u8>? fails StoreDown { @inner.read(segment) }

  fn write(edit self, segment: u32, bytes: [u8]) fails StoreDown {
    @states.push(@inner.segments)
    @inner.write(segment, bytes)
  }
}

// What a link was set to. It has the target's name if `add` had returned that identifier by then.
data Setting { target: RecordId? = none, name: Text? = none }

// For each link, this has every setting since its segment was last saved.
data PlainRecord { name: Text, settings: List<List<Setting>>, is_saved: Bool = false }

type Trial {
  space: Workspace<WatchedStore>,
  options: Options,
  rng: random.Rng,
  plain: Map<RecordId, PlainRecord> = Map(),
  added: Int = 0,
}

fn Trial.count_in(self, segment: u32) -> Int { @plain.count((key, _) => key.segment == segment) }

// Newer records are likelier, since they're the ones that the store may lack.
fn Trial.pick(edit self) -> RecordId? {
  keys = @plain.keys()
  try @rng.choice(keys.last_items(1 + @rng.below(12)))
}

fn Trial.add(edit self, segment: u32) {
  if @count_in(segment) == max_records { return }
  @added += 1
  name = "{@added}"
  record = @space.add(segment, links_per_record, name)
  expect record.id == id(segment, u16(@count_in(segment)))
  @plain[record.id] = PlainRecord { name, settings: List.filled(links_per_record, [Setting {}]) }
}

fn Trial.set_link(edit self, target: RecordId?) {
  source = @pick() else return
  number = @rng.below(links_per_record)
  record = @space.find(source)
  @space.set_link(record, number, target)
  name: Text? = if target is some(key) and @plain.get(key) is some(known) {
    known.name
  } else {
    none
  }

  @plain[source].settings[number].push(Setting { target, name })
}

fn Trial.follow(edit self) {
  source = @pick() else return
  number = @rng.below(links_per_record)
  record = @space.find(source)
  expect replace(edit @space.store.inner.failed_writes, 0) <= 1  // Each call may have one.
  found = @space.follow(record, number)
  expect found?.id == @plain[source].settings[number].last()?.target
}

// Returns whether everything has been saved.
fn Trial.make_call(edit self) -> Bool {
  segment = u32(@rng.below(segment_count))
  match @rng.below(40) {
    0..=3 => @space.create(segment)
    4..=11 => @add(segment)
    12..=26 => {
      target = @pick()
      @set_link(target)
    }
    27 => @set_link(none)
    28 | 29 => {
      target = id(segment, u16(@count_in(segment)))
      @set_link(target)
    }
    30..=33 => @follow()
    34 => @space.pin(segment)
    35 | 36 => @space.unpin(segment)
    37 | 38 => @space.release(segment)
    else => {
      @space.save_all()
      return true
    }
  }

  false
}

fn Trial.step(edit self) {
  @space.store.inner = TestStore {
    segments: @space.store.inner.segments,
    can_write: @rng.below(8) > 0,
    loses_replies: @rng.below(8) == 0,
    good_writes: @rng.below(3),
  }

  is_all_saved = @make_call() catch e {
    expect match e {
      StoreDown(_) => @space.store.inner.failed_writes == 1
      Problem(problem) => problem is not :damaged(_, _) | :segment_full(_) | :segment_too_large(_)
    }

    false
  }

  expect @space.store.inner.failed_writes <= 1
  states = @space.store.states.take()
  for state in states { @check(state) }
  for key, edit record in @plain {
    if @space.is_loaded(key.segment) and not is_all_saved { continue }
    record.is_saved = true
    for edit settings in record.settings { settings.remove_range(0, settings.size - 1) }
  }

  if is_all_saved or not states.is_empty() { @check(@space.store.inner.segments) }
}

// Opens a workspace that gives every identifier which the store lacks to a stranger.
fn with_strangers(segments: Segments) -> Workspace<MemoryStore> {
  options = Options { frames: segment_count, frame_bytes: 512 }
  var later = Workspace.new(MemoryStore { segments }, options)
  for segment in u32(0)..segment_count {
    later.create(segment) catch Problem.segment_exists(_) {}
    while later.add(segment, 0, "stranger").id.index < max_records {}
  }

  later
}

// Nothing that was saved is lost, and each link is as it once was and reaches its own record.
fn Trial.check(self, segments: Segments) {
  var later = with_strangers(segments)
  for key, record in @plain {
    found = later.find(key)
    if later.data(found) == "stranger" and not record.is_saved { continue }
    expect later.data(found) == record.name
    for number, settings in record.settings {
      target = later.follow(found, number)
      data: List<u8> = if target is some(reached) { later.data(reached) } else { [] }
      expect settings.any(setting => {
        setting.target == target?.id and (setting.name is none or (setting.name else "") == data)
      })
    }
  }
}

// Drops the workspace, and goes on from what the store has.
fn Trial.reopen(edit self) {
  var later = with_strangers(@space.store.inner.segments), kept = Map<RecordId, PlainRecord>()
  for key, record in @plain {
    found = later.find(key)
    if later.data(found) == "stranger" { continue }
    var settings = List<List<Setting>>()
    for number, earlier in record.settings {
      target = later.link(found, number)
      settings.push([
        earlier.first_where(setting => setting.target == target) else panic("checked"),
      ])
    }

    kept[key] = PlainRecord { name: record.name, settings, is_saved: true }
  }

  @plain = kept
  @space = Workspace.new(@space.store, @options)
}

test "a saved link reaches its own record, wherever its workspace stopped" (seed: u64) {
  var rng = random.new(seed)
  options = Options { frames: 1 + rng.below(5), frame_bytes: 512, threshold: 1 + rng.below(2) }
  var trial = Trial { space: Workspace.new(WatchedStore {}, options), options, rng }
  for _ in 0..150 {
    if trial.rng.below(40) == 0 { trial.reopen() } else { trial.step() }
  }
}
