// Runs random sessions, and opens a later workspace on what the store held after each write.

import random
import swizzle { MemoryStore, Options, Problem, RecordId, Store, Workspace }
import ./helpers { StoreDown, TestStore, id }

const segment_count = 5
const links_per_record = 2
const max_records = 8

type Segments = Map<u32, List<u8>>

data WatchedStore { inner: TestStore = TestStore {}, states: List<Segments> = [] }

WatchedStore is Store {
  fn read(edit self, segment: u32) -> List<u8>? fails StoreDown { @inner.read(segment) }

  fn write(edit self, segment: u32, bytes: [u8]) fails StoreDown {
    @states.push(@inner.segments)
    @inner.write(segment, bytes)
  }

  fn settle_earlier_writes(edit self) fails StoreDown { @inner.settle_earlier_writes() }
}

// What a link was set to. It has the target's name if `add` had returned that identifier by then.
data Setting { target: RecordId? = none, name: Text? = none }

// For each link, this has every setting since its segment was last saved.
type Settings = List<List<Setting>>

// A record's data is its name, and a zero for each time that it's been resized. So a saved record
// shows which of its shapes it has, and a link that was cut off can't pass for a later one.
data PlainRecord {
  name: Text,
  settings: Settings,
  zeros: Size = 0,

  // The settings of the other shapes that the store may have, by their number of zeros.
  earlier: Map<Int, Settings> = Map(),
  is_saved: Bool = false,
  is_removed: Bool = false,
}

// A session draws each of its calls in proportion to its weight.
table Call        | weight: Size {
  create          | 4
  add             | 8
  link_to_record  | 15
  clear_link      | 1
  link_to_next_id | 2
  follow          | 4
  pin             | 1
  unpin           | 2
  release         | 2
  save_all        | 1
  reshape         | 8
  revert          | 6
}

// Which calls a session makes.
type Mix = plain | reshaping | reverting

fn Mix.has(self, call: Call) -> Bool {
  match self {
    :plain => call is not :reshape | :revert
    :reshaping => call is not :revert
    :reverting => true
  }
}

fn Mix.draw(self, edit rng: random.Rng) -> Call {
  calls = Call.all.filter(call => @has(call)).flat_map(call => List.filled(call.weight, call))
  calls[rng.below(calls.size)]
}

type Trial {
  space: Workspace<WatchedStore>,
  options: Options,
  rng: random.Rng,
  plain: Map<RecordId, PlainRecord> = Map(),
  mix: Mix,
  added: Int = 0,
}

fn Trial.count_in(self, segment: u32) -> Int { @plain.count((key, _) => key.segment == segment) }

// Newer records are likelier, since they're the ones that the store may lack.
fn Trial.pick(edit self) -> RecordId? {
  keys = @plain.keys()
  try @rng.choice(keys.last_items(1 + @rng.below(12)))
}

fn Trial.pick_living(edit self) -> RecordId? {
  key = try @pick()
  if @plain[key].is_removed { none } else { key }
}

fn Trial.pick_link(edit self) -> (RecordId, Int)? {
  key = try @pick_living()
  count = @plain[key].settings.size
  if count == 0 { none } else { (key, @rng.below(count)) }
}

fn Trial.add(edit self, segment: u32) {
  if @count_in(segment) == max_records { return }
  @added += 1
  name = "{@added}"
  record = @space.add(segment, links_per_record, name)
  expect record.id == id(segment, u16(@count_in(segment)))
  @plain[record.id] = PlainRecord { name, settings: List.filled(links_per_record, [Setting {}]) }
}

fn Trial.reshape(edit self) {
  key = @pick_living() else return
  record = @space.find(key)
  (is_removal, link_count) = (@rng.below(3) == 0, @rng.below(4))
  edit plain = @plain[key]
  if is_removal {
    @space.remove(record)
  } else {
    @space.resize(record, u32(link_count), u32(plain.name.size + plain.zeros + 1))
  }

  plain.earlier[plain.zeros] = plain.settings
  plain.settings.truncate(link_count)
  plain.settings.grow_to(link_count, [Setting {}])
  plain.zeros += 1
  plain.is_removed = is_removal
}

fn Trial.set_link(edit self, target: RecordId?) {
  (source, number) = @pick_link() else return
  record = @space.find(source)
  @space.set_link(record, number, target)
  name: Text? = if target is some(key) and @plain.get(key) is some(known) {
    known.name
  } else {
    none
  }

  @plain[source].settings[number].push(Setting { target, name })
}

fn Trial.follow(edit self) {
  (source, number) = @pick_link() else return
  record = @space.find(source)
  expect replace(edit @space.store.inner.failed_writes, 0) <= 1  // Each call may have one.
  found = @space.follow(record, number)
  expect found?.id == @plain[source].settings[number].last()?.target
}

// Returns whether everything has been saved.
fn Trial.make_call(edit self) -> Bool {
  segment = u32(@rng.below(segment_count))
  match @mix.draw(edit @rng) {
    :create => @space.create(segment)
    :add => @add(segment)
    :link_to_record => {
      target = @pick()
      @set_link(target)
    }
    :clear_link => @set_link(none)
    :link_to_next_id => {
      target = id(segment, u16(@count_in(segment)))
      @set_link(target)
    }
    :follow => @follow()
    :pin => @space.pin(segment)
    :unpin => @space.unpin(segment)
    :release => @space.release(segment)
    :reshape => @reshape()
    :revert => @revert(segment)
    :save_all => {
      @space.save_all()
      return true
    }
  }

  false
}

fn Trial.step(edit self) {
  @space.store.inner = TestStore {
    segments: @space.store.inner.segments,
    can_write: @rng.below(8) > 0,
    loses_replies: @rng.below(8) == 0,
    good_writes: @rng.below(3),
  }

  is_all_saved = @make_call() catch e {
    expect match e {
      StoreDown(_) => @space.store.inner.failed_writes == 1
      Problem(:removed(key)) => @plain[key].is_removed
      Problem(problem) => problem is not :damaged(_, _) | :segment_full(_) | :segment_too_large(_)
    }

    false
  }

  expect @space.store.inner.failed_writes <= 1
  states = @space.store.states.take()
  for state in states { @check(state) }
  for key, edit record in @plain {
    if @space.is_loaded(key.segment) and not is_all_saved { continue }
    record.is_saved = true
    record.earlier.clear()
    for edit settings in record.settings { settings.remove_range(0, settings.size - 1) }
  }

  if is_all_saved or not states.is_empty() { @check(@space.store.inner.segments) }
}

// Opens a workspace that gives every identifier which the store lacks to a stranger.
fn with_strangers(segments: Segments) -> Workspace<MemoryStore> {
  options = Options { frames: segment_count, frame_bytes: 1_024 }
  var later = Workspace.new(MemoryStore { segments }, options)
  for segment in u32(0)..segment_count {
    later.create(segment) catch Problem.segment_exists(_) {}
    while later.add(segment, 0, "stranger").id.index < max_records {}
  }

  later
}

// A record's name and how many zeros follow it, or none if it's been removed.
fn saved_name(edit later: Workspace<MemoryStore>, key: RecordId) -> (Text, Size)? {
  record = later.find(key) catch Problem.removed(_) { return none }
  data = later.data(record)
  end = data.find_or_end(0)
  (data[..end].utf8_lossy(), data.size - end)
}

fn PlainRecord.settings_with(self, zeros: Int) -> Settings {
  if zeros == @zeros { @settings } else { @earlier[zeros] }
}

// Nothing that was saved is lost, and each link is as it once was and reaches its own record.
fn Trial.check(self, segments: Segments) {
  var later = with_strangers(segments)
  for key, record in @plain {
    (name, zeros) = saved_name(edit later, key) else {
      expect record.is_removed
      continue
    }

    if name == "stranger" and not record.is_saved { continue }
    found = later.find(key)
    links = record.settings_with(zeros)
    expect name == record.name and later.link_count(found) == links.size
    for number, settings in links {
      target = later.follow(found, number) catch Problem.removed(gone) {
        expect settings.any(setting => setting.target == gone)
        continue
      }

      reached = if target is some(other) { saved_name(edit later, other.id)?.0 } else { none }
      expect settings.any(setting => {
        setting.target == target?.id and (setting.name is none or setting.name == reached)
      })
    }
  }
}

// A record as the store has it, or none if the store lacks it.
fn PlainRecord.as_stored(self, edit later: Workspace<MemoryStore>, key: RecordId) -> PlainRecord? {
  (name, zeros) = saved_name(edit later, key)
    else return PlainRecord { ..self, earlier: Map(), is_saved: true }
  if name == "stranger" { return none }
  found = later.find(key)
  var settings = Settings()
  for number, earlier in @settings_with(zeros) {
    target = later.link(found, number)
    settings.push([earlier.first_where(setting => setting.target == target) else panic("checked")])
  }

  PlainRecord { name, settings, zeros, is_saved: true }
}

// Drops the workspace, and goes on from what the store has.
fn Trial.reopen(edit self) {
  var later = with_strangers(@space.store.inner.segments), kept = Map<RecordId, PlainRecord>()
  for key, record in @plain { kept[key] = record.as_stored(edit later, key) else continue }
  @plain = kept
  @space = Workspace.new(@space.store, @options)
}

// Forgets each shape and setting that was thrown away, so that `check` fails if one comes back.
fn Trial.revert(edit self, segment: u32) {
  @space.revert(segment)
  expect @space.store.states.is_empty()
  var later = with_strangers(@space.store.inner.segments)
  for key, edit record in @plain {
    if key.segment != segment { continue }
    record = record.as_stored(edit later, key) else PlainRecord {
      name: record.name,
      settings: [],
      zeros: record.zeros + 1,
      is_removed: true,
    }
  }
}

test "a saved link reaches its own record, wherever its workspace stopped" (seed: u64) {
  var rng = random.new(seed)
  options = Options { frames: 1 + rng.below(5), frame_bytes: 1_024, threshold: 1 + rng.below(2) }
  var trial = Trial {
    space: Workspace.new(WatchedStore {}, options),
    options,
    rng,
    mix: each(Mix.all),
  }

  for _ in 0..150 {
    if trial.rng.below(40) == 0 { trial.reopen() } else { trial.step() }
  }
}
