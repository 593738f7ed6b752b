// Keeps a bicycle's parts in a folder, with a file for each assembly, and weighs the bicycle
// through a buffer that can't hold all of them at once.
import io
import swizzle { Options, Record, RecordId, Store, Workspace }

type FolderStore { folder: Path }

// This file is there from when a write starts until it's known to be safe. It needn't be synced,
// since whatever is left after a power cut is safe.
fn FolderStore.marker(self) -> Path { "{@folder}/unsettled" }

FolderStore is Store {
  fn read(edit self, segment: u32) -> List<u8>? fails io.Error {
    io.read("{@folder}/{segment}.segment") catch e {
      if e.reason is :missing { none } else { fail e }
    }
  }

  fn write(edit self, segment: u32, bytes: [u8]) fails io.Error {
    io.open_to_write(@marker(), durable: false).close()
    io.save("{@folder}/{segment}.segment", bytes)
    io.remove(@marker(), durable: false)
  }

  // `io.save` syncs a file before it renames it, so only its name can be unsafe. With no marker,
  // the sync is just for a folder that was saved without markers, and its failure mustn't stop a
  // session that only reads.
  fn settle_earlier_writes(edit self) fails io.Error {
    is_marked = io.exists(@marker())
    io.sync_parent(@marker()) catch e {
      if is_marked { fail e }
    }

    if is_marked { io.remove(@marker(), durable: false) }
  }
}

type Model = Workspace<FolderStore>

// A part's data is its own weight, and its links lead to the parts that it's made of.
fn add_part(edit model: Model, segment: u32, grams: u32, parts: [RecordId]) -> RecordId {
  record = model.add(segment, u32(parts.size), grams.le_bytes())
  for number, part in parts { model.set_link(record, number, part) }
  record.id
}

fn build_bicycle(edit model: Model) -> RecordId {
  for segment in u32(0)..3 { model.create(segment) }
  spoke = add_part(edit model, 1, 5, [])
  wheel = add_part(edit model, 1, 900, List.filled(32, spoke))
  pedal = add_part(edit model, 2, 150, [])
  cranks = add_part(edit model, 2, 700, [pedal, pedal])
  add_part(edit model, 0, 4_000, [wheel, wheel, cranks])
}

// allow(may-not-terminate): no part contains itself, and a bicycle is three levels deep.
fn weigh(edit model: Model, part: Record) -> Int {
  var grams = Int(model.with_data(part, data => data.load_le32(0)))
  for number in 0..model.link_count(part) {
    if model.follow(part, number) is some(inner) { grams += weigh(edit model, inner) }
  }

  grams
}

fn main() {
  io.with_temp_folder(folder => {
    var model = Workspace.new(FolderStore { folder }, Options { frames: 2, threshold: 3 })
    id = build_bicycle(edit model)
    model.save_all()

    // The top assembly stays in memory, and the other two take turns in the second frame.
    model.pin(id.segment)
    bicycle = model.find(id)
    Console.print("The bicycle weighs {weigh(edit model, bicycle)} g.")

    wheel = model.follow(bicycle, 0) else panic("a bicycle has a wheel")
    for _ in 0..3 {
      grams = weigh(edit model, wheel)
      Console.print("A wheel weighs {grams} g, and {model.rewritten_count()} links hold offsets.")
    }

    model.release(wheel.id.segment)
    Console.print("With the wheels released, {model.rewritten_count()} links hold offsets.")
    Console.print("The bicycle still weighs {weigh(edit model, bicycle)} g.")
  })
}
