#!/bin/sh
# Releases programs that have added the package. Each such release proves the package's claims
# again, and doesn't get its saved proofs. Run this from the package's folder. It takes from
# twenty minutes to an hour.
set -eu

package=$PWD
work=$(mktemp -d)
trap 'rm -rf "$work"' EXIT

# Prints README.md's first block in this language.
readme_block() {
  awk -v fence="\`\`\`$1" '$0 == fence { on = 1; next } on && /^```/ { exit } on' "$package/README.md"
}

# Releases standard input as the program, with nothing left from an earlier proof, and runs it.
release() {
  echo "Releasing $1"
  cat > src/main.stet
  rm -rf proofs "$work/cache"
  STET_CACHE="$work/cache" stet release > "$work/log" 2>&1 || { cat "$work/log"; exit 1; }
  out/main > "$work/printed"
}

cd "$work"
stet new app tool > /dev/null
cd app
stet add "$package" local/swizzle > /dev/null
rm src/rules.stet src/main.tests test/*

readme_block stet > src/main.stet
stet run src/main.stet > "$work/printed"
readme_block text | diff - "$work/printed"

for call in 'remove(spoke)' 'resize(wheel, 2, 5)'; do
  readme_block stet | awk -v call="$call" '/save_all/ { print "  model." call } 1' \
    | release "README.md's example with $call"
  readme_block text | diff - "$work/printed"
done

# One use of each call in README.md's table.
cat > "$work/calls" <<'CALLS'
model.create(2)
_ = model.add(1, 0, "rim")
model.resize(wheel, 2, 5)
_ = model.find(wheel.id)
_ = model.records(1)
_ = model.follow(wheel, 0)
_ = model.link(wheel, 0)
_ = model.link_count(wheel)
model.set_link(wheel, 0, wheel.id)
_ = model.with_data(wheel, data => data.size)
_ = model.data(wheel)
model.edit_data(wheel).fill(0)
model.pin(1); model.unpin(1)
model.release(1)
model.remove(wheel)
model.revert(1)
model.save_all()
_ = (model.is_loaded(1), model.is_pinned(1), model.is_rewritten(wheel.id, 0), model.rewritten_count())
CALLS

for name in $(sed -n '/^| Call |/,/^$/p' "$package/README.md" | cut -d '|' -f 2 | grep -o '`[a-z_]\+'); do
  grep -q "model.${name#?}(" "$work/calls" || { echo "No program calls ${name#?}."; exit 1; }
done

# Prints a program that makes the calls on standard input, with this store.
program() {
  cat <<PROGRAM
import local/swizzle { MemoryStore, Options, Store, Workspace }

data Full {}
type SmallStore { inner: MemoryStore = MemoryStore {} }

SmallStore is Store {
  fn read(edit self, segment: u32) -> List<u8>? fails Full { @inner.read(segment) }

  fn write(edit self, segment: u32, bytes: [u8]) fails Full {
    if bytes.size > 1_000 { fail Full {} }
    @inner.write(segment, bytes)
  }
}

fn main() {
  var model = Workspace.new($1 {}, Options { frames: 2 })
  model.create(1)
  wheel = model.add(1, 1, "wheel")
$(sed 's/^/  /')
  Console.print("{wheel.id}")
}
PROGRAM
}

for store in MemoryStore SmallStore; do
  program $store < "$work/calls" | release "every call, with a $store"
done

# Which claims a release proves, and how its search goes, depend on the calls that it makes.
while read -r call; do
  echo "$call" | program SmallStore | release "$call"
done < "$work/calls"
