#!/bin/sh
# Checks that the package has only one way of writing to a store. Then it adds other ways to copies
# of the package, and expects each to be refused.
set -eu

copy=$(mktemp -d)
trap 'rm -rf "$copy"' EXIT

# Copies the package, and adds standard input to the end of one of its files.
copy_with() {
  rm -rf "${copy:?}"/*
  cp -R ./*.stet spec proofs "$copy"
  cat >> "$copy/$1"
}

prove_dump() { stet prove proved.stet Workspace.dump; }

# Gives `write` another name where stores are declared and in `put`. Any other code that calls it
# then fails to compile, whichever module it's in, and whether or not anything calls that code.
check_only_put_writes() {
  sed -e 's/ write(edit self/ hidden(edit self/' \
    -e '/^pub fn put</,/^}/s/\.write(/.hidden(/' store.stet > hidden
  mv hidden store.stet
  sed -e 's/ fn write(edit self/ fn hidden(edit self/' proved.stet > hidden
  mv hidden proved.stet
  stet check
}

# Runs a check in the copy, which has to fail and give this reason.
expect_refusal() {
  if (cd "$copy" && $1) > "$copy/output" 2>&1 || ! grep -q "$2" "$copy/output"; then
    cat "$copy/output"
    echo "$1 didn't refuse the edit with: $2"
    exit 1
  fi
}

copy_with swizzle.stet < /dev/null
(cd "$copy" && check_only_put_writes)

copy_with swizzle.stet <<'EDIT'
pub fn Workspace.dump(edit self, segment: u32) fails S.Failure {
  @store.write(segment, @buffer.bytes)
}
EDIT
expect_refusal prove_dump 'private'

copy_with swizzle.stet <<'EDIT'
pub fn Workspace.dump(edit self, segment: u32, bytes: [u8]) {
  _ = @store.write(segment, bytes) catch _ {}
}
EDIT
expect_refusal prove_dump 'prove: NOT READY'

copy_with swizzle.stet <<'EDIT'
pub fn dump<S: Store>(edit space: Workspace<S>, bytes: [u8]) fails S.Failure {
  var doubt = store.Doubt.everything()
  store.put(edit space.store, edit doubt, 0, bytes)
}
EDIT
expect_refusal 'stet check' 'never uses.*put'

copy_with swizzle.stet <<'EDIT'
pub fn dump(edit space: Workspace<MemoryStore>) {
  space.store.segments[0] = space.buffer.image_of(0)
}
EDIT
expect_refusal 'stet check' 'never uses Buffer.image_of'

copy_with dump.stet <<'EDIT'
pub module

import ./swizzle { Store, Workspace }

pub fn dump<S: Store>(edit space: Workspace<S>, bytes: [u8]) fails S.Failure {
  space.store.write(0, bytes)
}
EDIT
expect_refusal check_only_put_writes 'dump.stet.*write'
