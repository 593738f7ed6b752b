#!/bin/sh
# Adds new ways of writing to the store to copies of the package, and expects each to be refused.
set -eu

copy=$(mktemp -d)
trap 'rm -rf "$copy"' EXIT

# Copies the package, and adds standard input to the end of one of its files.
copy_with() {
  rm -rf "$copy"/*
  cp -R ./*.stet spec proofs "$copy"
  cat >> "$copy/$1"
}

prove_dump() { stet prove proved.stet Workspace.dump; }

# Runs a check in the copy, which has to fail and give this reason.
expect_refusal() {
  if (cd "$copy" && $1) > "$copy/output" 2>&1 || ! grep -q "$2" "$copy/output"; then
    cat "$copy/output"
    echo "$1 didn't refuse the edit with: $2"
    exit 1
  fi
}

copy_with swizzle.stet <<'EDIT'
pub fn Workspace.dump(edit self, segment: u32) fails S.Failure {
  @store.write(segment, @buffer.bytes)
}
EDIT
expect_refusal prove_dump 'private'
