#!/bin/sh
# Releases programs that have added the package. Each such release proves the package's claims
# again, and doesn't get its saved proofs. Run this from the package's folder.
set -eu

package=$PWD
work=$(mktemp -d)
trap 'rm -rf "$work"' EXIT

# Prints README.md's first block in this language.
readme_block() {
  awk -v fence="\`\`\`$1" '$0 == fence { on = 1; next } on && /^```/ { exit } on' "$package/README.md"
}

# Releases standard input as the program, with nothing left from an earlier proof, and runs it.
release() {
  echo "Releasing $1"
  cat > src/main.stet
  rm -rf proofs "$work/cache"
  STET_CACHE="$work/cache" stet release > "$work/log" 2>&1 || { cat "$work/log"; exit 1; }
  out/main > "$work/printed"
}

cd "$work"
stet new app tool > /dev/null
cd app
stet add "$package" local/swizzle > /dev/null
rm src/rules.stet src/main.tests test/*

for call in 'remove(spoke)' 'resize(wheel, 2, 5)'; do
  readme_block stet | awk -v call="$call" '/save_all/ { print "  model." call } 1' \
    | release "README.md's example with $call"
  readme_block text | diff - "$work/printed"
done
