#!/bin/sh
# Runs README.md's first command and its first program, taken from there, in a copy of the package.
# The program sits inside that copy and imports it by its own name, since `stet add` takes minutes.
# With the argument `added`, which slow/readme.sh gives, it runs unchanged in a project of its own.
set -e
folder=$(mktemp -d)
trap 'rm -rf "$folder"' EXIT

first_block() {
  awk -v fence="\`\`\`$1" '$0 == fence { on = 1; next } on && $0 == "```" { exit } on' README.md
}

command=$(first_block sh)
program=$(first_block stet)
promised=$(sed -n 's/^It prints `\([^`]*\)`.*/\1/p' README.md)
test -n "$promised"

mkdir "$folder/overdrive"
cp -R overdrive.stet package.stet demo engine proofs "$folder/overdrive"
cd "$folder/overdrive"
sh -ec "$command"
test "$(head -c 4 overdrive.wav)" = RIFF
test "$(wc -c < overdrive.wav)" -gt 4000000  # That's 21 seconds.

if [ "$1" = added ]; then
  mkdir -p ../project/piece
  cp package.stet ../project
  cd ../project
  printf '%s\n' "$program" > piece/main.stet
  stet add ../overdrive synth/overdrive
else
  mkdir piece
  printf '%s\n' "$program" | sed 's|^import synth/|import |' > piece/main.stet
fi

test "$(stet run piece/main.stet)" = "$promised"
