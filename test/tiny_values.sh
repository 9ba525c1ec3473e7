#!/bin/sh
# Checks that no knob or part that's very near 0 takes more than twice as long as an ordinary one.
set -e
folder=$(mktemp -d)
trap 'rm -rf "$folder"' EXIT
stet build bench/tiny_values.stet -o "$folder/tiny_values"
"$folder/tiny_values" 300
