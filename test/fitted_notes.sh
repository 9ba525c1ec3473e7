#!/bin/sh
# Compares long notes with the plain version, with parts from the whole of their ranges that change
# as they play: first at the top of the resonance that the rule covers, and then nearly shut.
set -e
folder=$(mktemp -d)
trap 'rm -rf "$folder"' EXIT
stet build bench/long_notes.stet -o "$folder/long_notes"
"$folder/long_notes" 60 0.8 0.92 fitted
"$folder/long_notes" 8 0 0.92 dark fitted
