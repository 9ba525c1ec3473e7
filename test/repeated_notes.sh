#!/bin/sh
# Compares one voice with the plain version while thousands of notes take it from each other, first
# with drawn parts and then with fitted ones.
set -e
folder=$(mktemp -d)
trap 'rm -rf "$folder"' EXIT
stet build bench/long_notes.stet -o "$folder/long_notes"
"$folder/long_notes" 50 0.8 0.92 repeated
"$folder/long_notes" 30 0.8 0.92 repeated fitted
