#!/bin/sh
# Compares notes with the plain version where the filters move most slowly: nearly shut, at 384 kHz,
# and for long enough to settle.
set -e
folder=$(mktemp -d)
trap 'rm -rf "$folder"' EXIT
stet build bench/long_notes.stet -o "$folder/long_notes"
"$folder/long_notes" 12 0 0.92 dark
