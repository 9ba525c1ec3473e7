#!/bin/sh
# Compares notes of 60,000 samples with the plain version, mostly with 20% parts, and at the top of
# the range of resonance that the rule covers.
set -e
folder=$(mktemp -d)
trap 'rm -rf "$folder"' EXIT
stet build bench/long_notes.stet -o "$folder/long_notes"
"$folder/long_notes" 100 0.8 0.92
