#!/bin/sh
# Plays the whole ten-minute performance through an optimized build. The expected steals and levels
# are those of the engine that worked out every setting on every sample.
set -e
folder=$(mktemp -d)
trap 'rm -rf "$folder"' EXIT
stet build bench/concert.stet -o "$folder/concert"
"$folder/concert" > "$folder/heard"
"$folder/concert" jumpy >> "$folder/heard"
diff - "$folder/heard" <<END
48 kHz: 11146 steals, level 0.2786
192 kHz: 11146 steals, level 0.2774
48 kHz: 11146 steals, level 0.3064
192 kHz: 11146 steals, level 0.3044
END
