#!/bin/sh
# The benchmark runs the built code on a full screen and thousands of sprites, and fails if its
# pixels or collisions differ from the plain code's.
set -e
folder=$(mktemp -d)
trap 'rm -rf "$folder"' EXIT
stet build bench/main.stet -o "$folder/bench"
"$folder/bench"

# Most processors run this other version of the vector code.
stet build bench/main.stet --no-avx512 -o "$folder/bench"
"$folder/bench"
