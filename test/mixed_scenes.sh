#!/bin/sh
# However its sizes are mixed, a still scene mustn't be much slower than a moving one with no moves.
# The two share their work differently, so they're compared on one core and on all of them.
set -e
folder=$(mktemp -d)
trap 'rm -rf "$folder"' EXIT
stet build tests/mixed_scenes.stet -o "$folder/mixed_scenes"
STET_CORES=1 "$folder/mixed_scenes"
"$folder/mixed_scenes"
