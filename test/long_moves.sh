#!/bin/sh
# Crossing empty space, or pushing against a wall, mustn't take longer as the move grows. On one
# core, the times don't depend on how many others are free.
set -e
folder=$(mktemp -d)
trap 'rm -rf "$folder"' EXIT
stet build tests/long_moves.stet -o "$folder/long_moves"
STET_CORES=1 "$folder/long_moves"
