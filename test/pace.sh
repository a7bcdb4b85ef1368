#!/bin/sh
# Even in dithered art, finding a contact has to keep pace with going one pixel at a time.
set -e
folder=$(mktemp -d)
trap 'rm -rf "$folder"' EXIT
stet build tests/pace.stet -o "$folder/pace"
"$folder/pace"
