#!/bin/sh
# A slide's time has to follow what the sprite passes, and not what else is in the level.
set -e
folder=$(mktemp -d)
trap 'rm -rf "$folder"' EXIT
stet build tests/long_slides.stet -o "$folder/long_slides"
"$folder/long_slides"
