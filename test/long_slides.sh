#!/bin/sh
# A slide's time has to follow what the sprite passes, and not what else is in the level.
. test/setup.sh
build tests/long_slides.stet
"$program"
