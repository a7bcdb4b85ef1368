#!/bin/sh
# The benchmark runs the built code on a full screen and thousands of sprites, and fails if its
# pixels or collisions differ from the plain code's.
. test/setup.sh
build bench/main.stet
"$program"

# Most processors run this other version of the vector code.
build bench/main.stet --no-avx512
"$program"
