#!/bin/sh
# However its sizes are mixed, a still scene mustn't be much slower than a moving one with no moves.
# The two share their work differently, so they're compared on one core and on all of them.
. test/setup.sh
build tests/mixed_scenes.stet
STET_CORES=1 "$program"
"$program"
