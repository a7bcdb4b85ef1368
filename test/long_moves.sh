#!/bin/sh
# Crossing empty space, or pushing against a wall, mustn't take longer as the move grows. On one
# core, the times don't depend on how many others are free.
. test/setup.sh
build tests/long_moves.stet
STET_CORES=1 "$program"
