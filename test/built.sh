#!/bin/sh
# Every answer of the built package has to equal the plain version's, with either set of vector
# instructions and on any number of cores.
. test/setup.sh
for flags in "" --no-avx512; do
  build tests/built.stet $flags
  for cores in 1 2 3 8; do
    echo "STET_CORES=$cores $flags"
    STET_CORES=$cores "$program"
  done
done
