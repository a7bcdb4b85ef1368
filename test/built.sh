#!/bin/sh
# Every answer of the built package has to equal the plain version's, with either set of vector
# instructions and on any number of cores.
set -e
folder=$(mktemp -d)
trap 'rm -rf "$folder"' EXIT
for flags in "" --no-avx512; do
  stet build tests/built.stet $flags -o "$folder/built"
  for cores in 1 2 3 8; do
    echo "STET_CORES=$cores $flags"
    STET_CORES=$cores "$folder/built"
  done
done
