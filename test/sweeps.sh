#!/bin/sh
# Tests run vector code a lane at a time, and on one thread. This checks each answer of a real
# build, with and without AVX-512, and on several numbers of cores.
set -e
dir=$(mktemp -d)
trap 'rm -rf "$dir"' EXIT

for flags in "" --no-avx512; do
  stet build tests/built_sweeps.stet $flags -o "$dir/sweeps"
  for cores in 1 2 3 8; do
    STET_CORES=$cores "$dir/sweeps" "$cores"
  done
done
