#!/bin/sh
# Tests run vector code a lane at a time, and on one thread. This runs a whole scan from each radar
# through a real build, with and without AVX-512. The totals are those of the original search.
# Those with missing gates came from the version before markers, with the gates masked afterward.
# Those with guesses came from tests/plain.stet.
set -e
dir=$(mktemp -d)
trap 'rm -rf "$dir"' EXIT

for flags in "" --no-avx512; do
  stet build bench/scans.stet $flags -o "$dir/scans"
  totals=$("$dir/scans" 1 | sed 's/.*total //' | tr '\n' ' ')
  echo "$totals"
  test "$totals" = "-18510968641 -41867156992 6708863584 "

  totals=$("$dir/scans" 1 missing | sed 's/.*total //' | tr '\n' ' ')
  echo "$totals"
  test "$totals" = "-174418451330 -186118549776 -161825462551 "

  totals=$("$dir/scans" 1 guesses | sed 's/.*total //' | tr '\n' ' ')
  echo "$totals"
  test "$totals" = "93629954564 37748870901 "
done
