#!/bin/sh
# Checks the answers of the vector code for AVX-512.
set -eu

if ! grep -qsw avx512vl /proc/cpuinfo; then
  echo "this processor isn't known to have AVX-512" > "$SKIP_FILE"
  exit 0
fi

stet build test/fixed_answers.stet -o tmp/with_avx512
tmp/with_avx512
