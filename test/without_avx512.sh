#!/bin/sh
# Checks the answers of the vector code for AVX2, or on arm64, of the only version that it has.
set -eu

stet build test/fixed_answers.stet --no-avx512 -o tmp/without_avx512
tmp/without_avx512
