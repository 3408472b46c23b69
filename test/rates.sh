#!/bin/sh
# Checks that docs/rates.md has each row of the tables that bench/rates.stet measures.
set -eu

stet build bench/rates.stet -o tmp/rates
tmp/rates > tmp/rates.txt
if grep -vxF -f docs/rates.md tmp/rates.txt; then
  echo "docs/rates.md doesn't have the rows above"
  exit 1
fi
