#!/bin/sh
# The test of lockouts with more seeds, which takes several minutes. Run it in an empty folder, with
# the program's path in PROGRAM, and the first of two free ports in PORT.
set -e
for seed in 2 3 4 5 6 7 8 9; do
  "$(dirname "$0")/../test/lockout.py" $seed
  rm -r data
done
