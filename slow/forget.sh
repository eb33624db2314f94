#!/bin/sh
# The test of large FORGETs with smaller facts and more memory, which takes a few minutes. Run it in
# an empty folder, with the program's path in PROGRAM, and the first of two free ports in PORT.
set -e
for sizes in "8 24M" "20 24M" "40 48M"; do
  "$(dirname "$0")/../test/forget.py" $sizes
  rm -r data
done
