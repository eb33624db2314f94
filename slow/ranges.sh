#!/bin/sh
# The search for ranges with 100,000 answers, which takes a few minutes. Run it in an empty folder,
# with the program's path in PROGRAM, and the first of two free ports in PORT.
set -e
"$(dirname "$0")/../test/ranges.py" 100000
