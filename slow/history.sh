#!/bin/sh
# The load test with 100,000 answers, which takes about three minutes. Run it in an empty folder,
# with the program's path in PROGRAM, and the first of two free ports in PORT.
set -e
"$(dirname "$0")/../test/load.py" 100000 5
