#!/bin/sh
# The test of a crowd at 96 MB, which takes about a minute. Run it in an empty folder, with the
# program's path in PROGRAM, and the first of two free ports in PORT.
set -e
"$(dirname "$0")/../test/crowd.py" 96M
