#!/bin/sh
# Runs the largest network with the quota of added names filled too. Set PROGRAM and PORT, and run
# this in an empty folder.
set -e
"$(dirname "$0")/../test/largest.py" --all-names
