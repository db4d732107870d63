#!/bin/sh
# Runs the tests of hidden and misplaced parts of walls with more seeds and draws than the gate does.
# It needs a quarter of an hour.
# Run test/hosts.sh first, in the project's folder, to build the tests.
set -e

dist/part_tests 4 150
