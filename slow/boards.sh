#!/bin/sh
# Runs the tests of boards on columns with more draws than the gate does. It needs five minutes.
# Run test/hosts.sh first, in the project's folder, to build the tests.
set -e

dist/board_tests 4 400
