#!/bin/sh
# Runs the tests of slipped tops with more seeds and draws than the gate does. It needs ten minutes.
# Run test/hosts.sh first, in the project's folder, to build the tests.
set -e

dist/slip_tests 4 150
