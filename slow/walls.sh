#!/bin/sh
# Runs the tests of walls with more seeds than the gate does. It needs about a minute.
# Run test/hosts.sh first, in the project's folder, to build the tests.
set -e

dist/wall_tests 4
