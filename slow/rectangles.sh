#!/bin/sh
# Runs the tests of rectangular columns with more draws than the gate does. It needs ten minutes.
# Run test/hosts.sh first, in the project's folder, to build the tests.
set -e

dist/rectangle_draws 0 300
