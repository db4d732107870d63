#!/bin/sh
# Runs the tests of what stands in the bands with more draws than the gate does. It needs five minutes.
# Run test/hosts.sh first, in the project's folder, to build the tests.
set -e

dist/band_draws 0 400
