#!/bin/sh
# Checks a floor that's 36 m square, from 47 million points, with each kind of column, and with
# bands. It needs about three minutes and 4 GB.
# Run test/hosts.sh first, in the project's folder, to build the tests.
set -e

dist/tests 6 1800 1
