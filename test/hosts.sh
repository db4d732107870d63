#!/bin/sh
# Builds the library for C++, and runs the C++ tests. It runs in the project's folder.
set -e

stet build --lib c plumb.stet -o dist/c
hosts/cpp/build.sh

dist/tests 2 1200 3
