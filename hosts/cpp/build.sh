#!/bin/sh
# Builds the C++ programs into dist/, from the library in dist/c. Run it in the project's folder.
set -e

for part in plumb_rt plumb_try; do
  cc -O2 -c "dist/c/$part.c" -o "dist/$part.o"
done

for program in site make_demo tests wall_tests part_tests slip_tests board_tests \
  rectangle_tests rectangle_draws band_tests band_draws; do
  c++ -std=c++17 -O2 -Wall -Wextra -isystem dist/c "hosts/cpp/$program.cpp" \
    dist/plumb_rt.o dist/plumb_try.o dist/c/libplumb.a -pthread -o "dist/$program"
done
