#!/bin/sh
# Builds the library for C++, and runs the C++ tests. It runs in the project's folder.
set -e

stet build --lib c plumb.stet -o dist/c
hosts/cpp/build.sh

# These run side by side, to save time. Each is waited for, even if another fails.
runs='' failed=0
for run in 'tests 2 1200 3' 'wall_tests 1 0' 'wall_tests 0 8' 'part_tests 1 0' 'part_tests 0 8' \
  'slip_tests 2 0' 'slip_tests 0 12' 'board_tests 4 12' 'rectangle_tests 4' 'rectangle_draws 0 5' \
  'band_tests 4 dist/cased.xyz' 'band_draws 0 4'; do
  dist/$run &
  runs="$runs $!"
done

for run in $runs; do wait "$run" || failed=1; done
[ $failed = 0 ]

# Runs the site program, and expects an exit code and a line that matches a pattern.
expect_site() {
  wanted=$1 pattern=$2
  shift 2
  status=0
  dist/site "$@" > dist/site.out 2>&1 || status=$?
  if [ "$status" != "$wanted" ] || ! grep -q "$pattern" dist/site.out; then
    echo "site $*: expected exit code $wanted and '$pattern', but got $status and:"
    cat dist/site.out
    exit 1
  fi
}

dist/make_demo dist/design.txt dist/scan.xyz
expect_site 1 '^W1 .* FAILED .* 26\.5 mm N$' dist/design.txt dist/scan.xyz

grep C3 dist/design.txt > dist/one.txt
expect_site 0 '^C3 .* passed ' dist/one.txt dist/scan.xyz 7

# A report that can't be written isn't a pass.
status=0
dist/site dist/one.txt dist/scan.xyz >&- 2> dist/site.out || status=$?
if [ "$status" != 2 ] || ! grep -q "can't write the report" dist/site.out; then
  echo "site with no output: expected exit code 2 and a message, but got $status"
  exit 1
fi

grep C1 dist/design.txt > dist/one.txt
expect_site 1 '^C1 .* UNMEASURED: too little' dist/one.txt dist/scan.xyz

# W2 runs north from y = 0 to 6, so this one has 1.5 m that isn't there.
echo 'wall W9 -1.5 0 -1.5 7.5 0.25 0 3.2' > dist/one.txt
expect_site 1 "^W9 .* UNMEASURED: a part of it wasn't seen, around 6\.5 m from its start$" dist/one.txt dist/scan.xyz

# Prints points on the faces of a 600 by 300 column that's turned 1.5 degrees. Its argument is how many.
faces() {
  awk -v count="$1" 'BEGIN {
    split("-0.3 0.3 0.3 -0.3", x); split("0.15 0.15 -0.15 -0.15 0.15", y); x[5] = x[1]
    c = cos(0.02618); s = sin(0.02618)
    for (k = 1; k <= count; k++) for (i = 0; i < 40; i++) for (z = 0; z <= 3; z += 0.02) {
      u = x[k] + (x[k + 1] - x[k]) * i / 40; v = y[k] + (y[k + 1] - y[k]) * i / 40
      print 5 + c * u - s * v, 7 + s * u + c * v, z
    }
  }' > dist/faces.xyz
}

echo 'rectangle R1 5 7 0.3 0.6 90 0 3' > dist/one.txt
faces 4
expect_site 0 '^R1 .* passed .* 8\.8 mm .*, twist 1\.50 degrees, width 300\.0 mm, depth 600\.0 mm$' dist/one.txt dist/faces.xyz
faces 3
expect_site 0 '^R1 .* passed .*, twist 1\.50 degrees, width 300\.0 mm$' dist/one.txt dist/faces.xyz

echo 'rectangle R2 5 7 0.6 0.2 0 0 3' > dist/one.txt
faces 1
expect_site 1 '^R2 .* UNMEASURED: seen in only one direction$' dist/one.txt dist/faces.xyz

echo 'rectangle R3 5 7 0.6 0 0 0 3' > dist/one.txt
expect_site 2 'member 0 has a bad' dist/one.txt /dev/null

# Writes a design that has these lines.
design() { printf '%s\n' "$@" > dist/one.txt; }

wall='wall W1 -3 0 3 0 0.25 0 3.2'
design 'skip 0.5 0.5' "$wall"
expect_site 0 '^W1 .* passed ' dist/one.txt dist/cased.xyz
[ "$(sed -n 2p dist/site.out)" = 'left out: 0.50 m at the foot, 0.50 m at the head' ]
sed -n 3p dist/site.out | grep -q '^member '
mv dist/site.out dist/site.before
design "$wall" 'skip 0.5 0.5'
expect_site 0 '^W1 .* passed ' dist/one.txt dist/cased.xyz
cmp dist/site.before dist/site.out

design "$wall"
expect_site 1 '^W1 .* UNMEASURED' dist/one.txt dist/cased.xyz
sed -n 2p dist/site.out | grep -q '^member '
mv dist/site.out dist/site.before
design 'skip 0 0' "$wall"
expect_site 1 '^W1 .* UNMEASURED' dist/one.txt dist/cased.xyz
cmp dist/site.before dist/site.out

design 'skip -0 0.25' "$wall"
expect_site 1 '^left out: 0\.00 m at the foot, 0\.25 m at the head$' dist/one.txt /dev/null
design 'skip 1 0' "$wall"
expect_site 1 '^left out: 1\.00 m at the foot, 0\.00 m at the head$' dist/one.txt /dev/null

for line in 'skip' 'skip 0.5' 'skip 0.5 0.5 0.5' 'skip nan 0'; do
  design "$line" "$wall"
  expect_site 2 "one.txt:1: can't understand" dist/one.txt dist/cased.xyz
done

design 'skip -1 0' "$wall"
expect_site 2 'a band has to be' dist/one.txt dist/cased.xyz
design 'skip 0 0' "$wall" 'skip 0 0'
expect_site 2 "one.txt:3: can't understand" dist/one.txt dist/cased.xyz
design 'skip 0.5 0.5'
expect_site 2 'has no members' dist/one.txt dist/cased.xyz

printf '0 0 0\n1 2\n' > dist/short.xyz
expect_site 2 "short.xyz:2: can't understand" dist/design.txt dist/short.xyz
expect_site 2 "can't read dist/missing.xyz" dist/design.txt dist/missing.xyz
expect_site 2 'has no members' /dev/null dist/scan.xyz
expect_site 2 'the seed has to be' dist/design.txt dist/scan.xyz -1

echo 'column C9 0 0 300 0 3200' > dist/one.txt
expect_site 2 'member 0 has a bad' dist/one.txt /dev/null
