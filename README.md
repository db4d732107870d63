# plumb

Checks a floor's columns and walls for plumb, from a laser scan. It's a library for a C++ program,
which keeps the scanner's files and the sign-off.

You pass it points and the designed members. It finds the planes and cylinders among the
scaffolding by seeded random sampling, refines them by least squares, and labels each point in your
array. Then it reports each member as **passed** or **failed**, with its lean and offset, or as
**unmeasured**, with the reason. Lengths are in meters, and z points up.

## Build it and try it

    stet build --lib c plumb.stet -o dist/c    # To ship it, write release in place of build.
    hosts/cpp/build.sh
    dist/make_demo dist/design.txt dist/scan.xyz
    dist/site dist/design.txt dist/scan.xyz

The demo is one propped bay, scanned from one position:

    972596 points, 62 surfaces, 106163 points of clutter
    member   height  girth  verdict  lean           offset
    C1           0%    23%  UNMEASURED: too little circumference seen
    C2          93%    39%  FAILED   2.52 mm/m S    21.0 mm SW
    C3          84%    38%  passed   2.28 mm/m NW   14.4 mm W
    C4           0%    31%  UNMEASURED: too little circumference seen
    W1          99%    89%  FAILED   1.85 mm/m N    26.5 mm N
    W2          95%    95%  passed   0.68 mm/m E     3.0 mm W

`height` and `girth` say how much was seen. The girth is a column's circumference or perimeter, or a
wall's length, and only the levels with enough of it count toward the height.

A design file has a line for each member. The angle is the direction of the width, in degrees
counterclockwise from east.

    column NAME X Y RADIUS BOTTOM TOP
    rectangle NAME X Y WIDTH DEPTH ANGLE BOTTOM TOP
    wall NAME X1 Y1 X2 Y2 THICKNESS BOTTOM TOP

## Leaving out the foot and the head

Guards around the feet and formwork around the tops make true members irregular. To leave out a band
above each member's bottom and one below its top, set `criteria.foot_band` and `criteria.head_band`. The
site program reads them from one optional line, anywhere in the design, and reports them above its table:

    skip FOOT HEAD

Each member is then judged on what's between its bands, as if you had shortened its design. So wherever
this page speaks of a member's height, including the `height` that's reported, it means that part. The
offset, twist and built size are still those at the designed bottom, with the measured lean carried down
to it. A member with nothing left is unmeasured, as `not_found`. The labels don't change.

- **Whatever stands in a band is ignored, even a top that has slipped.** A lintel there doesn't count as
  a sight of its wall either.
- **Leave at least 0.8 m between the bands.** No least height is enforced, and a short part gives a noisy
  lean. With 0.3 m left, a bare column's has been out by 1.5 mm/m, which is enough to get it passed.
- What's in a band can still upset the search for surfaces. So a member that's measured is checked by a
  second search, without the points in its bands. If the figures differ by over 0.2 mm/m or 0.8 mm, or it
  has none, you get the second finding.
- A member can also be unmeasured because the search was upset, most often a round column. Try another
  seed.

## What counts against a wall

Each face is judged as a whole, and so is each stretch of it that's 2 m long or more. A stretch
counts if enough of its own height and length was seen, by your minimums, however thinly the points
lie there. If one is out of tolerance, the wall fails with the lean and offset of its worst stretch.
If what's there isn't one flat face, the wall may be unmeasured, as irregular. A step or a bend
along most of either face does that, however true the other face looks. A wall that's under 2 m long
is only judged whole, and one that was seen too little is unmeasured whatever its stretches show.

A wall that's 2 m long or more passes only if **every 2 m of it was seen,** on one face or the other.
That takes `min_girth_seen` of those 2 m, over a tenth of the wall's height, so the lintel over an
opening is enough. **Give a wall with a full-height opening as two walls.** If some 2 m wasn't seen,
or all that shows of it is out of place, a wall that would have passed is unmeasured, as
`part_unseen`. The finding's `unseen_at` is the middle of the least seen 2 m, as a distance from the
wall's start. Look there, and scan it from nearer. What's seen over less than `min_height_seen` is
checked for its place, and not for its lean.

Points can't tell a wide hoarding from a misplaced pour, so there are two limits:

- **2 m long.** Anything that long near a face counts against the wall, apart from tubes and bands of
  under about a tenth of its height, even if such a band is a top that has slipped. A shorter sheet
  doesn't, unless it has over a tenth of the face's points, runs along most of what was seen of the
  face, or is all that was seen of a stretch.
- **0.1 m from the designed face.** That's how far a face is looked for. It's twice `max_offset` if
  that's more, but never over half of the wall's thickness. Anything further out counts as unseen,
  even a misplaced pour.

Props and rails are told from the wall by being round, and what they hide counts as unseen. From far
off or at a steep slant, only a line or two of the scan may hit each one. **Then a row of props can
still be measured as a stretch,** and fail a true wall or make it irregular, as props that are tightly
braced now and then do. Scan such a wall from nearer.

You give no scanner positions, so the library doesn't know which side of a surface is solid, or what
is hidden behind it. A wall or a part of one that's a thickness out of place, give or take
`max_offset`, **can pass if only one of its faces was seen.** Where 2 m has just one face within reach,
and another is seen a thickness beyond it as well as a stretch has to be, the wall fails by that
stretch's true offset, or is irregular if that face isn't flat. So a hoarding that's about a thickness
in front of the only face that was seen there is taken for a second face, and counts against the wall.
If the wall was only scanned from that side, it has to be 2 m long. An upright sheet that stands where
a face should be, and hides nearly all of it, can pass.

Members are taken to be designed upright, and walls straight. **The size of a wall or a round column,
and a wall's ends, aren't checked,** so a wall that's 1 m along its line can pass.

## What counts against a round column

A column is judged by its axis. It's irregular if its parts don't make one straight cylinder, as when
its top has slipped a long way. A taper or a thin wrapping looks like a lean from one side, so it's
irregular too if that could change its verdict. Scan it from the opposite side as well.

A board on a column or near it stands out from the column's round rings, and is left out of the
figures. If they change without it, the column is irregular unless enough of it is bare and its
verdict is the same either way. Take the board away, and scan it again. There are two limits:

- **3 mm thick,** at 2 mm of noise. A thinner board may not show above the noise, and has put a lean
  out by 0.7 mm/m.
- Narrow boards that stand almost side by side make a round casing, and count as a wrapping.

A column that's several millimeters out of round can look boarded, and so be irregular.

## What counts against a rectangular column

Give it as a rectangle. As two walls, each direction is judged by itself, and one that's out can pass.

A face *counts* if enough of its own width and height was seen, by your minimums. Unless two
neighboring faces count, the column is unmeasured, as `one_direction`, so scan it from off a corner. A
face that doesn't count is taken to be parallel to its opposite, the designed size away. So **a wrong
size only shows if both of those faces count.**

The lean and the offset are each the worst of the four edges where the faces' planes meet, so a twist
or a wrong size counts against it, and chamfers of up to 25 mm don't. A passed or failed finding also
has a `twist`, in degrees counterclockwise, and a `built_width` or a `built_depth` if both of its faces
count. The site program prints them at the end of the line:

    R1          99%   100%  FAILED   0.02 mm/m E    33.1 mm S, twist 4.00 degrees, width 900.0 mm, depth 300.0 mm

Boards and props are left out of the figures, and so is a wall that it's built into. It's irregular if
a face that counts has a recess, is mostly covered, or has a band across it, which can't be told from a
top that has slipped. So it is if the scan shows a surface inside it, or a sheet where a face should
be that its neighbors stop short of. The limits are:

- **200 mm** is the narrowest side that's reliably found. At 150 to 200 mm, 6 of 400 were unmeasured. A
  face whose flat part is under about 120 mm wide may be taken for a prop.
- **A sheet that covers a whole face is measured as that face,** and can get the column passed. So are
  boards that cover it between them, a wall that runs across it, and a sheet that's all that shows of
  it. About 40 mm of the face has to show beside the sheet, or above it, and more in a thin scan.
- **3 mm thick** is the thinnest board that's reliably left out, at 2 mm of noise. A face that's bowed
  or uneven by a few millimeters can look boarded, and so be irregular.
- **0.1 m from the designed face** is how far a face is looked for, as for a wall, with the column's
  size across that face as the thickness. A face or a top that's further out counts as unseen, so the
  column can pass on the rest.
- **A band of under about a tenth of the height** that stands out is ignored, as a kicker is, even if
  it's a top that has slipped.

## Call it

```cpp
#include <cstdio>

#include "plumb.hpp"

int main() {
  std::vector<plumb::Point> points;
  for (plumb::Point p; std::scanf("%lf %lf %lf", &p.x, &p.y, &p.z) == 3;) points.push_back(p);

  std::vector<plumb_Member> design = {
      plumb::column({.center = {6, 0}, .radius = 0.3, .bottom = 0, .top = 3.2}),
      plumb::rectangle({.center = {12, 0}, .width = 0.6, .depth = 0.3, .angle = 30, .bottom = 0, .top = 3.2}),
      plumb::wall({.start = {0, -1.5}, .end = {6, -1.5}, .thickness = 0.25, .bottom = 0, .top = 3.2}),
  };

  plumb_Settings settings = plumb_default_settings();
  settings.search.seed = 42;

  // Each label becomes an index into report.surfaces, or plumb_unlabeled. Bad input throws.
  std::vector<int32_t> labels(points.size());
  plumb::Report report = plumb::check_floor(points, design, settings, labels);

  for (const plumb_Finding &finding : report.findings) {
    if (finding.verdict.kind == plumb_Verdict_passed) {
      std::printf("passed, leaning %.1f mm/m\n", finding.verdict.passed.lean.amount * 1000);
    } else {
      std::puts("not passed");
    }
  }
}
```

Save that as dist/example.cpp, and then:

    c++ -std=c++20 -Ihosts/cpp -Idist/c dist/example.cpp dist/plumb_rt.o dist/plumb_try.o dist/c/libplumb.a -pthread -o dist/example
    dist/example < dist/scan.xyz

dist/c/plumb.h documents every type. Start from the default settings, and set the criteria from
your project's specification.

| Setting | Default | Meaning |
|-|-|-|
| `criteria.max_lean` | 0.0025 | The most lean that passes, which is 1 in 400 |
| `criteria.max_offset` | 0.025 | How far the foot may be from the design |
| `criteria.min_height_seen` | 0.6 | With less of its height seen, a member is unmeasured |
| `criteria.min_girth_seen` | 1/3 | The same, for its circumference, perimeter or length |
| `criteria.foot_band`, `head_band` | 0, 0 | The heights to leave out above each member's bottom and below its top |
| `search.seed` | 0 | The same scan, settings and seed give the same labels |
| `search.resolution` | 0.025 | The scan is thinned to this for the search. Raise it if points are over twice as far apart |
| `search.max_distance` | 0.01 | How far a point may be from its surface. Allow three times the scanner's noise |
| `search.min_radius`, `max_radius` | 0.06, 2 | The cylinders to look for |

It uses every core, and may be called from several threads. On four cores, 47 million points of a
floor that's 36 m square took 20 to 30 seconds, in a process of 4 GB, with either kind of column, and
with or without bands.

## What's proved

These hold for every call of `check_floor` that returns, whatever the scan. **They don't prove that a
passed member is plumb.** They prove that a verdict follows from what was found. Finding the surfaces,
telling a member from a board, a wrapping or another wall, telling that it's irregular, and fitting its
lean and offset are only tested. REVIEWS.md has cases where those go wrong.

- **Labels.** Each is `unlabeled` or names one reported surface, and the point is within
  `max_distance` of that surface, as worked out in floating point. Each surface's point count is
  exactly the number of points with its label. Only the points and the `search` settings decide the
  labels, and not the design, the criteria or what the array held.
- **Refusals.** A call is refused exactly when the counts of points and labels differ, or a point, a
  member or a setting is out of range. The reason that's given is true, and names the first bad point
  or member. The labels are left as they were.
- **Findings.** There's one for each member, in order, and the other members in the design don't affect
  it. With no bands, it's worked out from your points under the labels that you get back.
- **Verdicts.** A member whose reported coverage is under either minimum is unmeasured. A passed one
  has its reported lean and offset within tolerance, and a failed one doesn't.
- **Coverage.** The reported height and girth are no more than the points at the member show. A gap of up
  to four times `resolution` counts as seen, and a level counts toward the height only if enough of its
  girth shows. The points that may count are between the member's bottom and top, and are:
  - for a round column or a wall, on a surface that matches its design by the limits in NOTES.md. A
    failed wall's may be on a face that's a thickness out.
  - for a rectangular column, any that are as near a face's designed plane as a face is looked for, give
    or take `max_distance`.

  It's only tested that neither figure is too low, and that the girth is the median level's and not the
  best one's. So is finding a round column's axis, the middle of a wall's plane, and where a rectangular
  column's faces start and end.
- **Walls.** A wall passes exactly when all of these hold:
  - A face passes as a whole, and neither face fails or is found to be stepped or bent.
  - Every stretch that's found on either face is regular and within tolerance.
  - If only one face passes, no failed or irregular face is found a thickness beyond it.
  - Nor is one found a thickness beyond any 2 m that has only one face.
  - It's under 2 m long, or `min_girth_seen` of every 2 m is found on one face or the other.

  A finding has an `unseen_at` exactly when its reason is `part_unseen`. Finding that place, finding the
  stretches and second faces, and working out how much of each 2 m was seen are only tested.
- **Rectangular columns.**
  - One is measured exactly when enough of it was seen, two neighboring faces count, and it isn't found
    to be irregular. If enough was seen and no two neighbors count, the reason is `one_direction`.
  - A face counts only if the points at it show enough of it. That a well seen face does count is only
    tested.
  - A measured one passes exactly when all four edges are within both tolerances, with the offset taken
    at the designed bottom. A face that doesn't count is assumed to be parallel to its opposite, the
    designed size away, so its edges aren't measured.
  - Only a measured one has a twist, and it has a size exactly when both of those faces count. Their
    values, and the directions of the lean and offset, are only tested.
- **Bands.** If there's a band, a member with nothing left is `not_found`. For any other, the rules on
  coverage, walls and rectangular columns hold of the part that's left, in one of two searches. The first
  gives your labels. The second is given only points of yours that are over `max_distance` clear of the
  bands, and its surfaces aren't reported. A measured member's lean and offset are then within 0.2 mm/m
  and 0.8 mm of the second's.

  It's only tested that the second search gets every point that matters, that what's in a band rarely
  leaves a member unmeasured, and that a round column's or a wall's offset is carried down to the designed
  bottom.

The limits and formulas that these rest on are written out a second time for the claims, in
src/terms/, so that a slip in the code's own doesn't change both.

## What's only tested

All of this is on simulated scans with 2 mm of noise. **It hasn't been tried on a real scanner's data.**

- That the surfaces are found, and that scaffold tubes aren't. On a propped floor, leans are within
  0.2 mm/m of the truth and offsets within 1 mm. A capital is partly fitted with its column, and
  has put its lean out by 0.4 mm/m.
- That a taper or a wrapping of up to 8 mm doesn't give a round column the wrong verdict, and that its lean
  is within 0.8 mm/m from one side and 0.2 mm/m from two.
- That a round column with one or two boards, each 3 mm thick or more, is unmeasured or else within
  0.5 mm/m and 2 mm of the truth, and that a board that's 25 mm clear doesn't make it irregular. With a
  ring of boards, 2 of 1,000 were just outside those figures.
- That a wall with 2 m or more out of tolerance isn't passed, wherever the scanner stood, and that a
  flat wall keeps its verdict. The worst stretch's figures are within 0.5 mm/m and 2 mm. A stretch
  that's skewed on the plan is measured only as far as the last line of the scan on it. One that only
  leans can pass if less than `min_height_seen` of it shows.
- That a wall isn't passed with 2 m standing 35 to 200 mm out, behind props or screens. A true one
  passes with a gap of up to 1.2 m, and not with one of 1.5 m or more. Under a ceiling at 3.2 m, a
  lintel of 0.33 m is enough, and one of 0.24 m isn't.
- That a part that's about a thickness out, with both faces in view, fails by its own figures.
- That a round column, a wall or 2 m of a wall isn't passed if its top 0.4 m or more has slipped by enough
  to make a lean of 3 mm/m, from a scanner as close as 0.8 m. The members are 3.2 m high. A wall's top
  is still within reach, and a column's still rests on it. A top that's bent over by only about 20 mm
  has been missed, now and then, where boards hid parts of the wall.
- That props in an opening, with or without rails, don't change a wall's verdict.
- That a bare rectangular column is measured to 0.5 mm/m, 2 mm and 0.3 degrees, at any angle. Its sides
  are 0.2 to 1.2 m, and it's scanned from up to 7 m, off a corner. With boards, props, a wall or a
  sheet, it's measured as well as that or is unmeasured. About two in five with boards are irregular.
  From 7 to 16 m, so is one true column in 100 that's built into a wall.
- That a rectangular column isn't passed if its top 0.4 m or more has slipped by enough to make a lean
  of 3 mm/m, and is still within reach.
- That with a casing, a slip or a bend in each band, a member is measured to 0.5 mm/m and 2 mm. The bands
  are 0.3 to 1.2 m, on members that are 3.2 m high. Of 1,200 of each kind, two round columns were
  unmeasured, and none was wrong. The other figures in this list are for members with no bands.
- That the labels are the same on any number of threads, which the proof takes for granted. The
  compiler does check that the call reads no clock, file or outside random source.
- The C++ in hosts/cpp/.

## What's checked at run time

That each reported normal and axis has a length of 1 is checked on every call, and the proof about
labels rests on that. So are the indexes and sums that aren't proved. If a check fails, or memory runs
out, `plumb::check_floor` throws.

NOTES.md has the finer rules, and should be read before anyone relies on a pass.

test/hosts.sh runs the C++ tests. slow/whole_floor.sh runs the largest floor, and the other scripts
in slow/ run many more members.
