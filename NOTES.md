# Notes

## Open questions about the spec
- **How little may be left between the bands?** The ticket sets no least height, so there's none, as
  there's none for a member that's shortened by hand. Rule 3 then goes by what's between the bands.
  But with under about 0.8 m left, noise alone can put a lean out by over 0.5 mm/m, so rules 4 and 12
  can't be relied on. Should such a member be unmeasured?

## Rules that must always hold
1. A point belongs to at most one surface, and lies on the surface that its label names.
2. Each surface's point count is exactly the number of points that have its label.
3. A member that was seen over too little of its height or circumference is unmeasured, and is
   never passed.
4. A member that leans or is offset by more than the tolerance is never passed, and scaffold tubes
   are never measured in its place.
5. No wall is passed while some 2 m of it went unseen, or is shown to be out of tolerance, wherever
   the scanner stood.
6. A wall that's true passes if it was seen well enough, which includes every 2 m of it. README.md
   says what counts against one.
7. The same scan, settings and seed give the same labels.
8. A call that's refused leaves the caller's labels as they were.
9. A board never gets a column passed that leans more than 0.5 mm/m over the tolerance, within the
   limits that README.md gives.
10. A rectangular column is never passed unless it was measured in both directions, and all four
    edges are within tolerance.
11. A rectangular column that's true passes if it was seen well enough, at any angle.
12. What stands in a band never moves a member's figures by more than 0.5 mm/m or 2 mm.
13. The bands never change a label, and with both at 0, nothing is left out.

## Other rules
- A member is judged on what's between its bands, so in these notes its height, its ends and its
  coverage are those of that part. Only "the designed bottom" is the level that the design gives.
- Every offset is taken at the designed bottom, with the measured lean carried down to it, and that's
  the one that a verdict or a choice of the worst face, end, edge or stretch goes by.
- If there's a band, a member that's measured is measured again, from a search of just the points around
  it that are over `max_distance` clear of its bands. That finding is reported instead, unless both have
  the same figures, to 0.2 mm/m and 0.8 mm. This is rule 12 outranking "as when it's shortened by hand".
- Lean and offset come from one cylinder or plane, fitted to the member's points between its bottom
  and top, or to those of a wall's worst stretch. A bow in a member's height, or a local bulge, isn't
  reported.
- Each part of a member counts in its fit by its area, and not by its number of points. So a top
  that has slipped reads as a lean, or makes the member irregular.
- Where a round column's girth clearly varies, as with a taper or a thin wrapping, each of 32 rings is given
  its own radius, and the figures are those of their common axis. If that would change the verdict,
  the column is irregular. A scan from the opposite side too settles it.
- Whatever stands out from a round column's ring by about 1 mm more than noise explains is left out as a
  board, even if it's a prop or a wall. It keeps its label, and still counts in the reported coverage.
  If leaving it out moves the figures by no more than 0.2 mm/m and 0.8 mm, it's kept in them.
- A member is unmeasured, as irregular, if its points' root mean square distance from its fit is
  over half of `max_distance`.
- A gap counts as seen if it's no wider than four times the resolution, and no more than a twelfth
  of the height or girth. Coverage is of the designed size, so a member that's built short has less.
- A round column is made of every cylinder that's within 10% of its radius and 30 degrees of upright, and
  whose axis is inside its designed outline. Its size isn't otherwise checked. One like that which is
  further out, and still overlaps the rest on the plan, makes the column irregular.
- A wall that's further out than a face is looked for is unmeasured, as not found.
- Other planes that close to a face, such as boards and recesses, are ignored while they're under
  2 m long and have at most a tenth of the points. With more of the points, the face is irregular.
  So it is if they run along two thirds of what was seen of it, for over a tenth of its height.
- One measured face is enough for a wall, unless the other is warped, which makes the wall irregular.
  A warped face is an irregular one whose points don't fit their plane, or that has other planes
  along two thirds of all that was seen there. A narrower sheet doesn't warp a face.
- If both faces are measured, the worse one is reported. If only one is, and another is measured a
  thickness beyond it, the wall fails as being out of place. If what's there was seen as well but is
  irregular, so is the wall.
- Where that's asked of a stretch, a face is there if a tenth of its height was seen, as for any 2 m.
- The worst stretch is the one whose lean or offset is the largest multiple of its tolerance. Its
  offset is at the worse end of what was seen of it. A failed stretch outranks an irregular one.
- A wall that's failed or irregular for a stretch reports the coverage of its better seen face, with
  all the planes there counted.
- A stretch is measured in strips of 50 mm, so something from about 1.85 m long may count as 2 m, and
  so may a sheet together with the sheets beside it. A board that's under 1.3 times `max_distance`
  thick may be measured as part of the face.
- Upright and level tubes, up to 0.12 m across, are left out of a stretch, and what they hide counts
  as unseen. A tube is known by being round. So one that only a line or two of the scan hits, or that
  runs at a steep slant, may still count against the wall.
- A stretch that has one face above another for 2 m, as a slipped top does, is irregular even if each
  is within tolerance. So is a wall of any length that has such a step along two thirds of what was
  seen of a face. Both go by all that's near the face, apart from tubes and cylinders of under 1 m in
  radius, whether or not it was found as a plane.
- A stretch that's within noise of the whole face's plane, or within 0.2 mm of it, takes that plane's
  lean and offset.
- In a stretch, a gap of up to 0.3 m counts as seen. So does a wider one, if the face's gaps widen to
  it gradually, as scan lines do and a row of props doesn't. A line beside a shadow stands for the
  usual gap. Its height is counted in sixteenths.
- Each 2 m has to be seen on one face by itself, since slivers of the two don't add up. Its height
  is counted in 64ths, and six are enough, so a band of a little under a tenth may do. The least seen
  2 m is the one that has the least length at that height, on its better face.
- Dust isn't a sight of a face, so a strip only counts toward a 2 m if it has a solid part with
  nothing in front or behind, or is one line of at least eight points.
- A strip is out of place if it's further from the design than `max_offset` and `max_lean` together
  allow at its height above the designed bottom. Where every strip of a face is, for about 1.85 m,
  none of that was seen.
- On a wall whose other face wasn't seen anywhere, a sheet that's under 2 m long isn't a second face.
  On any other wall it is.
- A rectangular column's girth is its perimeter, and its coverage is of the four faces together. Each
  face is looked for as a wall's is, and counts if enough of its own width and height was seen.
- A rectangular column's reasons come in this order: not found, too little girth, too little height,
  seen in only one direction, irregular. It's measured only if two neighboring faces count.
- A face that doesn't count is taken to be parallel to its opposite, the designed size away. The lean
  and the offset are each the worst of the four edges where the faces' planes meet.
- Only a passed or failed rectangular column has a twist, which is the mean of the faces that count.
  It has a width or a depth only if both of those faces count. None of the three has a tolerance.
- Boards, props and a wall that it's built into are never measured in a rectangular column's place,
  and a top that has slipped counts against it. Where the points can't settle it, it's irregular.
- It's irregular if a face is seen inside it, out of reach, as at the end of a wall. A face that's that
  far outside the design can't be told from a sheet or a wall, and counts as unseen.
- A rectangular column's face runs between its neighbors as they were found, so its coverage follows a
  column that's out of place. It goes by the points there, with any label or none, apart from tubes,
  pipes and planes that face another way. Points within `max_distance` of either end are left out.
- For a face to count, a gap is seen up to a quarter of its width, and at least three lines of the scan
  have to be over 30 mm from its edges. Only what's between those margins is fitted.
- A part of such a face that stands out by 1.5 mm or more is left out as a board. If it's within
  `max_distance`, it still counts in the reported coverage. If over a tenth of the face is covered,
  the rest has to count by itself, or the column is irregular.
- So it is if over a hundredth of a face that counts is recessed, or if two thirds of what was seen of
  one is covered at 3 of its 32 levels.
- A surface is one connected piece, so a member that's cut up by shadows has several. Anything under
  80 cells of the thinned scan, or under about four cells wide, is clutter.
- A scan that has any point that's NaN, infinite or over 1e9 m out is refused, so drop a scanner's
  empty returns first. So is a design with a round column whose radius is outside the search's range.
  A column whose radius is at either end of that range may not be found.
- The labels depend on the order of the points, and never on the design or the criteria.
