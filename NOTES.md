# Notes

## Open questions about the spec
- **How little is "too little"?** The spec gives no numbers. The caller sets them, and the defaults
  are 60% of the height and a third of the circumference. A wall is held to the same rule, with its
  length in place of the circumference.
- **What passes?** The spec gives no tolerances. The caller sets them, and the defaults are a lean
  of 1 in 400 and an offset of 25 mm. They should come from the project's own specification.
- **Are any members designed to slope, or columns square?** Every member is taken to be designed
  upright, every column round and every wall straight. A square column can be given as two walls.
- **Could the caller say where the scanner stood?** Points alone don't show which side of a surface
  is solid. So a wall that's a whole thickness out of place can pass if only one face was scanned,
  and so can an upright sheet that stands where a face should be and hides nearly all of it.

## Rules that must always hold
1. A point belongs to at most one surface, and lies on the surface that its label names.
2. Each surface's point count is exactly the number of points that have its label.
3. A member that was seen over too little of its height or circumference is unmeasured, and is
   never passed.
4. A member that leans or is offset by more than the tolerance is never passed, and scaffold tubes
   are never measured in its place.
5. The same scan, settings and seed give the same labels.
6. A call that's refused leaves the caller's labels as they were.

## Other rules
- Lean and offset come from one cylinder or plane, fitted to the member's points between its bottom
  and top. Offset is taken at the designed bottom. A bow or a local bulge isn't reported.
- A member is unmeasured, as irregular, if its points' root mean square distance from that fit is
  over half of `max_distance`.
- A gap counts as seen if it's no wider than four times the resolution, and no more than a twelfth
  of the height or girth. Coverage is of the designed size, so a member that's built short has less.
- A column is made of every cylinder that's within 10% of its radius and 30 degrees of upright, and
  whose axis is inside its designed outline. Its size isn't otherwise checked.
- A wall's face is looked for within 0.1 m of its design, or twice `max_offset` if that's more, but
  never past half of the wall's thickness. A member that's further out is unmeasured, as not found.
- Other planes that close to a face, such as boards and recesses, are ignored while they have at
  most a tenth of the points. Past that, the face is irregular.
- One measured face is enough for a wall. If both are measured, the worse one is reported. If only
  one is, and another is measured a thickness beyond it, the wall fails as being out of place.
- A surface is one connected piece, so a member that's cut up by shadows has several. Anything under
  80 cells of the thinned scan, or under about four cells wide, is clutter.
- A scan that has any point that's NaN, infinite or over 1e9 m out is refused, so drop a scanner's
  empty returns first. So is a design with a column whose radius is outside the search's range.
- The labels depend on the order of the points, and never on the design or the criteria.
