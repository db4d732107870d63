# Notes

## Open questions about the spec
- **How little is "too little"?** The spec gives no numbers. The caller sets them, and the defaults
  are 60% of the height and a third of the circumference. A wall is held to the same rule, with its
  length in place of the circumference.
- **What passes?** The spec gives no tolerances. The caller sets them, and the defaults are a lean
  of 1 in 400 and an offset of 25 mm. They should come from the project's own specification.
- **Are any members designed to slope, or columns square?** Every member is taken to be designed
  upright, every column round and every wall straight.

## Rules that must always hold
1. A point belongs to at most one surface, and lies on the surface that its label names.
2. Each surface's point count is exactly the number of points that have its label.
3. A member that was seen over too little of its height or circumference is unmeasured, and is
   never passed.
4. A member that leans or is offset by more than the tolerance is never passed, and scaffolding is
   never measured in its place.
5. The same scan, settings and seed give the same labels.
6. A call that's refused leaves the caller's labels as they were.
