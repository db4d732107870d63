# Reviews

## 2027-01-09, at 52996ff

I ran about 16,000 simulated scans with known answers through the built library, from a C++ caller. They
had members of many sizes and angles, with bands, props, neighbors, boards, sleeves and kickers, and walls
with a part out. I also tried other search settings, map-grid coordinates, and scans that were noise-free,
rounded, sorted, doubled, misregistered or thinned. The site program got odd design lines, an empty scan,
1,200 members, and one core and four. Nothing panicked or was slow, and I found no bug in the bands.

Below, each member is designed at (0, 0), from level 0 to 3.2, between a floor and a ceiling, and is
scanned as in hosts/cpp/bands.hpp, with the default settings. A round column has a radius of 0.3 m, and a
rectangular one is 450 by 450 mm, and both are scanned from (3, 3). A wall is 0.25 m thick, runs from
(-3, 0) to (3, 0), and is scanned from (0, 4). Each result is for seeds 0 to 3, unless it says otherwise.

### Bugs, worst first

1. **A leaning round column is passed if it stands off its kicker.**
   - Input: the lowest 0.25 m is upright and in place. The shaft above it leans 4 mm/m north, on an axis
     that's 20 mm south at level 0, as when a misplaced form is pulled back over its mark.
   - Right: failed or unmeasured, by rule 4 of NOTES.md, since 92% of the column leans 4 mm/m. A wall or a
     rectangular column that's built like this fails at 4.0 mm/m and 20 mm, and so does this column with a
     foot band of 0.3 m.
   - Got: **passed, at 1.5 mm/m** and 14.6 mm. With a second scanner at (-3, -3), it passes at 1.7 mm/m. It
     also passes if the shaft is 15 mm south, or the kicker is 0.15 m high. The other way about, an upright
     shaft that's in place fails at 2.7 mm/m if its kicker is 20 mm north.

2. **Thin boards along a wall's foot get a leaning wall passed, and a true one failed.**
   - Input: the wall leans 4 mm/m north. Boards that are 9 mm thick lie flat on the lowest 1.2 m of its
     north face, from end to end.
   - Right: failed or unmeasured, by rule 4. README.md says that anything 2 m long near a face counts
     *against* the wall. NOTES.md says that a thin board may be measured as part of the face, but not that
     it can get a wall passed. With 18 mm boards it's irregular, and scanned from both sides it fails.
   - Got: **passed, at 0.05 mm/m,** with all of it reported as seen. It passes with boards of 5, 6 and 12 mm
     too, and with bands of 0.5 m. So does a 1.5 m wall with one 9 mm board that's 0.8 m wide and 1.2 m high,
     at 1.9 mm/m. A wall that leans 3 mm/m passes at 2.3 if just its lowest 0.15 m stands 9 mm proud. An
     upright wall with the first boards **fails at 4.0 mm/m.**

3. **An uneven wrapping gets a leaning round column passed.**
   - Input: the column leans 3.5 mm/m north. Its lowest 1.2 m has a round sleeve that touches its south
     side and stands 8 mm out on the north. That's a radius of 0.304 m, about an axis 4 mm north of its own.
   - Right: failed or unmeasured, by rule 4. README.md says that a wrapping of up to 8 mm doesn't give the
     wrong verdict, and that the lean is within 0.8 mm/m from one side and 0.2 mm/m from two.
   - Got: **passed, at 1.75 mm/m,** and the same with a second scanner at (-3, -3). A sleeve that stands
     16 mm out is irregular from one side. But scanned from both, as README.md then advises, it **passes at
     0.1 mm/m.**

4. **A rectangular column that isn't there is passed.**
   - Input: it's designed in the inside corner of two walls, and wasn't built. The walls are 0.25 m thick.
     Their inner faces are at x = -0.225 and y = -0.225, and run to 2.5 m east and north. The scanner is at (2, 2).
   - Right: unmeasured. NOTES.md says that a wall that it's built into is never measured in its place.
     README.md allows for a wall that covers a face, but these cover nothing, and the scan shows the floor
     and the ceiling where the column should stand.
   - Got: **passed,** with no lean and no offset, with or without bands.

5. **A true, bare rectangular column is irregular in a scan that was thinned to 25 mm.**
   - Input: it's designed and built at an angle of 40 degrees, and scanned from (0.35, 3.98). The points in
     each 25 mm cube of the grid are replaced by their mean, as in a thinned export.
   - Right: passed, by rule 11, as it is unthinned or at 10 mm. README.md only asks for a larger `resolution`
     if the points are over 50 mm apart.
   - Got: **irregular,** with 99% of its height and 49% of its girth seen. So it is at 25, 30, 35, 50, 55, 60
     and 65 degrees, from 4 m off its corner. Of drawn columns in scans thinned to 20 to 30 mm, 18 of 66 were.

### Known gaps, for the owner to decide

README.md or NOTES.md names each of these. I tried them, and each can get bad work signed off.

- **Little left between the bands,** which is NOTES.md's open question. With 0.2 m left, a column of either
  kind that leans 3.2 mm/m passed at 1.5 to 2.3, in 3 of 16 scans. With 0.3 m, one of 16 passed. With 0.8 to
  1 m, none of 2,289 members that leaned over 3.1 mm/m passed, though five had figures a little out.
- **What's over 0.1 m out counts as unseen.** A wall or a rectangular column whose top 1 m has slipped
  120 mm north passes with no lean. The wall does even when it's scanned from both sides.
- **Under 2 m of a wall can be anywhere.** It passes with its last 1.2 m standing 150 mm north. From
  (-2, 2), it passes with that part 50 mm north.
- **A wall that's seen from one side can be a thickness out.** One that's 0.2 m thick and stands 190 mm
  south passes, at 10 mm. At 120 mm south it fails, but by 80 mm, which isn't how far out it is.
- **A sheet that hides a face is measured as that face.** A wall that leans 6 mm/m north passes behind an
  upright hoarding. So does a rectangular column that leans 4 mm/m north, behind a sheet on its north face.
- **Sizes and ends aren't checked.** These all pass: a round column that's 550 mm across for 600, a wall
  that's 1 m along its line, and any member that's built only 2 m high. So does a wall that's 120 mm thick
  with its north face in place, though it's scanned from both sides.
- **A bow isn't reported.** A wall or a round column whose top 1 m leans 8 mm/m passes, at 1.9 mm/m.
