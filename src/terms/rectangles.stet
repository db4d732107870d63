// The terms that the claims about a rectangular column use. They have their own numbers and
// formulas, so that a slip in the code doesn't change them too.

part of rectangles

// Whether it has the reason or the verdict that's due, and just the figures that go with that.
pub spec fn Rectangle.is_judged_right(
  self,
  scan: Scan,
  criteria: Criteria,
  finding: Finding,
) -> Bool {
  opaque

  survey = @survey(scan, criteria)
  if not @is_surveyed(scan, criteria, survey) { return false }

  counts = survey.faces.map(face => face.state is not :unseen)
  is_seen = finding.seen.girth >= criteria.min_girth_seen
    and finding.seen.height >= criteria.min_height_seen
  has_both_directions = (counts[0] or counts[2]) and (counts[1] or counts[3])
  is_measured = is_seen
    and has_both_directions
    and survey.is_solid
    and every face in survey.faces { face.state is not :irregular }

  (finding.verdict is :unmeasured(:one_direction)) == (is_seen and not has_both_directions)
    and (finding.verdict is :unmeasured(_)) == not is_measured
    and (finding.verdict is :passed(_))
      == (is_measured and survey.outline.has_edges_within(criteria))
    and (finding.twist is not none) == is_measured
    and (finding.built_width is not none) == (is_measured and counts[0] and counts[2])
    and (finding.built_depth is not none) == (is_measured and counts[1] and counts[3])
}

// Whether each face has only its own points, and counts only if they show enough of it, and whether
// the outline is of this design, down to its bottom, and has the planes of just the flat faces.
spec fn Rectangle.is_surveyed(self, scan: Scan, criteria: Criteria, survey: Survey) -> Bool {
  survey.faces.size == 4
    and identical(survey.outline.foot_band, criteria.foot_band)
    and every side: Side {
      (face, zone) = (survey.faces[side], @stated_zone(criteria, side))
      identical(survey.rough.design[side], zone)
        and identical(survey.outline.design[side], zone)
        and identical(
          survey.outline.found[side],
          if face.state is :flat(plane) { some(plane) } else { none },
        )
        and (every point in face.points {
          scan.has(point) and @spans(scan, point) and is_near_plane(zone, scan.search, point)
        })
        and (face.state is :unseen
          or Window.of(survey.rough, side).is_shown_enough(scan.search, criteria, face.points))
    }
}

// Whether a point is between its ends, clear of the floor and the ceiling.
spec fn Rectangle.spans(self, scan: Scan, point: Point) -> Bool {
  @bottom + scan.search.max_distance < point.z < @top - scan.search.max_distance
}

// A face as it's designed, and how far from there README.md says that it's looked for.
spec fn Rectangle.stated_zone(self, criteria: Criteria, side: Side) -> Zone {
  (cos, sin) = (@angle.to_radians().cos(), @angle.to_radians().sin())
  outward = [vec2(cos, sin), -vec2(-sin, cos), -vec2(cos, sin), vec2(-sin, cos)][side]
  forward = -vec2(-outward.y, outward.x)
  (across, length) = if side % 2 == 0 { (@width, @depth) } else { (@depth, @width) }
  Zone {
    corner: Point.of(@center + (outward * across - forward * length) / 2.0, @bottom),
    forward,
    length,
    height: @top - @bottom,
    reach: min(across / 2.0, max(0.1, 2.0 * criteria.max_offset)),
  }
}

// Whether a coverage is no more than the four faces' own points show, laid end to end in a ring.
pub spec fn Rectangle.was_seen(self, scan: Scan, criteria: Criteria, seen: Coverage) -> Bool {
  opaque

  survey = @survey(scan, criteria)
  seen == Coverage {}
    or (@is_surveyed(scan, criteria, survey) and @is_shown(scan, criteria, survey, seen))
}

spec fn Rectangle.is_shown(
  self,
  scan: Scan,
  criteria: Criteria,
  survey: Survey,
  seen: Coverage,
) -> Bool {
  sheet = Sheet { girth: 2.0 * (@width + @depth), height: @top - @bottom, is_ring: true }
  spots = survey.stated_spots(0, 0.0)
    + survey.stated_spots(1, @depth)
    + survey.stated_spots(2, @depth + @width)
    + survey.stated_spots(3, 2.0 * @depth + @width)

  seen.is_shown_by(spots, sheet, scan.search.resolution * 4.0, criteria.min_girth_seen)
}

spec fn Survey.stated_spots(self, side: Side, start: F64) -> [Spot] {
  @faces[side].points.map(point => {
    spot = Window.of(@rough, side).stated_spot(point)
    Spot { along: start + spot.along, up: spot.up }
  })
}
