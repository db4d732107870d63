import vectors { vec2, vec3 }
import ./src/scan { Piece }
import ./src/shapes { Cylinder, Plane }
import ./src/scenes {
  dust, east, error_of, noisy, north, origin, panel, prism, scaffold, shaft, up,
}

const column = Column { center: vec2(0.5, 0.6), radius: 0.15, bottom: 0.0, top: 2.0 }

const wall = Wall {
  start: vec2(0.0, -0.1),
  end: vec2(2.0, -0.1),
  thickness: 0.2,
  bottom: 0.0,
  top: 2.0,
}

const rectangle = Rectangle {
  center: vec2(0.2, -0.2),
  width: 0.4,
  depth: 0.4,
  angle: 0.0,
  bottom: 0.0,
  top: 2.0,
}

// Returns why a call is refused, having checked that its labels were left alone.
fn refusal(points: [Point], settings: Settings = Settings {}, design: [Member] = []) -> Problem? {
  var labels = List<i32>.filled(points.size, 77)
  _ = check_floor(points, design, settings, edit labels) catch problem {
    expect labels.all(label => label == 77)
    return problem
  }

  none
}

test "a floor is found and labeled" {
  points = panel(origin, east, north)
  var labels = List<i32>.filled(points.size, 77)
  report = check_floor(points, [], default_settings(), edit labels)
  expect report.surfaces.map(surface => surface.point_count) == [points.size]
  expect labels.all(label => label == 0)
}

test "there has to be a label for each point" {
  var labels = List<i32>.filled(each(0, 2), 77)
  expect check_floor([origin], [], Settings {}, edit labels) fails :wrong_label_count
}

test "a point that isn't a place is refused" {
  bad = each(F64.nan(), F64.infinity(), -1.1e9)
  point = each(vec3(bad, 0.0, 0.0), vec3(0.0, bad, 0.0), vec3(0.0, 0.0, bad))
  expect refusal([origin, point, point]) == some(:bad_point(1))
}

test "a search that makes no sense is refused" {
  bad = each(0.0, -1.0, F64.nan(), F64.infinity())
  search = each(
    Search { resolution: bad },
    Search { max_distance: bad },
    Search { min_radius: bad },
    Search { max_radius: bad },
    Search { min_radius: 0.5, max_radius: 0.4 },
  )

  expect refusal([origin], Settings { search }) == some(:bad_search)
}

test "an empty scan, a repeated point and the furthest points are all accepted" {
  expect refusal([]) is none
  expect refusal(List.filled(500, east)) is none
  expect refusal([east * 1e9, east * -1e9], Settings { search: Search { resolution: 1e-6 } })
    is none
}

test "criteria that make no sense are refused" {
  bad = each(0.0, -1.0, F64.nan(), F64.infinity())
  criteria = each(
    Criteria { max_lean: bad },
    Criteria { max_offset: bad },
    Criteria { min_height_seen: bad },
    Criteria { min_girth_seen: bad },
    Criteria { min_height_seen: 60.0 },
  )

  expect refusal([origin], Settings { criteria }) == some(:bad_criteria)
}

test "a band that's negative or isn't finite is refused" {
  bad = each(-0.1, F64.nan(), F64.infinity(), -F64.infinity())
  criteria = each(Criteria { foot_band: bad }, Criteria { head_band: bad })
  expect refusal([origin], Settings { criteria }) == some(:bad_criteria)
}

test "a member that makes no sense is refused" {
  member = each(
    Member.column(Column { ..column, radius: 250.0 }),
    Member.column(Column { ..column, radius: 0.0 }),
    Member.column(Column { ..column, top: 0.0 }),
    Member.column(Column { ..column, center: vec2(F64.nan(), 0.0) }),
    Member.wall(Wall { ..wall, end: wall.start }),
    Member.wall(Wall { ..wall, thickness: 0.0 }),
    Member.wall(Wall { ..wall, top: -1.0 }),
    Member.wall(Wall { ..wall, top: F64.infinity() }),
  )

  expect refusal([origin], design: [:column(column), member]) == some(:bad_member(1))
}

test "a rectangular column that makes no sense is refused" {
  (bad, size) = (each(F64.nan(), F64.infinity(), 1.1e9, -1.1e9), each(0.0, -0.4))
  member = each(
    Rectangle { ..rectangle, center: vec2(bad, 0.0) },
    Rectangle { ..rectangle, center: vec2(0.0, bad) },
    Rectangle { ..rectangle, width: each(bad, size) },
    Rectangle { ..rectangle, depth: each(bad, size) },
    Rectangle { ..rectangle, angle: bad },
    Rectangle { ..rectangle, bottom: bad },
    Rectangle { ..rectangle, top: each(bad, size) },
  )

  expect refusal([origin], design: [:rectangle(rectangle), :rectangle(member)])
    == some(:bad_member(1))
}

fn room() -> List<Point> {
  noisy(
    panel(origin, east * 2.0, north)
      + panel(origin, east * 2.0, up * 2.0)
      + shaft(vec3(0.5, 0.6, 0.0), vec3(0.01, 0.0, 2.0), 0.15, 0.5)
      + shaft(vec3(1.5, 0.6, 0.0), up, 0.15)
      + scaffold(north * 0.9)
      + dust(origin, vec3(2.0, 1.0, 2.0), 500)
  )
}

const room_design: List<Member> = [
  :wall(wall),
  :column(column),
  :column(Column { ..column, center: vec2(1.5, 0.6) }),
  :column(Column { ..column, center: vec2(1.0, 0.9) }),
]

fn checked(
  points: [Point],
  design: [Member],
  settings: Settings = Settings {},
) -> (Report, List<i32>) {
  var labels = List<i32>.filled(points.size, 77)
  report = check_floor(points, design, settings, edit labels)
  (report, labels)
}

test "each member of a room gets its verdict, in the design's order" {
  (report, _) = checked(room(), room_design)
  expect report.findings.map(finding => finding.verdict)
    is [:passed(_), :failed(_), :unmeasured(:too_little_height), :unmeasured(:not_found)]
}

test "the caller's criteria are the ones that apply" {
  criteria = Criteria { max_lean: 0.006, min_height_seen: 0.4 }
  (report, _) = checked(room(), room_design, Settings { criteria })
  expect report.findings[..3].all(finding => finding.verdict is :passed(_))
}

test "the labels don't depend on the design" {
  expect checked(room(), room_design).1 == checked(room(), []).1
}

type Kind = column | wall | rectangle

fn Kind.design(self, bottom: F64 = 0.0, top: F64 = 2.0) -> Member {
  match self {
    :column => :column(Column { ..column, bottom, top })
    :wall => :wall(Wall { ..wall, bottom, top })
    :rectangle => :rectangle(Rectangle { ..rectangle, bottom, top })
  }
}

// Returns points on it between two levels. Its lean, and its offset at level 0, are to the north.
fn Kind.built(self, from: F64, to: F64, offset: F64 = 0.0, lean: F64 = 0.0) -> List<Point> {
  (foot, rise) = (north * (offset + lean * from) + up * from, (up + north * lean) * (to - from))
  match self {
    :column => shaft(foot + Point.of(column.center, 0.0), rise, column.radius)
    :wall => panel(foot, east * 2.0, rise)
    :rectangle => prism([foot, foot + east * 0.4, foot + (east - north) * 0.4], rise)
  }
}

fn finding_on(points: [Point], member: Member, criteria: Criteria = Criteria {}) -> Finding {
  checked(noisy(points), [member], Settings { criteria }).0.findings[0]
}

test "what's in a band is ignored, and what's between the bands isn't" {
  kind = each(Kind.all)
  points = kind.built(0.0, 0.3, 0.04) + kind.built(0.3, 1.6) + kind.built(1.6, 2.0, 0.04)
  both = Criteria { foot_band: 0.35, head_band: 0.45 }
  finding = finding_on(points, kind.design(), both)
  expect finding.verdict is :passed(_) and finding.seen.height > 0.95
  expect finding.seen == finding_on(points, kind.design(0.35, 2.0 - 0.45)).seen

  for one in [Criteria { ..both, foot_band: 0.0 }, Criteria { ..both, head_band: 0.0 }] {
    expect finding_on(points, kind.design(), one).verdict is not :passed(_)
  }
}

test "the offset is taken at the designed bottom, and the verdict goes by that" {
  (kind, (offset, lean)) = (each(Kind.all), each((0.024, 0.002), (0.026, -0.002)))
  points = kind.built(1.0, 3.0, offset, lean)
  verdict = finding_on(points, kind.design(top: 3.0), Criteria { foot_band: 1.0 }).verdict
  (:passed(measured) | :failed(measured)) = verdict else panic("{verdict}")
  expect (verdict is :passed(_)) == (offset < 0.025)
  expect error_of(measured.lean, vec2(0.0, lean)) < 0.0003
  expect error_of(measured.offset, vec2(0.0, offset)) < 0.0007
}

test "a wall's worst stretch is the one that's furthest out at the designed bottom" {
  pours = [(0.0, 0.0), (0.029, 0.002), (-0.031, 0.002)]
  var points = List<Point>()
  for i, (offset, lean) in pours {
    foot = vec3(2.5 * F64(i), offset + 1.5 * lean, 1.5)
    points += panel(foot, east * 2.5, (up + north * lean) * 2.5)
  }

  long = Member.wall(Wall { ..wall, end: vec2(7.5, -0.1), top: 4.0 })
  expect finding_on(points, long, Criteria { foot_band: 1.5 }).verdict is :failed(measured)
    and error_of(measured.offset, vec2(0.0, -0.031)) < 0.001
}

test "with only a head band, a member's finding is the one that it gets when shortened by hand" {
  kind = each(Kind.all)
  points = kind.built(0.0, 1.6, 0.01, 0.002) + kind.built(1.6, 2.0, 0.06)
  finding = finding_on(points, kind.design(), Criteria { head_band: 0.5 })
  expect finding.verdict is :passed(_) and finding == finding_on(points, kind.design(top: 1.5))
}

test "a surface that a band has tilted doesn't tilt the figures" {
  (kind, lean) = (each(Kind.column, Kind.wall), 0.003)
  points = noisy(kind.built(1.0, 2.0, 0.0, lean).repeat(8))

  // The search leaves out the points that are too far from its surface, as it would here.
  (axis, foot) = ((up - north * 0.016).normalize_or_zero(), up + north * 0.0125)
  shape: Shape = match kind {
    :column =>
      :cylinder(Cylinder { center: foot + Point.of(column.center, 0.0), axis, radius: 0.15 })
    else => :plane(Plane { center: foot, normal: axis.cross(east) })
  }

  piece = Piece { shape, points: points.filter(point => shape.distance(point) <= 0.01) }
  scan = Scan { pieces: [piece], clutter: [], search: Search {} }
  expect kind.design(bottom: 1.0).check(points, scan, Criteria {}).verdict is :passed(_)
  expect kind.design().check(points, scan, Criteria { foot_band: 1.0 }).verdict is :failed(measured)
    and error_of(measured.lean, vec2(0.0, lean)) < 0.0002
}

test "a top that has slipped far counts if it's between the bands, though most of it is in one" {
  [between, within] = [1.6, 2.0].map(level => {
    points = Kind.column.built(0.0, level) + Kind.column.built(level, 3.0, 0.2)
    finding_on(points, Kind.column.design(top: 3.0), Criteria { head_band: 1.0 }).verdict
  }) else panic("there are two")

  expect between == :unmeasured(:irregular) and within is :passed(_)
}

test "a member with nothing left between its bands isn't found" {
  kind = each(Kind.all)
  (foot_band, head_band) = each((1.0, 1.0), (2.0, 0.0), (0.0, 2.0), (1.5, 1.5), (1e308, 1e308))
  expect finding_on(kind.built(0.0, 2.0), kind.design(), Criteria { foot_band, head_band })
    == not_found
}

test "the labels don't depend on the bands" {
  criteria = Criteria { foot_band: 0.5, head_band: 0.5 }
  expect checked(room(), room_design, Settings { criteria }).1 == checked(room(), room_design).1
}

// Most generated numbers are refused, so these are spread over the range that isn't.
fn extreme(pick: u8) -> F64 { [1e-300, 1e-6, 0.01, 0.025, 0.15, 1.0, 2.0, 1e9][pick % 8] }

test "no settings or design make it panic" (picks: [u8; 9], foot: u8?, head: u8?) {
  [resolution, max_distance, radius, share, tolerance, length, thickness, height, scale] =
    picks.map(extreme) else panic("there are nine")
  settings = Settings {
    search: Search { resolution, max_distance, min_radius: 1e-300, max_radius: 1e300 },
    criteria: Criteria {
      max_offset: tolerance,
      min_girth_seen: min(share, 1.0),
      foot_band: foot.map(extreme) else 0.0,
      head_band: head.map(extreme) else 0.0,
    },
  }

  design: List<Member> = [
    :column(Column { ..column, radius, top: height }),
    :wall(Wall {
      start: vec2(0.0, 0.0),
      end: vec2(length, 0.0),
      thickness,
      bottom: 0.0,
      top: height,
    }),
    :rectangle(Rectangle {
      ..rectangle,
      width: length,
      depth: thickness,
      angle: radius,
      top: height,
    }),
  ]

  points = panel(origin, east * 0.4, up * 0.4) + shaft(vec3(0.5, 0.6, 0.0), up * 0.4, 0.15, 0.5)
  problem = refusal(points.map(point => point * scale), settings, design)
  expect problem
    == if resolution < 1e-6 {
      some(:bad_search)
    } else if length < 1e-6 {
      some(:bad_member(1))
    } else {
      none
    }
}
