// Works out how a rectangular column stands, from the planes of the faces that were found.

part terms/outlines

import ./shapes { PlanPoint, Plane, Point }
import ./strips { Zone }
import ./verdicts { Criteria, Deviation, Measurement }

// The faces are numbered clockwise. Faces 0 and 2 are a width apart, and 1 and 3 a depth.
pub type Side = Int where 0 <= it < 4

pub const sides: [Side; 4] = [0, 1, 2, 3]

pub fn for_each_side<T: Plain>(item_at: fn(Side) -> T) -> [T; 4] {
  [item_at(0), item_at(1), item_at(2), item_at(3)]
}

pub fn next(side: Side) -> Side { (side + 1) % 4 }
pub fn opposite(side: Side) -> Side { (side + 2) % 4 }
pub fn previous(side: Side) -> Side { (side + 3) % 4 }

// Each zone runs clockwise, so its left is outside the column. The planes' normals point out too.
// The feet of its edges are at the designed bottom, which is `foot_band` below the zones.
pub data Outline { design: [Zone; 4], found: [Plane?; 4] = [none; 4], foot_band: F64 = 0.0 }

// A face that wasn't found is parallel to its opposite, or as designed if that wasn't either.
pub fn Outline.plane(self, side: Side) -> Plane {
  claim identical(result, @stated_plane(side))

  if @found[side] is some(plane) { return plane }
  if @found[opposite(side)] is some(other) {
    size = @design[next(side)].length
    return Plane { center: other.center - other.normal * size, normal: -other.normal }
  }

  Plane { center: @design[side].corner, normal: Point.of(@outward(side), 0.0) }
}

fn Outline.outward(self, side: Side) -> PlanPoint { @design[side].forward.perpendicular() }

// Returns the lean of the edge that leans most, and the offset of the one that's furthest out.
pub fn Outline.measure(self) -> Measurement {
  claim every criteria: Criteria { result.is_within(criteria) == @has_edges_within(criteria) }

  (a, b, c, d) = (@edge(0), @edge(1), @edge(2), @edge(3))
  Measurement {
    lean: worse(worse(a.lean, b.lean), worse(c.lean, d.lean)),
    offset: worse(worse(a.offset, b.offset), worse(c.offset, d.offset)),
  }
}

// NaN is worse than any amount, so that it can't pass.
fn worse(a: Deviation, b: Deviation) -> Deviation {
  if a.amount >= b.amount or a.amount.is_nan() { a } else { b }
}

// Measures the upright edge that a face starts at.
fn Outline.edge(self, side: Side) -> Measurement {
  claim identical(result.lean.amount, @lean_at(side))
  claim identical(result.offset.amount, @offset_at(side))

  (a, b) = (@plane(previous(side)), @plane(side))
  Measurement {
    lean: Deviation.of(crossing(a, -a.normal.z, b, -b.normal.z)),
    offset: Deviation.of(@shift(side)),
  }
}

// Returns how far the foot of that edge is from its designed corner.
fn Outline.shift(self, side: Side) -> PlanPoint {
  (a, b) = (@plane(previous(side)), @plane(side))
  corner = Point.of(@design[side].corner.xy(), @design[side].corner.z - @foot_band)
  crossing(a, -a.height_of(corner), b, -b.height_of(corner))
}

// Returns the level move that goes this far out from each of two planes.
fn crossing(a: Plane, from_a: F64, b: Plane, from_b: F64) -> PlanPoint {
  (m, n) = (a.normal.xy(), b.normal.xy())
  (m * from_b - n * from_a).perpendicular() / m.cross(n)
}

// Returns how far the faces that were found are turned on average, in degrees counterclockwise.
pub fn Outline.twist(self) -> F64 {
  turns = sides.filter_map(side => {
    (designed, built) = (@outward(side), (try @found[side]).normal.xy())
    designed.cross(built).atan2(designed.dot(built))
  })

  (turns.sum() / F64(turns.size)).to_degrees()
}

// Returns the distance between the middles of a face's foot and its opposite's, if both were found.
pub fn Outline.size(self, side: Side) -> F64? {
  claim (result is not none) == (@found[side] is not none and @found[(side + 2) % 4] is not none)

  across = (try @found[side]).normal.xy() - (try @found[opposite(side)]).normal.xy()
  (@middle(side) - @middle(opposite(side))).dot(across.normalize_or_zero())
}

fn Outline.middle(self, side: Side) -> PlanPoint { (@foot(side) + @foot(next(side))) / 2.0 }

fn Outline.foot(self, side: Side) -> PlanPoint { @design[side].corner.xy() + @shift(side) }
