// Decides whether a member passes, from what was seen of it and how it stands.

part terms/verdicts

import ./coverage { Coverage }
import ./shapes { PlanPoint }

// What a member has to meet.
pub data Criteria {
  // In meters for each meter of height, so the default is 1 in 400.
  max_lean: F64 = 0.0025,

  // How far its foot may be from its designed position.
  max_offset: F64 = 0.025,

  // The fractions that have to be seen for it to be measured. The girth is a column's circumference
  // or perimeter, or a wall's length. One scanner position sees a little under half of a column.
  min_height_seen: F64 = 0.6,
  min_girth_seen: F64 = 1.0 / 3.0,

  // The heights that are left out above each member's bottom and below its top, where guards and
  // formwork stand. A member is judged on what's between them, but its offset and size are still
  // those at its designed bottom, with its lean carried down to there.
  foot_band: F64 = 0.0,
  head_band: F64 = 0.0,
}

pub fn Criteria.is_valid(self) -> Bool {
  0.0 < @max_lean < F64.infinity()
    and 0.0 < @max_offset < F64.infinity()
    and 0.0 < @min_height_seen <= 1.0
    and 0.0 < @min_girth_seen <= 1.0
    and 0.0 <= @foot_band < F64.infinity()
    and 0.0 <= @head_band < F64.infinity()
}

// `toward` is a direction on the plan. Its length is 1, or 0 if the amount is.
pub data Deviation { amount: F64, toward: PlanPoint }

pub fn Deviation.of(vector: PlanPoint) -> Deviation {
  Deviation { amount: vector.length(), toward: vector.normalize_or_zero() }
}

pub fn Deviation.distance(self, other: Deviation) -> F64 {
  (@toward * @amount - other.toward * other.amount).length()
}

pub data Measurement {
  // How far it moves sideways for each meter that it rises. For a rectangular column, this and the
  // offset are each the worst of its four edges'.
  lean: Deviation,

  // How far its foot is from the design. For a wall or a stretch of one, that's at whichever end
  // is further out.
  offset: Deviation,
}

// Figures that are this close are the same, for a surveyor's purposes.
const same_lean = 0.0002
const same_offset = 0.0008

pub fn Measurement.is_same_as(self, other: Measurement) -> Bool {
  @lean.distance(other.lean) <= same_lean and @offset.distance(other.offset) <= same_offset
}

pub type Reason =
  // No surface of the right kind and size is near the designed position.
  | not_found
  | too_little_girth
  | too_little_height

  // What's there isn't one straight cylinder or one flat face, so no single lean describes it.
  | irregular

  // A wall would have passed, but some 2 m of it wasn't seen. The finding says where.
  | part_unseen

  // A rectangular column was seen in only one direction: no two neighboring faces were seen enough.
  | one_direction

// `unmeasured` is first, so that a verdict that C has only zeroed isn't a pass.
pub type Verdict = unmeasured(Reason) | failed(Measurement) | passed(Measurement)

pub data Finding {
  verdict: Verdict,
  seen: Coverage,

  // If a part of a wall wasn't seen, how far the middle of its least seen 2 m is from its start.
  unseen_at: F64? = none,

  // Only a passed or failed rectangular column has these. The twist is how far the faces that were
  // measured are turned from the design on average, in degrees counterclockwise. Each size is at
  // the foot, and is only given if both of its faces were measured.
  twist: F64? = none,
  built_width: F64? = none,
  built_depth: F64? = none,
}

pub const not_found = Finding { verdict: :unmeasured(:not_found), seen: Coverage {} }

// Whether both were measured, and have the same figures.
pub fn Finding.agrees_with(self, other: Finding) -> Bool {
  claim if result { @is_close_to(other) }

  (:passed(ours) | :failed(ours)) = @verdict else return false
  (:passed(theirs) | :failed(theirs)) = other.verdict else return false
  ours.is_same_as(theirs)
    and is_same_size(@built_width, other.built_width)
    and is_same_size(@built_depth, other.built_depth)
}

fn is_same_size(ours: F64?, theirs: F64?) -> Bool {
  match (ours, theirs) {
    (some(a), some(b)) => (a - b).abs() <= same_offset
    (none, none) => true
    else => false
  }
}

// Whether a finding is one that these criteria allow.
pub spec fn Finding.follows(self, criteria: Criteria) -> Bool {
  is_seen = @seen.height >= criteria.min_height_seen and @seen.girth >= criteria.min_girth_seen
  (@unseen_at is not none) == (@verdict is :unmeasured(:part_unseen)) and match @verdict {
    :passed(measured) => is_seen and measured.is_within(criteria)
    :failed(measured) => is_seen and not measured.is_within(criteria)
    :unmeasured(:irregular | :part_unseen | :one_direction) => is_seen
    :unmeasured(_) => not is_seen
  }
}

// Whether it has nothing that's only for a rectangular column.
pub spec fn Finding.is_plain(self) -> Bool {
  @twist is none
    and @built_width is none
    and @built_depth is none
    and @verdict is not :unmeasured(:one_direction)
}

pub spec fn Measurement.is_within(self, criteria: Criteria) -> Bool {
  @lean.amount <= criteria.max_lean and @offset.amount <= criteria.max_offset
}

// `measurement` is none if the member is irregular. Each test is written so that NaN doesn't pass.
pub fn judge(seen: Coverage, measurement: Measurement?, criteria: Criteria) -> Finding {
  claim result.follows(criteria)

  Finding { verdict: verdict(seen, measurement, criteria), seen }
}

fn verdict(seen: Coverage, measurement: Measurement?, criteria: Criteria) -> Verdict {
  has_girth = seen.girth >= criteria.min_girth_seen
  has_height = seen.height >= criteria.min_height_seen
  if not has_girth { return :unmeasured(:too_little_girth) }
  if not has_height { return :unmeasured(:too_little_height) }

  measured = measurement else return :unmeasured(:irregular)
  if measured.passes(criteria) { :passed(measured) } else { :failed(measured) }
}

pub fn Measurement.passes(self, criteria: Criteria) -> Bool {
  is_plumb = @lean.amount <= criteria.max_lean
  is_in_place = @offset.amount <= criteria.max_offset
  is_plumb and is_in_place
}
