// The terms that the claims about two findings use. They have their own numbers and formulas, so
// that a slip in the code doesn't change them too.

part of verdicts

// Whether both were measured, and their leans are within 0.2 mm/m and their offsets within 0.8 mm.
pub spec fn Finding.is_close_to(self, other: Finding) -> Bool {
  opaque

  (:passed(ours) | :failed(ours)) = @verdict else return false
  (:passed(theirs) | :failed(theirs)) = other.verdict else return false
  apart(ours.lean, theirs.lean) <= 0.0002 and apart(ours.offset, theirs.offset) <= 0.0008
}

spec fn apart(a: Deviation, b: Deviation) -> F64 {
  east = a.toward.x * a.amount - b.toward.x * b.amount
  north = a.toward.y * a.amount - b.toward.y * b.amount
  (east * east + north * north).sqrt()
}
