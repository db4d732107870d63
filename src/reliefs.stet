// Tells a flat face from the boards on it, and from a top that has slipped. A thin board is lost in
// the noise of any one point, and tilts a fit toward itself. So each rectangle of the face is tried
// as a step, together with the plane that would go with it.

import vectors { vec3 }
import ./boards { cut_at_gaps, solve, unevenness }
import ./fitting { max_chance_gain }
import ./shapes { Point }
import ./spread { centroid }

// `at` is along the face, out from its rough plane, and up. `inset` is negative on a chamfer.
pub data Sample { at: Point, inset: F64 }

// On any plane, how far out a point is, is a linear function of this.
pub fn place_of(at: Point) -> Point { vec3(1.0, at.x, at.z) }

// A cell that's beside a board may have its edge, so it's neither bare nor covered.
type Kind = bare | board | beside | recess

// It has the sum and count of the points that are within `max_distance`, and counts the others.
data Cell {
  sum: Point = Point.zero(),
  on: Int = 0,
  before: Int = 0,
  behind: Int = 0,
  kind: Kind = :bare,
}

fn Cell.count(self) -> Int { @on + @before + @behind }
fn Cell.mean(self) -> Point { @sum / F64(@on) }

// One point may be dust, and from a slant, a face is seen behind what stands clear of it.
fn Cell.is_covered(self) -> Bool { (@kind is :board and @on > 0) or @before > 2 * @on + 1 }
fn Cell.is_bare(self) -> Bool { @kind is :bare and @on > 0 and not @is_covered() }

const row_count = 32
const column_count = 24
const patch_width = 0.01

// The face between its chamfers, cut into cells. `noise` is a point's variance.
pub type Relief {
  cells: [[Cell; column_count]; row_count] = [[Cell {}; column_count]; row_count],
  start: F64,
  column_width: F64,
  height: F64,
  max_distance: F64,
  noise: F64 = 0.0,
}

// Returns none if nothing is between the chamfers.
pub fn Relief.of(samples: [Sample], height: F64, max_distance: F64) -> Relief? {
  places = samples.filter(sample => sample.inset > 0.0).map(sample => sample.at.x)
  (start, end) = (try places.min(), try places.max())
  column_width = max((end - start) / F64(column_count), patch_width)
  var relief = Relief { start, column_width, height, max_distance }

  var rows = List.filled(row_count, List<Sample>())
  for sample in samples {
    if sample.at.y.abs() <= max_distance {
      rows[relief.row_of(sample.at)].push(sample)
    } else if sample.inset > 0.0 {
      edit cell = relief.cells[relief.row_of(sample.at)][relief.column_of(sample.at)]
      if sample.at.y > 0.0 { cell.before += 1 } else { cell.behind += 1 }
    }
  }

  // A line of the scan is kept in one piece, as on a round column.
  var squares = 0.0, freedom = 0
  for number, row in take rows {
    sorted = row.sorted_by(sample => sample.at.x)
    for (from, to) in cut_at_gaps(sorted.map(sample => sample.at.x), patch_width) {
      if sorted[from..to].sum(sample => sample.inset) <= 0.0 { continue }

      patch = sorted[from..to].map(sample => sample.at)
      mean = centroid(patch)
      edit cell = relief.cells[number][relief.column_of(mean)]
      cell.sum += mean * F64(patch.size)
      cell.on += patch.size
      squares += patch.sum(at => (at.y - mean.y).powi(2))
      freedom += patch.size - 1
    }
  }

  relief.noise = squares / F64(max(freedom, 1))
  relief.mark_sides()
  relief
}

// The side of a thick board or of a prop runs down to the face, in the next cell.
fn Relief.mark_sides(edit self) {
  for edit row in @cells {
    for column in 1..column_count {
      if row[column].is_covered() { row[column - 1].set_aside() }
      if row[column - 1].is_covered() { row[column].set_aside() }
    }
  }
}

// Half of a board that's about `max_distance` thick is within that, and it's left to be a step.
fn Cell.set_aside(edit self) {
  if 2 * @before <= @on { @kind = :beside }
}

fn Relief.row_of(self, at: Point) -> Int {
  (at.z / @height * F64(row_count)).to_int_clamped(0, row_count - 1)
}

fn Relief.column_of(self, at: Point) -> Int {
  ((at.x - @start) / @column_width).to_int_clamped(0, column_count - 1)
}

// A face with more steps than this isn't flat.
const max_steps = 12

// Leaves out each step in turn, and returns the plane of the rest, as the multiples of `place_of`.
pub fn Relief.fit_bare(edit self) -> Point? {
  for _ in 0..=max_steps {
    fit = try @fit()
    step = @clearest_step(fit) else return fit.plane
    @leave_out(step)
  }

  none
}

// Where the scan is dense, each cell counts about the same, however many points it has.
fn Relief.weight(self, cell: Cell) -> F64 { 1.0 / (@noise / F64(cell.on) + unevenness.powi(2)) }

// A plane of least squares, and the inverse of its normal equations.
data Fit { plane: Point, inverse: [Point; 3] }

fn Relief.fit(self) -> Fit? {
  var a = Point.zero(), b = Point.zero(), c = Point.zero(), target = Point.zero()
  for row in @cells {
    for cell in row {
      if not cell.is_bare() { continue }

      at = cell.mean()
      weighted = place_of(at) * @weight(cell)
      (a, b, c) = (a + weighted, b + weighted * at.x, c + weighted * at.z)
      target += weighted * at.y
    }
  }

  plane = solve(a, b, c, target)
  if not plane.is_finite() { return none }

  volume = a.dot(b.cross(c))
  Fit { plane, inverse: [b.cross(c) / volume, c.cross(a) / volume, a.cross(b) / volume] }
}

// A rectangle of cells that stands out from the rest as a board, or else in as a recess.
data Step { bottom: Int, top: Int, start: Int, end: Int, is_board: Bool }

// This is half of the thinnest board that README.md allows for.
const min_step = 0.0015

// A board across a face fits just as well as a recess in the rest, and is taken for the board.
const recess_share = 0.9

fn Relief.clearest_step(self, fit: Fit) -> Step? {
  var best: Step? = none, best_gain = max_chance_gain
  for bottom in 0..row_count {
    // Each column's weighted sums, from `bottom` up to `top`.
    var places = [Point.zero(); column_count], errors = [0.0; column_count]
    for top in bottom + 1..=row_count {
      for column, cell in @cells[top - 1] {
        if not cell.is_bare() { continue }

        (at, weight) = (cell.mean(), @weight(cell))
        places[column] += place_of(at) * weight
        errors[column] += (at.y - fit.plane.dot(place_of(at))) * weight
      }

      for start in 0..column_count {
        var place = Point.zero(), error = 0.0
        for end in start + 1..=column_count {
          place += places[end - 1]
          error += errors[end - 1]

          // This is the weight that the plane can't make up for by tilting.
          [a, b, c] = fit.inverse
          free = place.x - place.dot(a * place.x + b * place.y + c * place.z)
          if free <= 1e-6 * place.x or error.abs() < min_step * free { continue }

          gain = error * error / free * if error < 0.0 { recess_share } else { 1.0 }
          if gain > best_gain {
            (best, best_gain) = (Step { bottom, top, start, end, is_board: error > 0.0 }, gain)
          }
        }
      }
    }
  }

  best
}

fn Relief.leave_out(edit self, step: Step) {
  for row in step.bottom..step.top {
    for column in max(step.start - 1, 0)..min(step.end + 1, column_count) {
      edit cell = @cells[row][column]
      if not cell.is_bare() { continue }

      cell.kind = if not (step.start <= column < step.end) {
        :beside
      } else if step.is_board {
        :board
      } else {
        :recess
      }
    }
  }
}

pub fn Relief.is_bare_at(self, at: Point) -> Bool {
  at.y.abs() <= @max_distance and @cells[@row_of(at)][@column_of(at)].kind is :bare
}

// Any two lines of the scan lie in a plane, even if one of them is on a board.
const min_lines = 3

pub fn Relief.has_enough_lines(self) -> Bool { @usual_count(cell => cell.count() > 0) >= min_lines }

pub fn Relief.has_enough_bare_lines(self) -> Bool {
  @usual_count(cell => cell.is_bare()) >= min_lines
}

// Returns how many such cells the median row has, of the rows that have any.
fn Relief.usual_count(self, is_counted: fn(Cell) -> Bool) -> Int {
  counts = @cells.map(row => row.count(is_counted)).filter(count => count > 0).sorted()
  counts.get(counts.size / 2) else 0
}

fn Relief.share(self, part_of: fn(Cell) -> F64) -> F64 {
  @cells.sum(row => row.sum(part_of)) / F64(@cells.sum(row => row.count(cell => cell.count() > 0)))
}

pub fn Relief.covered_share(self) -> F64 {
  @share(cell => if cell.is_covered() { 1.0 } else { 0.0 })
}

// Tie holes take less of a face than this.
const max_recess_share = 0.01

// Whether something shows behind the plane, which may then be a sheet's.
pub fn Relief.has_recess(self) -> Bool {
  share = @share(cell => {
    if cell.kind is :recess { return 1.0 }
    if cell.behind > 1 { F64(cell.behind) / F64(cell.count()) } else { 0.0 }
  })

  share > max_recess_share
}

// Whether two thirds of what was seen is covered, for about a tenth of the height. There's no
// telling that from a top that has slipped.
pub fn Relief.has_band(self) -> Bool {
  rows = @cells.count(
    row => row.count(cell => cell.is_covered()) > 2 * row.count(cell => cell.is_bare())
  )
  rows >= row_count / 10
}
