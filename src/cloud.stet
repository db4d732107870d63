// Links each sample of a thinned scan to its nearest neighbors, and estimates which way it faces.

import parallel
import ./grid { Grid }
import ./shapes { Point }
import ./spread { Spread }

const max_links = 16

pub type Node {
  // It's zero if the neighbors are too few, or too nearly in a line, to say.
  pub readonly normal: Point = Point.zero(),

  // How far the sample and its neighbors stray from a plane.
  pub readonly thickness: F64 = F64.infinity(),
  link_count: Int where 0 <= it <= max_links = 0,
  nearest: [u32; max_links] = [0; max_links],
}

// Returns the nearest other samples, leaving out any that are a block's size or more away.
pub fn Node.links(self) -> [u32] { @nearest[..@link_count] }

// `nodes` has an entry for each of the grid's samples.
pub type Cloud { pub readonly grid: Grid, pub readonly nodes: List<Node> }

pub fn Cloud.new(points: [Point], cell_size: F64) -> Cloud {
  grid = Grid.new(points, cell_size)
  var nodes = List.filled(grid.samples.size, Node {})
  parallel.parts(edit nodes, grid.starts, (block, edit part) => {
    candidates = grid.samples_around(block)
    for i in 0..part.size {
      sample = grid.starts[block] + i
      part[i].link(grid, sample, candidates)
      part[i].face(grid, sample)
    }
  })

  Cloud { grid, nodes }
}

pub fn Cloud.positions(self, samples: [u32]) -> List<Point> {
  samples.map(sample => @grid.samples[sample])
}

// Keeps the nearest of the candidates, in order.
fn Node.link(edit self, grid: Grid, sample: Int, candidates: [u32]) {
  position = grid.samples[sample]
  var squares = [grid.block_size * grid.block_size; max_links]
  for other in candidates {
    square = (grid.samples[other] - position).length_squared()
    if square >= squares[max_links - 1] or other == sample { continue }

    var at = min(@link_count, max_links - 1)
    while at > 0 and squares[at - 1] > square {
      (squares[at], @nearest[at]) = (squares[at - 1], @nearest[at - 1])
      at -= 1
    }

    (squares[at], @nearest[at]) = (square, other)
    @link_count = min(@link_count + 1, max_links)
  }
}

// A wire or a single scan line fits many planes, so a normal needs neighbors on more than one side.
const min_links_for_normal = 4
const min_width_to_length = 0.2

fn Node.face(edit self, grid: Grid, sample: Int) {
  if @link_count < min_links_for_normal { return }

  var around = [grid.samples[sample]; max_links + 1]
  for i, other in @links() { around[i + 1] = grid.samples[other] }
  spread = Spread.of(around[..@link_count + 1])
  if spread.width < min_width_to_length * spread.length { return }

  (@normal, @thickness) = (spread.normal, spread.thickness)
}
