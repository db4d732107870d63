// Thins a scan to one sample for each small cube, or cell, that has points in it. A scanner leaves
// thousands of points on a tube beside it and few on a distant column, and thinning evens that out.

import ./shapes { Point }

// Cells are grouped into blocks of 4 by 4 by 4, so that a block's cells are the bits of a u64.
pub const cells_per_side = 4

// The position of a block, counted in blocks from the origin.
type Key = (Int, Int, Int)

pub type Grid {
  // The mean of each cell's points, with each block's samples together.
  pub readonly samples: List<Point>,

  // For each of the scan's points, the index of its sample.
  pub readonly sample_of: List<u32>,

  // Block b has the samples from `starts[b]` up to `starts[b + 1]`.
  pub readonly starts: List<Int>,
  pub readonly block_size: F64,
  keys: List<Key>,
  blocks: Map<Key, u32>,
}

pub fn Grid.new(points: [Point], cell_size: F64) -> Grid {
  var blocks = Map<Key, u32>(), occupied = List<u64>()
  var block_of = List<u32>.filled(points.size, 0), cell_of = List<u8>.filled(points.size, 0)
  for i, point in points {
    (key, cell) = locate(point, cell_size)
    block = blocks.get_or_insert(key, u32(occupied.size))
    if block == occupied.size { occupied.push(0) }
    occupied[block] |= u64(1) << cell
    (block_of[i], cell_of[i]) = (block, u8(cell))
  }

  var starts: List<Int> = [0]
  for block, cells in occupied { starts.push(starts[block] + cells.count_ones()) }

  // A cell's sample comes after those of the block's lower cells.
  var sample_of = take block_of
  for i, cell in cell_of {
    block = sample_of[i]
    lower_cells = occupied[block] & ((u64(1) << cell) - 1)
    sample_of[i] = u32(starts[block] + lower_cells.count_ones())
  }

  Grid {
    samples: means(points, sample_of, starts[occupied.size]),
    sample_of,
    starts,
    block_size: cell_size * cells_per_side,
    keys: blocks.keys(),
    blocks,
  }
}

// Returns the block that a point is in, and its cell there.
fn locate(point: Point, cell_size: F64) -> (Key, Int) {
  x = cell_number(point.x, cell_size)
  y = cell_number(point.y, cell_size)
  z = cell_number(point.z, cell_size)
  ((x >> 2, y >> 2, z >> 2), (x & 3) * 16 + (y & 3) * 4 + (z & 3))
}

fn cell_number(coordinate: F64, cell_size: F64) -> Int {
  (coordinate / cell_size).floor().to_int() else panic("coordinates are checked on the way in")
}

fn means(points: [Point], sample_of: [u32], sample_count: Size) -> List<Point> {
  var sums = List.filled(sample_count, Point.zero()), counts = List<u32>.filled(sample_count, 0)
  for i, sample in sample_of {
    sums[sample] += points[i]
    counts[sample] += 1
  }

  for sample, count in counts { sums[sample] /= F64(count) }
  sums
}

// Returns the samples of a block and the 26 around it. They include every sample that's within
// `block_size` of one of that block's.
pub fn Grid.samples_around(self, block: Int) -> List<u32> {
  (x, y, z) = @keys[block]
  var found = List<u32>()
  for dx in -1..=1 {
    for dy in -1..=1 {
      for dz in -1..=1 {
        near = @blocks.get((x + dx, y + dy, z + dz)) else continue
        for sample in @starts[near]..@starts[near + 1] { found.push(u32(sample)) }
      }
    }
  }

  found
}
