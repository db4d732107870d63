// What the caller may set about the search for surfaces.

pub data Search {
  // The same scan, settings and seed always give the same labels.
  seed: u64 = 0,

  // The scan is thinned to one sample in each cube of this size. A surface has to be about four
  // times this wide to be found, and a gap of four times this splits it in two. Raise it for a scan
  // whose points are more than twice this far apart.
  resolution: F64 = 0.025,

  // How far a point may be from its surface. Allow three times the scanner's noise, or more.
  max_distance: F64 = 0.01,

  // Only cylinders in this range are looked for. A scaffold tube's radius is 0.024.
  min_radius: F64 = 0.06,
  max_radius: F64 = 2.0,
}

// The lower limit keeps a cell's number within an Int, and is finer than any scanner.
const min_resolution = 1e-6

pub fn Search.is_valid(self) -> Bool {
  min_resolution <= @resolution < F64.infinity()
    and 0.0 < @max_distance < F64.infinity()
    and 0.0 < @min_radius <= @max_radius < F64.infinity()
}
