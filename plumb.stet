// Finds the planes and cylinders in a laser scan, and measures walls and columns against their
// design. Lengths are in meters, and z points up.

pub module
