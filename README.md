# plumb

Checks a floor's columns and walls for plumb, from a laser scan. A C++ program calls it.
