// Tests the built library on simulated scans of a 12 m wall that was cast in several pours. Its
// arguments are the number of seeds for the known walls, and the number of each kind to draw.
#include "walls.hpp"

static Solids twisted(double last_lean) {
  Solids solids;
  for (int i = 0; i < 120; i++) solids = solids + pour(i / 10.0, (i + 1) / 10.0, last_lean * (i + 0.5) / 120);
  return solids;
}

static void test_known_walls(unsigned seed) {
  // Each scan is from one or more stations.
  auto check_each = [&](const char *name, Solids solids, std::vector<std::vector<Point>> scans, Answer answer) {
    for (const std::vector<Point> &stations : scans) check(name, solids, stations, seed, answer);
  };

  const Point west{2, 2, 0}, middle{6, 3, 0}, east{10, 2, 0}, behind{6, -3, 0};
  check_each("half is 40 mm out", pour(0, 6) + pour(6, 12, 0, 0.04), {{west}, {east}, {west, behind}}, failed(0, 0.04));
  check_each("half leans 10 mm/m", pour(0, 6) + pour(6, 12, 0.01), {{west}}, failed(0.01, 0));
  check_each("half leans 5 mm/m", pour(0, 6) + pour(6, 12, 0.005), {{west}}, failed(0.005, 0));
  check_each("3 m leans 5 mm/m", pour(0, 9) + pour(9, 12, 0.005), {{middle}}, failed(0.005, 0));
  check_each("it twists", twisted(0.006), {{west}, {middle}, {east}}, failed(0.00525, 0, 0.00075));
  check_each("it's a little out", pour(0, 12, 0.002, 0.01), {{west}, {middle}, {east}}, passed(0.002, 0.01));
  check_each("a sheet is close", pour(0, 12) + sheet(9, 10.2, 0.03), {{west}, {middle}}, passed(0, 0));
  check_each("a hoarding is close", pour(0, 12) + sheet(9, 11, 0.03), {{west}}, irregular);
  check_each("a hoarding is out of reach", pour(0, 12) + sheet(8, 11, 0.11), {{west}}, passed(0, 0));

  // From here, the scan's lines on the last 4 m are 0.12 to 0.29 m apart, so no surface is found there.
  const Point close{1, 1, 0};
  check_each("the last 2 m is 40 mm out", pour(0, 10) + pour(10, 12, 0, 0.04), {{close}}, failed(0, 0.04));
  check_each("a sheet is close", pour(0, 12) + sheet(9, 10.2, 0.03), {{close}}, passed(0, 0));
}

// A few points on the sheet's edge lie almost on the face, and mustn't tip it over the tolerance.
static void test_a_wall_at_the_tolerance_passes_beside_a_sheet() {
  double lean = -0.00246341, offset = 0.0247762;
  check("it's only just in tolerance", pour(0, 12, lean, offset) + sheet(0.940583, 2.526353, 0.0308811),
        {{10.1, 1.21, 0}}, 119, passed(lean, offset));
}

// The props hide much of the last pour, and the side of one is within tolerance of the face.
static void test_a_prop_is_not_taken_for_sound_wall() {
  Solids solids = pour(0, 10) + pour(10, 12, 0, -0.05205);
  for (double x = 0.0686; x < 12; x += 1.48955) solids.push_back(scanner::tube({x, 0.1642, 0}, {0, 0, height}, 0.024));
  for (double level : {0.5, 1.4, 2.4}) solids.push_back(scanner::tube({0, 0.1642, level}, {12, 0, 0}, 0.024));
  solids.push_back(scanner::tube({8, 0.1642, 0}, {3, 0, 3}, 0.024));
  check("the last 2 m is out, behind props", solids, {{1.8367, 1.0944, 0}}, 429, failed(0, -0.05205));
}

// Any 2 m or more that's out, on both faces or just one, fails the wall by its own figures.
static void test_a_stretch_that_is_out_fails(unsigned seed) {
  Dice dice{std::mt19937(seed)};
  double size = dice.toss() ? 2 : dice.between(2, 8);
  double from = std::clamp(dice.between(-2, 14 - size), 0.0, wall_length - size), to = from + size;

  double lean = dice.between(-0.002, 0.002), offset = dice.between(-0.02, 0.02);
  Solids solids;
  if (from > 0) solids = solids + pour(0, from, lean, offset);
  if (to < wall_length) solids = solids + pour(to, wall_length, lean, offset);

  // The first station sees the face that's out. The other face may be in line with the rest.
  double side = dice.toss() ? 1 : -1;
  std::vector<Point> stations{station(dice, side)};
  if (dice.toss()) stations.push_back(station(dice, -side));
  Solids rest = pour(from, to, lean, offset);

  if (dice.toss()) {
    lean = dice.either_way(0.0028, 0.012);
  } else {
    offset = dice.either_way(0.027, 0.06);
  }

  Solids out = pour(from, to, lean, offset);
  size_t other_face = side > 0 ? 0 : 1;
  if (dice.toss()) out[other_face] = rest[other_face];

  check("out from " + std::to_string(from) + " to " + std::to_string(to), solids + out, stations, seed,
        failed(lean, offset));
}

// A flat wall is judged by how it stands, however near that is to the tolerance.
static void test_a_flat_wall_keeps_its_verdict(unsigned seed) {
  Dice dice{std::mt19937(seed)};
  double lean = dice.toss() ? dice.between(-0.0024, 0.0024) : dice.either_way(0.0024, 0.00247);
  double offset = dice.toss() ? dice.between(-0.024, 0.024) : dice.either_way(0.024, 0.0248);
  Answer answer = passed(lean, offset);
  if (dice.toss()) {
    lean = answer.lean = dice.either_way(0.00253, 0.004);
    answer.kind = plumb_Verdict_failed;
  }

  // There may be a sheet close to it, though not so near the scanner as to hide much of the scan.
  Solids solids = pour(0, wall_length, lean, offset);
  std::vector<Point> stations{station(dice, 1)};
  double size = dice.between(0.5, 1.6), from = dice.between(0, wall_length - size);
  double clearance = offset + std::max(lean * height, 0.0) + dice.between(0, 0.05);
  if (std::abs(from + size / 2 - stations[0].x) > 5) solids = solids + sheet(from, from + size, clearance);
  if (dice.toss()) stations.push_back(station(dice, -1));

  check("flat", solids, stations, seed, answer);
}

// The props on this wall's center line are just within reach of both faces.
static void test_props_in_an_opening_are_not_measured(unsigned seed) {
  auto part = [](double from, double to, double bottom) {
    return box({from, -0.1, bottom}, {to - from, 0, 0}, north * 0.2, {0, 0, height - bottom});
  };

  Solids solids = part(0, 4, 0) + part(4, 7, 2.4) + part(7, 12, 0);
  for (int i = 0; i < 10; i++) solids.push_back(scanner::tube({4.15 + 0.3 * i, 0, 0}, {0, 0, 2.4}, 0.024));
  check("props are in an opening", solids, {{6, 2, 0}}, seed, passed(0, 0), {0.2, 2400});
}

// Props in an opening, of any size and spacing, and perhaps with rails, change nothing.
static void test_a_propped_wall_keeps_its_verdict(unsigned seed) {
  Dice dice{std::mt19937(seed)};
  double size = dice.between(2, 4), from = dice.between(1, 11 - size), head = dice.between(2, 2.9);
  bool is_out = seed % 4 == 3;
  double offset = is_out ? dice.either_way(0.027, 0.06) : dice.between(-0.02, 0.02);
  Solids solids = pour(0, from, 0, offset) + pour(from + size, wall_length, 0, offset) +
                  box({from, offset - thickness / 2, head}, {size, 0, 0}, north * thickness, {0, 0, height - head});

  double radius = dice.between(0.02, 0.04), pitch = dice.between(0.2, 0.45), y = dice.between(-0.17, 0.17);
  for (double x = from + pitch / 2; x < from + size - radius; x += pitch) {
    Point rise{dice.between(-0.015, 0.015), dice.between(-0.015, 0.015), head};
    solids.push_back(scanner::tube({x, y + dice.between(-0.015, 0.015), 0}, rise, radius));
  }

  if (dice.toss()) {
    for (double level : {0.4, 1.2, 1.9}) solids.push_back(scanner::tube({from, y + radius + 0.024, level}, {size, 0, 0}, 0.024));
  }

  // From close to one end, a wall with an opening may be seen too little to be measured at all.
  Point from_afar{dice.between(0, wall_length), dice.between(1.6, 3.8), 0};
  check("propped from " + std::to_string(from), solids, {from_afar}, seed, is_out ? failed(0, offset) : passed(0, offset));
}

int main(int argc, char **argv) {
  EXPECT(argc == 3);
  test_a_wall_at_the_tolerance_passes_beside_a_sheet();
  test_a_prop_is_not_taken_for_sound_wall();
  for (int seed : {75, 95}) test_a_propped_wall_keeps_its_verdict(seed);  // Their tubes are flush with the face.
  for (int seed = 0; seed < std::atoi(argv[1]); seed++) {
    test_known_walls(seed);
    test_props_in_an_opening_are_not_measured(seed);
  }

  for (int seed = 0; seed < std::atoi(argv[2]); seed++) {
    test_a_stretch_that_is_out_fails(seed);
    test_a_flat_wall_keeps_its_verdict(seed);
    test_a_propped_wall_keeps_its_verdict(seed);
  }

  EXPECT(wrong_count == 0);
}
