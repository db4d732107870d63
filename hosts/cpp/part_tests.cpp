// Tests the built library on simulated scans of a 12 m wall with a part that's hidden, or is out of
// reach. Its arguments are the number of seeds for the known walls, and of each kind to draw.
#include "walls.hpp"

constexpr Point from_north{6, 3, 0}, from_south{6, -3, 0};

static Solids props(double first, double pitch, double y) {
  Solids solids;
  for (double x = first; x < wall_length; x += pitch) solids.push_back(scanner::tube({x, y, 0}, {0, 0, height}, 0.024));
  return solids;
}

static Solids screen(double from, double to, double y, double top = height) {
  return {scanner::panel({from, y, 0}, {to - from, 0, 0}, {0, 0, top})};
}

static Solids with_opening(double from, double to, double head) {
  return pour(0, from) + pour(to, wall_length) +
         box({from, -thickness / 2, head}, {to - from, 0, 0}, north * thickness, {0, 0, height - head});
}

static void test_known_unseen_parts(unsigned seed) {
  Solids out_of_reach = pour(0, 9) + pour(9, 12, 0, 0.12);
  check("3 m is out of reach", out_of_reach, {from_north}, seed, unseen(9, 12));
  check("3 m is out of reach", out_of_reach, {from_north, from_south}, seed, unseen(9, 12));

  Solids row = props(0.2, 0.6, 0.25), propped = pour(0, 10) + pour(10, 12, 0, -0.04) + row;
  const Point west{3, 1.5, 0}, east{11, 3, 0};
  const Setup coarse{thickness, 1500};
  check("2 m is out, behind props", propped, {west}, seed, not_passed, coarse);
  check("2 m is out, behind props", propped, {{2.9, 1.5, 0}}, seed, unseen(10, 12), coarse);
  check("2 m is out, behind props", propped, {west, east}, seed, failed(0, -0.04), coarse);
  check("it's true, behind props", pour(0, 12) + row, {west, east}, seed, passed(0, 0), coarse);

  Solids screened = pour(0, 12) + screen(5, 7, 1);
  check("a screen hides 3 m", screened, {from_north}, seed, unseen(4.5, 7.5));
  check("a screen hides 3 m", screened, {from_north, from_south}, seed, passed(0, 0));
  check("it has an opening", with_opening(4, 7, 2.4), {{3, 3, 0}}, seed, passed(0, 0));
}

static void test_known_parts_that_are_a_thickness_out(unsigned seed) {
  for (double offset : {0.25, 0.2}) {
    check("3 m is about a thickness out", pour(0, 9) + pour(9, 12, 0, offset), {from_north, from_south}, seed, failed(0, offset));
  }

  // From here, the scan's lines on the second face are 0.33 to 0.47 m apart.
  check("2 m is a thickness out", pour(0, 10) + pour(10, 12, 0, -0.25), {{11.7, 1.09, 0}, {0.12, -1.01, 0}}, seed, failed(0, -0.25));
}

// A wall that's true, apart from this length of it.
static Solids with_part(double from, double to, double offset, double lean = 0) {
  Solids solids = pour(from, to, lean, offset);
  if (from > 0) solids = solids + pour(0, from);
  if (to < wall_length) solids = solids + pour(to, wall_length);
  return solids;
}

// However far out 2 m is, and however little of it shows, the wall doesn't pass. From one side, only
// a part that's about a thickness back can't be told from a true one.
static void test_a_part_that_is_out_is_never_passed(unsigned seed) {
  Dice dice{std::mt19937(seed)};
  double size = dice.toss() ? 2 : dice.between(2, 4);
  double from = dice.toss() ? wall_length - size : dice.between(0, wall_length - size);
  double offset = dice.either_way(0.035, dice.toss() ? 0.06 : 0.2), face = thickness / 2 + std::max(offset, 0.0);

  Solids solids = with_part(from, from + size, offset);
  if (dice.toss()) solids = solids + props(dice.between(0, 0.5), dice.between(0.4, 1.2), face + dice.between(0.03, 0.2));
  if (dice.toss()) solids = solids + screen(from - 1, from + size + 1, 0.8, dice.between(1.4, 2.4));
  check("out by " + std::to_string(offset) + " from " + std::to_string(from), solids, {station(dice, 1)}, seed,
        not_passed, {thickness, dice.toss() ? 1500 : 2400});
}

// Near a scanner there's plenty of dust, which is all that's within reach of a face that isn't there.
static void test_dust_is_not_a_sight_of_the_wall(unsigned seed) {
  Dice dice{std::mt19937(seed)};
  double size = dice.between(2, 3), from = dice.between(0, wall_length - size), to = from + size;
  Solids solids = dice.toss() ? with_part(from, to, dice.between(-0.2, -0.11))
                              : pour(0, from) + pour(to, wall_length) + screen(0, wall_length, -1.5);
  Point facing{from + size / 2 + dice.between(-1, 1), dice.between(0.8, 3), 0};
  check("dust from " + std::to_string(from), solids, {facing}, seed, not_passed);
}

// A true wall passes just if a third of every 2 m was seen, so a gap can be up to 1.33 m long. The
// gap is a shadow, or an opening whose lintel is under a tenth of the height.
static void test_a_true_wall_passes_just_if_every_part_was_seen(unsigned seed) {
  Dice dice{std::mt19937(seed)};
  bool is_short = dice.toss(), is_opening = dice.toss(), is_also_seen = dice.toss() && dice.toss();
  double size = is_short ? dice.between(0.3, 1.2) : dice.between(1.5, 4);
  double from = dice.between(0.1, wall_length - size - 0.1), to = from + size;
  std::vector<Point> stations{{dice.between(4, 8), dice.between(2.5, 3.8), 0}};

  Solids solids;
  if (is_opening) {
    solids = with_opening(from, to, height - (is_also_seen ? dice.between(0.33, 0.6) : dice.between(0.05, 0.24)));
  } else {
    // Halfway to the scanner, a screen is half as long as its shadow.
    Point at = stations[0];
    solids = pour(0, wall_length) + screen((from + at.x) / 2, (to + at.x) / 2, (thickness / 2 + at.y) / 2);
    if (is_also_seen) stations.push_back(from_south);
  }

  check(std::string(is_opening ? "an opening" : "a shadow") + " from " + std::to_string(from) + " to " + std::to_string(to),
        solids, stations, seed, is_short || is_also_seen ? passed(0, 0) : unseen(from, to), {thickness, 1500});
}

// With both faces scanned, any part that's within reach of the wrong one fails by its own figures.
static void test_a_part_that_is_a_thickness_out_fails(unsigned seed) {
  Dice dice{std::mt19937(seed)};
  double size = dice.toss() ? 2 : dice.between(2, 8);
  double from = std::clamp(dice.between(-2, 14 - size), 0.0, wall_length - size);
  double error = dice.toss() ? dice.between(-0.02, 0.02) : dice.between(-0.085, 0.085);
  double offset = (dice.toss() ? 1 : -1) * (thickness + error), lean = dice.between(-0.003, 0.003);

  // The wall on either side would hide a part that's set back, if it were seen at a sharp slant.
  auto facing = [&](double side) { return Point{from + size / 2 + dice.between(-3, 3), side * dice.between(2, 3.8), 0}; };
  check("out by " + std::to_string(offset) + " from " + std::to_string(from) + " for " + std::to_string(size),
        with_part(from, from + size, offset, lean), {facing(1), facing(-1)}, seed, failed(lean, offset), {thickness, 1500});
}

// A short sheet isn't a second face, and nor is a hoarding if the wall's own two were seen.
static void test_a_true_wall_passes_with_a_sheet_a_thickness_away(unsigned seed) {
  Dice dice{std::mt19937(seed)};
  bool is_hoarding = dice.toss();
  double size = is_hoarding ? dice.between(2, 4) : dice.between(0.6, 1.1), from = dice.between(0, wall_length - size);
  std::vector<Point> stations{{dice.between(3, 9), dice.between(2.5, 3.8), 0}};
  if (is_hoarding) stations.push_back(from_south);

  check("a sheet from " + std::to_string(from) + " for " + std::to_string(size),
        pour(0, wall_length) + sheet(from, from + size, dice.between(0.16, 0.32)), stations, seed, passed(0, 0), {thickness, 1500});
}

int main(int argc, char **argv) {
  EXPECT(argc == 3);
  for (int seed = 0; seed < std::atoi(argv[1]); seed++) {
    test_known_unseen_parts(seed);
    test_dust_is_not_a_sight_of_the_wall(23 + 23 * seed);  // The first two are among the dustiest.
    test_known_parts_that_are_a_thickness_out(seed);
  }

  for (int seed = 0; seed < std::atoi(argv[2]); seed++) {
    test_a_part_that_is_out_is_never_passed(seed);
    test_a_true_wall_passes_just_if_every_part_was_seen(seed);
    test_a_part_that_is_a_thickness_out_fails(seed);
    test_a_true_wall_passes_with_a_sheet_a_thickness_away(seed);
  }

  EXPECT(wrong_count == 0);
}
