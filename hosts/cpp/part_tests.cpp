// Tests the built library on simulated scans of a 12 m wall with a part that's hidden, or is out of
// reach. Its argument is the number of seeds for the known walls.
#include "walls.hpp"

constexpr Point from_north{6, 3, 0}, from_south{6, -3, 0};

static Solids props(double first, double pitch, double y) {
  Solids solids;
  for (double x = first; x < wall_length; x += pitch) solids.push_back(scanner::tube({x, y, 0}, {0, 0, height}, 0.024));
  return solids;
}

static Solids screen(double from, double to, double y, double top = height) {
  return {scanner::panel({from, y, 0}, {to - from, 0, 0}, {0, 0, top})};
}

static Solids with_opening(double from, double to, double head) {
  return pour(0, from) + pour(to, wall_length) +
         box({from, -thickness / 2, head}, {to - from, 0, 0}, north * thickness, {0, 0, height - head});
}

static void test_known_unseen_parts(unsigned seed) {
  Solids out_of_reach = pour(0, 9) + pour(9, 12, 0, 0.12);
  check("3 m is out of reach", out_of_reach, {from_north}, seed, not_passed);
  check("3 m is out of reach", out_of_reach, {from_north, from_south}, seed, not_passed);

  Solids row = props(0.2, 0.6, 0.25), propped = pour(0, 10) + pour(10, 12, 0, -0.04) + row;
  const Point west{3, 1.5, 0}, east{11, 3, 0};
  const Setup coarse{thickness, 1500};
  check("2 m is out, behind props", propped, {west}, seed, not_passed, coarse);
  check("2 m is out, behind props", propped, {west, east}, seed, failed(0, -0.04), coarse);
  check("it's true, behind props", pour(0, 12) + row, {west, east}, seed, passed(0, 0), coarse);

  Solids screened = pour(0, 12) + screen(5, 7, 1);
  check("a screen hides 3 m", screened, {from_north}, seed, not_passed);
  check("a screen hides 3 m", screened, {from_north, from_south}, seed, passed(0, 0));
  check("it has an opening", with_opening(4, 7, 2.4), {{3, 3, 0}}, seed, passed(0, 0));
}

int main(int argc, char **argv) {
  EXPECT(argc == 2);
  for (int seed = 0; seed < std::atoi(argv[1]); seed++) test_known_unseen_parts(seed);

  EXPECT(wrong_count == 0);
}
