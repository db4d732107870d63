// Tests the built library on simulated scans of members whose top has slipped, and of straight ones
// that might look so. A scanner's points thin out with range, so from close by, the top has few of
// them. Its arguments are the number of seeds for the known members, and of each kind to draw.
#include <string>

#include "expect.hpp"

using plumb::Point;

constexpr double height = 3.2;

struct Scene {
  std::string name;
  plumb_Member design;
  Solids solids;
  std::vector<Point> other_stations = {};
  double resolution = plumb_default_settings().search.resolution;
};

static plumb_Verdict verdict_on(Scene scene, Point station, int rays_per_turn, unsigned seed) {
  for (double level : {0.0, height}) scene.solids.push_back(scanner::panel({-1, -0.6, level}, {10, 0, 0}, {0, 1.2, 0}));
  station.z = 1.5;
  scene.other_stations.push_back(station);

  std::vector<Point> points = scanner::scan(scene.solids, scene.other_stations, rays_per_turn, seed);
  std::vector<int32_t> labels(points.size());
  plumb_Settings settings = plumb_default_settings();
  settings.search.seed = seed;
  settings.search.resolution = scene.resolution;
  std::printf("%s, seed %u, from (%.3g, %.3g): ", scene.name.c_str(), seed, station.x, station.y);
  return plumb::check_floor(points, {scene.design}, settings, labels).findings.at(0).verdict;
}

static int wrong_count = 0;

static void report(const plumb_Verdict &verdict, bool is_right) {
  if (verdict.kind == plumb_Verdict_unmeasured) {
    std::printf(verdict.unmeasured == plumb_Reason_irregular ? "irregular" : "unseen");
  } else if (verdict.kind == plumb_Verdict_passed) {
    std::printf("passed at %.2f mm/m", verdict.passed.lean.amount * 1000);
  } else {
    std::printf("failed at %.2f mm/m", verdict.failed.lean.amount * 1000);
  }

  std::puts(is_right ? "" : ", which is WRONG");
  wrong_count += !is_right;
}

static bool is_irregular(const plumb_Verdict &verdict) {
  return verdict.kind == plumb_Verdict_unmeasured && verdict.unmeasured == plumb_Reason_irregular;
}

static void expect_caught(const plumb_Verdict &verdict) {
  report(verdict, is_irregular(verdict) || verdict.kind == plumb_Verdict_failed);
}

// The lean of the line that best fits a member from end to end, for each meter that its top slips.
static double lean_per_slip(double top) { return 6 * top * (height - top) / std::pow(height, 3); }

static std::string describe(std::string member, double top, Point slip) {
  return member + " whose top " + std::to_string(top) + " slipped " + std::to_string(length(slip));
}

static Scene column(double radius, double top, Point slip) {
  Point joint{0, 0, height - top};
  return {describe("a column", top, slip), plumb::column({{0, 0}, radius, 0, height}),
          {scanner::tube({0, 0, 0}, joint, radius), scanner::tube(joint + slip, {0, 0, top}, radius)}};
}

static void test_a_known_column_has_one_lean_from_anywhere(unsigned seed) {
  Point slip{0, 0.02, 0};
  for (double x : {3.0, 1.2}) {
    plumb_Verdict verdict = verdict_on(column(0.3, 0.5, slip), {x, 0, 0}, 3000, seed);
    report(verdict, verdict.kind == plumb_Verdict_failed && error(verdict.failed.lean, slip * lean_per_slip(0.5)) < 0.0005);
  }
}

// A slip that makes a lean of at least 3 mm/m. Half are small, and so are hard to tell from the rest.
static double draw_slip(Dice &dice, double top) {
  return dice.between(0.003 / lean_per_slip(top), dice.toss() ? 0.025 : 0.06);
}

static void test_a_column_with_a_slipped_top_is_caught(unsigned seed) {
  Dice dice{std::mt19937(seed)};
  double radius = dice.between(0.15, 0.5), top = dice.toss() ? 0.5 : dice.between(0.4, 1.5);
  double angle = dice.between(0, 2 * M_PI);
  Point slip = Point{std::cos(angle), std::sin(angle), 0} * draw_slip(dice, top);
  Point station{radius + (dice.toss() ? dice.between(0.8, 1.2) : dice.between(1, 5)), 0, 0};
  expect_caught(verdict_on(column(radius, top, slip), station, 3000, seed));
}

// However far a top has slipped, it's the column's while any of it rests on the column.
static void test_a_column_with_a_dislodged_top_is_not_passed(unsigned seed) {
  Dice dice{std::mt19937(seed)};
  double radius = dice.between(0.1, 0.4), top = dice.between(0.4, 1.2), angle = dice.between(0, 2 * M_PI);
  Point slip = Point{std::cos(angle), std::sin(angle), 0} * dice.between(0.06, 2 * radius - 0.02);
  plumb_Verdict verdict = verdict_on(column(radius, top, slip), {3 * radius + dice.between(1, 5), 0, 0}, 3000, seed);
  report(verdict, verdict.kind != plumb_Verdict_passed);
}

// What stands beside a column mustn't be taken for a part of it that has slipped. It stands
// clear of the leaning column by more than max_distance, since anything nearer is labeled as column.
static void test_a_straight_column_passes_among_clutter(unsigned seed) {
  Dice dice{std::mt19937(seed)};
  double radius = dice.between(0.15, 0.5), clear = radius + dice.between(0.02, 0.04);
  Point lean{dice.between(-0.0016, 0.0016), dice.between(-0.0016, 0.0016), 0};
  Solids clutter[] = {
      {scanner::tube({clear + 0.024, -1, 0.5}, {0, 2, 0}, 0.024), scanner::tube({clear + 0.024, -1, 2.5}, {0, 2, 0}, 0.024)},
      {scanner::panel({clear, -0.15, dice.between(0, 2.4)}, {0, 0.3, 0}, {0, 0, 0.8})},
      {scanner::tube({0, 0, 0}, {0, 0, dice.between(0.3, 0.9)}, clear + 0.12 * radius)},
  };

  Scene scene{"a straight column", plumb::column({{0, 0}, radius, 0, height}), clutter[seed % 3]};
  scene.solids.push_back(scanner::tube({0, 0, 0}, (lean + Point{0, 0, 1}) * height, radius));
  plumb_Verdict verdict = verdict_on(scene, {radius + dice.between(1.2, 4), 0, 0}, 3000, seed);
  report(verdict, verdict.kind == plumb_Verdict_passed && error(verdict.passed.lean, lean) < 0.0002);
}

// A column's lean is its axis's, whether it tapers or has a thin wrapping at either end. One side
// may be too little to tell by, and two opposite sides are enough.
static void test_a_change_of_girth_is_not_a_lean(unsigned seed) {
  Dice dice{std::mt19937(seed)};
  bool is_out = dice.toss(), is_tapered = dice.toss(), is_stouter_below = dice.toss();
  double radius = dice.between(0.15, 0.5), extra = dice.between(0.002, 0.008), joint = dice.between(0.1, 0.9);
  double angle = dice.between(0, 2 * M_PI);
  Point lean = Point{std::cos(angle), std::sin(angle), 0} * (is_out ? dice.between(0.003, 0.005) : dice.between(0, 0.002));

  Scene scene{is_tapered ? "a tapered column" : "a wrapped column", plumb::column({{0, 0}, radius, 0, height}), {}};
  constexpr int lifts = 12;
  Point rise = (lean + Point{0, 0, 1}) * (height / lifts);
  for (int i = 0; i < lifts; i++) {
    double share = (is_stouter_below ? lifts - 1 - i : i) / (lifts - 1.0);
    scene.solids.push_back(scanner::tube(rise * i, rise, radius + extra * (is_tapered ? share : share > joint)));
  }

  auto is_right = [&](const plumb_Verdict &verdict, double margin) {
    return verdict.kind == (is_out ? plumb_Verdict_failed : plumb_Verdict_passed) &&
           error((is_out ? verdict.failed : verdict.passed).lean, lean) < margin;
  };

  Point station{radius + dice.between(1, 5), 0, 0};
  plumb_Verdict verdict = verdict_on(scene, station, 3000, seed);
  report(verdict, is_irregular(verdict) || is_right(verdict, 0.0008));

  scene.other_stations.push_back({-station.x, 0, 1.5});
  verdict = verdict_on(scene, station, 3000, seed);
  report(verdict, is_right(verdict, 0.0002));
}

// A wall that runs east, whose top has slipped north.
static Scene wall(double length, double top, double slip) {
  Point corner{0, -0.1, 0}, joint{0, 0, height - top}, across{0, 0.2, 0};
  return {describe("a wall of " + std::to_string(length), top, {0, slip, 0}),
          plumb::wall({{0, 0}, {length, 0}, 0.2, 0, height}),
          box(corner, {length, 0, 0}, across, joint) +
              box(corner + joint + Point{0, slip, 0}, {length, 0, 0}, across, {0, 0, top})};
}

static void test_a_known_wall_is_caught_from_anywhere(unsigned seed) {
  for (double y : {3.0, 1.2, -1.2}) expect_caught(verdict_on(wall(4, 0.5, 0.02), {2, y, 0}, 2400, seed));
}

// Half of them are under 2 m long, and so have no stretches.
static void test_a_wall_with_a_slipped_top_is_caught(unsigned seed) {
  Dice dice{std::mt19937(seed)};
  double length = dice.toss() ? dice.between(0.6, 2) : dice.between(2, 6);
  double top = dice.toss() ? 0.5 : dice.between(0.4, 1.2), slip = draw_slip(dice, top);
  if (dice.toss()) slip = -slip;
  Point station{dice.between(0, length), dice.toss() ? dice.between(0.7, 1.3) : dice.between(1, 5), 0};
  expect_caught(verdict_on(wall(length, top, slip), station, 2400, seed));
}

// A coarse search finds no plane in a small top, and leaves it as clutter or takes it for a cylinder.
static void test_a_coarse_search_does_not_lose_a_top(unsigned seed) {
  Dice dice{std::mt19937(seed)};
  double length = dice.between(0.4, 2.5), top = dice.between(0.4, 0.7), slip = draw_slip(dice, top);
  Scene scene = wall(length, top, dice.toss() ? slip : -slip);
  scene.resolution = dice.between(0.04, std::min(length / 8, 0.1));
  scene.name += ", at a resolution of " + std::to_string(scene.resolution);
  expect_caught(verdict_on(scene, {dice.between(0, length), dice.between(1.5, 8), 0}, 2400, seed));
}

// Adds a scan from the south, where a platform hides the top.
static Scene with_foot_of_other_face(Scene scene, double top) {
  double length = scene.design.wall.end.x;
  scene.solids.push_back(scanner::panel({-2, -1.2, height - top - 0.05}, {length + 4, 0, 0}, {0, 1.1, 0}));
  scene.other_stations.push_back({length / 2, -2.5, 1.5});
  scene.name += ", hidden from the south";
  return scene;
}

// What one face shows isn't undone by another that shows less. Half of the tops are bent over.
static void test_a_second_face_does_not_clear_a_wall(unsigned seed) {
  Dice dice{std::mt19937(seed)};
  double length = dice.between(0.3, 3), top = dice.between(0.5, 1.1), slip = draw_slip(dice, top);
  if (dice.toss()) slip = -slip;

  Scene scene = wall(length, top, slip);
  if (dice.toss()) {
    scene.name += " by bending";
    scene.solids = box({0, -0.1, 0}, {length, 0, 0}, {0, 0.2, 0}, {0, 0, height - top}) +
                   box({0, -0.1, height - top}, {length, 0, 0}, {0, 0.2, 0}, {0, 2 * slip, top});
  }

  Point station{dice.between(0, length), dice.between(1.5, 5), 0};
  expect_caught(verdict_on(with_foot_of_other_face(scene, top), station, 2400, seed));
}

// An 8 m wall whose top has slipped only from `from` to `to`.
static Scene long_wall(double from, double to, double top, double slip) {
  Point across{0, 0.2, 0};
  auto part = [&](double start, double end, double north) {
    return box({start, north - 0.1, height - top}, {end - start, 0, 0}, across, {0, 0, top});
  };

  return {describe("a wall from " + std::to_string(from) + " to " + std::to_string(to), top, {0, slip, 0}),
          plumb::wall({{0, 0}, {8, 0}, 0.2, 0, height}),
          box({0, -0.1, 0}, {8, 0, 0}, across, {0, 0, height - top}) + part(0, from, 0) + part(from, to, slip) + part(to, 8, 0)};
}

// From here, each line of the scan meets the top 0.15 m further along than it meets the rest.
static void test_a_slipped_stretch_is_caught_at_a_slant(unsigned seed) {
  expect_caught(verdict_on(long_wall(5, 7.4, 0.5, -0.024), {0.48, 0.99, 0}, 2400, seed));
}

// A line of the scan crosses the ledge under this top, and so is narrow and not flat, like a prop.
static void test_a_ledge_is_not_taken_for_a_prop() {
  expect_caught(verdict_on(long_wall(1.519207, 3.580968, 0.5, 0.0548), {7.7, 1.04, 0}, 2400, 58));
}

// Noise puts half of this top within max_distance of the rest, and half beyond.
static void test_a_slip_of_about_max_distance_is_caught(unsigned seed) {
  expect_caught(verdict_on(long_wall(1.35, 3.49, 0.84, -0.0095), {6.57, 3, 0}, 2400, seed));
}

static void test_a_stretch_with_a_slipped_top_is_caught(unsigned seed) {
  Dice dice{std::mt19937(seed)};
  double top = dice.toss() ? 0.5 : dice.between(0.4, 1.5), slip = draw_slip(dice, top);
  Point station{dice.between(0, 8), dice.toss() ? dice.between(0.7, 1.3) : dice.between(1, 5), 0};
  double from = dice.between(0.1, 5), size = dice.between(2, 2.2);

  // A top that's set back is partly hidden by the wall beside it, and the scan has to show 2 m.
  if (dice.toss()) {
    size += slip * 8 / (station.y - 0.1);
    slip = -slip;
  }

  expect_caught(verdict_on(long_wall(from, from + size, top, slip), station, 2400, seed));
}

int main(int argc, char **argv) {
  EXPECT(argc == 3);
  test_a_ledge_is_not_taken_for_a_prop();
  for (int seed : {16, 32, 46, 70, 180}) test_a_coarse_search_does_not_lose_a_top(seed);  // These tops aren't found as planes.
  for (int seed = 0; seed < std::atoi(argv[1]); seed++) {
    test_a_known_column_has_one_lean_from_anywhere(seed);
    test_a_known_wall_is_caught_from_anywhere(seed);
    test_a_slipped_stretch_is_caught_at_a_slant(seed);
    test_a_slip_of_about_max_distance_is_caught(seed);
  }

  for (int seed = 0; seed < std::atoi(argv[2]); seed++) {
    test_a_column_with_a_slipped_top_is_caught(seed);
    test_a_column_with_a_dislodged_top_is_not_passed(seed);
    test_a_straight_column_passes_among_clutter(seed);
    test_a_change_of_girth_is_not_a_lean(seed);
    test_a_wall_with_a_slipped_top_is_caught(seed);
    test_a_coarse_search_does_not_lose_a_top(seed);
    test_a_second_face_does_not_clear_a_wall(seed);
    test_a_stretch_with_a_slipped_top_is_caught(seed);
  }

  EXPECT(wrong_count == 0);
}
