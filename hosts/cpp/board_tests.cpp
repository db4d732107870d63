// Tests the built library on simulated scans of columns that have boards on them or near them. Its
// argument is the number of seeds for the known columns.
#include <string>

#include "expect.hpp"

using plumb::Point;

constexpr double height = 3.2;
constexpr Point east{1, 0, 0}, north{0, 1, 0};

// Its foot is where it was designed.
struct Column {
  double radius;
  Point lean;

  Point rise(double level) const { return (lean + Point{0, 0, 1}) * level; }
};

// It runs parallel to the column's axis, on the side that's `toward`.
struct Board {
  Point toward;
  double top, clearance = 0, width = 0.15, thickness = 0.006;

  Solids on(Column column) const {
    Point across{-toward.y, toward.x, 0};
    Point corner = toward * (column.radius + clearance) - across * (width / 2);
    return box(corner, across * width, toward * thickness, column.rise(top));
  }
};

static plumb_Verdict verdict_on(Column column, Solids solids, std::vector<Point> stations, unsigned seed) {
  solids.push_back(scanner::tube({0, 0, 0}, column.rise(height), column.radius));
  for (double level : {0.0, height}) solids.push_back(scanner::panel({-0.9, -0.9, level}, {1.8, 0, 0}, {0, 1.8, 0}));
  for (Point &station : stations) station.z = 1.5;

  std::vector<Point> points = scanner::scan(solids, stations, 3000, seed);
  std::vector<int32_t> labels(points.size());
  plumb_Settings settings = plumb_default_settings();
  settings.search.seed = seed;
  plumb_Member design = plumb::column({{0, 0}, column.radius, 0, height});
  return plumb::check_floor(points, {design}, settings, labels).findings.at(0).verdict;
}

static int wrong_count = 0;

enum Answer { measured, measured_or_not };

// If it's measured, its figures have to be the true ones, to 0.5 mm/m and 2 mm.
static void check(const std::string &name, Column column, const Solids &boards, const std::vector<Point> &stations,
                  unsigned seed, Answer answer) {
  plumb_Verdict verdict = verdict_on(column, boards, stations, seed);
  std::printf("%s, seed %u: ", name.c_str(), seed);

  bool is_right = answer == measured_or_not;
  if (verdict.kind == plumb_Verdict_unmeasured) {
    std::printf(verdict.unmeasured == plumb_Reason_irregular ? "irregular" : "unseen");
  } else {
    bool is_passed = verdict.kind == plumb_Verdict_passed;
    auto [lean, offset] = is_passed ? verdict.passed : verdict.failed;
    std::printf("%s, and out by %.2f mm/m and %.1f mm", is_passed ? "passed" : "failed",
                error(lean, column.lean) * 1000, offset.amount * 1000);
    is_right = error(lean, column.lean) < 0.0005 && offset.amount < 0.002;
  }

  std::puts(is_right ? "" : ", which is WRONG");
  wrong_count += !is_right;
}

static void test_known_columns(unsigned seed) {
  Column leaning{0.4, east * 0.003}, plumb{0.3, {}}, sound{0.4, east * 0.0015};
  check("a board touches a leaning column", leaning, Board{east, 1.5}.on(leaning), {{2, 0, 0}}, seed, measured_or_not);
  check("a board is near a plumb column", plumb, Board{north, 2.4, 0.005}.on(plumb), {{1.4, 1.4, 0}}, seed, measured_or_not);
  check("a board is well clear", sound, Board{east, 1.5, 0.03}.on(sound), {{2, 0, 0}}, seed, measured);
}

int main(int argc, char **argv) {
  EXPECT(argc == 2);
  for (int seed = 0; seed < std::atoi(argv[1]); seed++) test_known_columns(seed);

  EXPECT(wrong_count == 0);
}
