// Tests the built library on simulated scans of a 12 m wall that was cast in several pours. Its
// argument is the number of seeds to try.
#include <string>

#include "expect.hpp"

using plumb::Point;
using Solids = std::vector<scanner::Solid>;

constexpr double wall_length = 12, thickness = 0.25, height = 3.2;
constexpr Point north{0, 1, 0};

static Solids operator+(Solids some, const Solids &more) {
  some.insert(some.end(), more.begin(), more.end());
  return some;
}

// The four sides and the top of a slab that runs east. `south` is where its south face's foot is.
static Solids slab(double from, double to, double south, double depth, Point rise) {
  Point corner{from, south, 0}, along{to - from, 0, 0}, across = north * depth;
  return {scanner::panel(corner, along, rise), scanner::panel(corner + across, along, rise),
          scanner::panel(corner, across, rise), scanner::panel(corner + along, across, rise),
          scanner::panel(corner + rise, along, across)};
}

// A length of the wall. Its lean and offset are toward the north.
static Solids pour(double from, double to, double lean = 0, double offset = 0) {
  return slab(from, to, offset - thickness / 2, thickness, Point{0, lean, 1} * height);
}

// An upright sheet that's 20 mm thick and 2.4 m high, this far clear of the north face.
static Solids sheet(double from, double to, double clearance) {
  return slab(from, to, thickness / 2 + clearance, 0.02, {0, 0, 2.4});
}

static Solids twisted(double last_lean) {
  Solids solids;
  for (int i = 0; i < 120; i++) solids = solids + pour(i / 10.0, (i + 1) / 10.0, last_lean * (i + 0.5) / 120);
  return solids;
}

static plumb_Verdict verdict_on(Solids solids, std::vector<Point> stations, unsigned seed) {
  for (double level : {0.0, height}) solids.push_back(scanner::panel({-1, -4, level}, {14, 0, 0}, {0, 8, 0}));
  for (Point &station : stations) station.z = 1.5;

  std::vector<Point> points = scanner::scan(solids, stations, 3000, seed);
  std::vector<int32_t> labels(points.size());
  plumb_Settings settings = plumb_default_settings();
  settings.search.seed = seed;
  plumb_Member wall = plumb::wall({{0, 0}, {wall_length, 0}, thickness, 0, height});
  return plumb::check_floor(points, {wall}, settings, labels).findings.at(0).verdict;
}

// What a wall's verdict has to be. The figures are toward the north.
struct Answer {
  decltype(plumb_Verdict::kind) kind;
  double lean, lean_margin, offset, offset_margin;
};

constexpr Answer irregular{plumb_Verdict_unmeasured, 0, 0, 0, 0};
static Answer passed(double lean, double offset) { return {plumb_Verdict_passed, lean, 0.0002, offset, 0.001}; }
static Answer failed(double lean, double offset, double lean_margin = 0.0005) {
  return {plumb_Verdict_failed, lean, lean_margin, offset, 0.002};
}

static bool is_right(const plumb_Verdict &verdict, Answer answer) {
  if (verdict.kind == plumb_Verdict_unmeasured) {
    std::printf("unmeasured");
    return answer.kind == plumb_Verdict_unmeasured && verdict.unmeasured == plumb_Reason_irregular;
  }

  bool is_passed = verdict.kind == plumb_Verdict_passed;
  auto [lean, offset] = is_passed ? verdict.passed : verdict.failed;
  std::printf("%s at %.2f mm/m and %.1f mm", is_passed ? "passed" : "failed", lean.amount * 1000, offset.amount * 1000);
  return verdict.kind == answer.kind && error(lean, north * answer.lean) < answer.lean_margin &&
         error(offset, north * answer.offset) < answer.offset_margin;
}

static int wrong_count = 0;

static void check(const std::string &name, const Solids &solids, const std::vector<Point> &stations,
                  unsigned seed, Answer answer) {
  std::printf("%s, seed %u, from", name.c_str(), seed);
  for (Point station : stations) std::printf(" (%.3g, %.3g)", station.x, station.y);
  std::printf(": ");

  bool is_wrong = !is_right(verdict_on(solids, stations, seed), answer);
  std::puts(is_wrong ? ", which is WRONG" : "");
  wrong_count += is_wrong;
}

static void test_known_walls(unsigned seed) {
  // Each scan is from one or more stations.
  auto check_each = [&](const char *name, Solids solids, std::vector<std::vector<Point>> scans, Answer answer) {
    for (const std::vector<Point> &stations : scans) check(name, solids, stations, seed, answer);
  };

  const Point west{2, 2, 0}, middle{6, 3, 0}, east{10, 2, 0}, behind{6, -3, 0};
  check_each("half is 40 mm out", pour(0, 6) + pour(6, 12, 0, 0.04), {{west}, {east}, {west, behind}}, failed(0, 0.04));
  check_each("half leans 10 mm/m", pour(0, 6) + pour(6, 12, 0.01), {{west}}, failed(0.01, 0));
  check_each("half leans 5 mm/m", pour(0, 6) + pour(6, 12, 0.005), {{west}}, failed(0.005, 0));
  check_each("3 m leans 5 mm/m", pour(0, 9) + pour(9, 12, 0.005), {{middle}}, failed(0.005, 0));
  check_each("it twists", twisted(0.006), {{west}, {middle}, {east}}, failed(0.00525, 0, 0.00075));
  check_each("it's a little out", pour(0, 12, 0.002, 0.01), {{west}, {middle}, {east}}, passed(0.002, 0.01));
  check_each("a sheet is close", pour(0, 12) + sheet(9, 10.2, 0.03), {{west}, {middle}}, passed(0, 0));
  check_each("a hoarding is close", pour(0, 12) + sheet(9, 11, 0.03), {{west}}, irregular);
  check_each("a hoarding is out of reach", pour(0, 12) + sheet(8, 11, 0.11), {{west}}, passed(0, 0));

  // From here, the scan's lines on the last 4 m are 0.12 to 0.29 m apart, so no surface is found there.
  const Point close{1, 1, 0};
  check_each("the last 2 m is 40 mm out", pour(0, 10) + pour(10, 12, 0, 0.04), {{close}}, failed(0, 0.04));
  check_each("a sheet is close", pour(0, 12) + sheet(9, 10.2, 0.03), {{close}}, passed(0, 0));
}

int main(int argc, char **argv) {
  EXPECT(argc == 2);
  for (int seed = 0; seed < std::atoi(argv[1]); seed++) test_known_walls(seed);
  EXPECT(wrong_count == 0);
}
