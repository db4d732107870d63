// A 12 m wall that's cast in pours, and how the tests scan it and check its verdict.
#pragma once

#include <string>

#include "expect.hpp"

using plumb::Point;

constexpr double wall_length = 12, thickness = 0.25, height = 3.2;
constexpr Point north{0, 1, 0};

// The four sides and the top of a slab that runs east. `south` is where its south face's foot is.
inline Solids slab(double from, double to, double south, double depth, Point rise) {
  Point corner{from, south, 0}, along{to - from, 0, 0}, across = north * depth;
  return {scanner::panel(corner, along, rise), scanner::panel(corner + across, along, rise),
          scanner::panel(corner, across, rise), scanner::panel(corner + along, across, rise),
          scanner::panel(corner + rise, along, across)};
}

// A length of the wall. Its lean and offset are toward the north.
inline Solids pour(double from, double to, double lean = 0, double offset = 0) {
  return slab(from, to, offset - thickness / 2, thickness, Point{0, lean, 1} * height);
}

// An upright sheet that's 20 mm thick and 2.4 m high, this far clear of the north face.
inline Solids sheet(double from, double to, double clearance) {
  return slab(from, to, thickness / 2 + clearance, 0.02, {0, 0, 2.4});
}

struct Setup {
  double thickness = ::thickness;
  int rays_per_turn = 3000;
};

inline plumb_Finding finding_on(Solids solids, std::vector<Point> stations, unsigned seed, Setup setup) {
  for (double level : {0.0, height}) solids.push_back(scanner::panel({-1, -4, level}, {14, 0, 0}, {0, 8, 0}));
  for (Point &station : stations) station.z = 1.5;

  std::vector<Point> points = scanner::scan(solids, stations, setup.rays_per_turn, seed);
  std::vector<int32_t> labels(points.size());
  plumb_Settings settings = plumb_default_settings();
  settings.search.seed = seed;
  plumb_Member wall = plumb::wall({{0, 0}, {wall_length, 0}, setup.thickness, 0, height});
  return plumb::check_floor(points, {wall}, settings, labels).findings.at(0);
}

// What a wall's verdict has to be. The figures are toward the north.
struct Answer {
  decltype(plumb_Verdict::kind) kind;
  double lean, lean_margin, offset, offset_margin;
  bool is_any_but_passed = false;

  // If a part is unseen, the place that's given for it has to be between these.
  double unseen_from = 0, unseen_to = 0;
};

constexpr Answer irregular{plumb_Verdict_unmeasured, 0, 0, 0, 0};
constexpr Answer not_passed{plumb_Verdict_unmeasured, 0, 0, 0, 0, true};
inline Answer unseen(double from, double to) { return {plumb_Verdict_unmeasured, 0, 0, 0, 0, false, from, to}; }
inline Answer passed(double lean, double offset) { return {plumb_Verdict_passed, lean, 0.0002, offset, 0.001}; }
inline Answer failed(double lean, double offset, double lean_margin = 0.0005) {
  return {plumb_Verdict_failed, lean, lean_margin, offset, 0.002};
}

inline bool is_right(const plumb_Finding &finding, Answer answer) {
  const plumb_Verdict &verdict = finding.verdict;
  if (verdict.kind == plumb_Verdict_unmeasured) {
    std::printf("unmeasured");
    auto [has_place, place] = finding.unseen_at;
    if (has_place) std::printf(", for a part at %.2f", place);
    if (answer.is_any_but_passed) return true;
    if (answer.unseen_to > 0) {
      return verdict.unmeasured == plumb_Reason_part_unseen && has_place && answer.unseen_from < place &&
             place < answer.unseen_to;
    }

    return answer.kind == plumb_Verdict_unmeasured && verdict.unmeasured == plumb_Reason_irregular;
  }

  bool is_passed = verdict.kind == plumb_Verdict_passed;
  auto [lean, offset] = is_passed ? verdict.passed : verdict.failed;
  std::printf("%s at %.2f mm/m and %.1f mm", is_passed ? "passed" : "failed", lean.amount * 1000, offset.amount * 1000);
  if (answer.is_any_but_passed) return !is_passed;
  return verdict.kind == answer.kind && error(lean, north * answer.lean) < answer.lean_margin &&
         error(offset, north * answer.offset) < answer.offset_margin;
}

inline int wrong_count = 0;

inline void check(const std::string &name, const Solids &solids, const std::vector<Point> &stations,
                  unsigned seed, Answer answer, Setup setup = {}) {
  std::printf("%s, seed %u, from", name.c_str(), seed);
  for (Point station : stations) std::printf(" (%.3g, %.3g)", station.x, station.y);
  std::printf(": ");

  bool is_wrong = !is_right(finding_on(solids, stations, seed, setup), answer);
  std::puts(is_wrong ? ", which is WRONG" : "");
  wrong_count += is_wrong;
}

// Half of them are close to one end of the wall, which leaves the other end thinly scanned.
inline Point station(Dice &dice, double side) {
  if (dice.toss()) return {dice.between(0, wall_length), side * dice.between(1, 3.8), 0};
  return {dice.toss() ? dice.between(0, 2) : dice.between(10, 12), side * dice.between(1, 1.5), 0};
}
