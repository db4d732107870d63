// A rectangular column as it was built, and how the tests scan it and check its finding.
#pragma once

#include <optional>
#include <string>

#include "expect.hpp"

using plumb::Point;

constexpr double height = 3.2;
constexpr Point east{1, 0, 0}, north{0, 1, 0}, up{0, 0, 1};

inline Point at_degrees(double angle) { return {std::cos(angle * M_PI / 180), std::sin(angle * M_PI / 180), 0}; }

// Its faces are numbered counterclockwise, from the one that its width points to.
struct Built {
  double width, depth, angle = 0;
  Point foot{}, lean{};
  double chamfer = 0;

  plumb_Member design() const { return plumb::rectangle({{0, 0}, width, depth, angle, 0, height}); }

  Point outward(int face) const { return at_degrees(angle + 90 * face); }
  double across(int face) const { return face % 2 ? depth : width; }
  Point rise(double level) const { return (lean + up) * level; }

  // Returns a place at the foot, from the middle of a face.
  Point at(int face, double along, double out) const {
    return foot + outward(face) * (across(face) / 2 + out) + outward(face + 1) * along;
  }

  Point corner(int face) const { return at(face, across(face + 1) / 2, 0); }

  Solids solids(double from = 0, double to = height) const {
    Solids all;
    for (int face = 0; face < 4; face++) {
      double half = across(face + 1) / 2 - chamfer;
      Point start = at(face, -half, 0), end = at(face, half, 0), next = at(face, half + chamfer, -chamfer);
      all.push_back(scanner::panel(start + rise(from), end - start, rise(to - from)));
      if (chamfer > 0) all.push_back(scanner::panel(end + rise(from), next - end, rise(to - from)));
    }

    return all;
  }

  // It's solid between these levels, so that a top that has slipped has a ledge.
  Solids block(double from, double to) const {
    Point start = at(0, -depth / 2 + chamfer, -chamfer);
    Point a = outward(1) * (depth - 2 * chamfer), b = outward(2) * (width - 2 * chamfer);
    return solids(from, to) + Solids{scanner::panel(start + rise(from), a, b), scanner::panel(start + rise(to), a, b)};
  }
};

// Scans it between a floor and a ceiling, which reach this far.
inline std::vector<plumb_Finding> findings_on(const std::vector<plumb_Member> &design, Solids solids,
                                              std::vector<Point> stations, unsigned seed, double reach = 0.9) {
  for (double level : {0.0, height}) {
    solids.push_back(scanner::panel({-reach, -reach, level}, east * (2 * reach), north * (2 * reach)));
  }

  for (Point &station : stations) station.z = 1.5;
  std::vector<Point> points = scanner::scan(solids, stations, 3000, seed);
  std::vector<int32_t> labels(points.size());
  plumb_Settings settings = plumb_default_settings();
  settings.search.seed = seed;
  return plumb::check_floor(points, design, settings, labels).findings;
}

inline plumb_Finding finding_on(Built design, const Solids &solids, const std::vector<Point> &stations, unsigned seed) {
  return findings_on({design.design()}, solids, stations, seed).at(0);
}

inline bool is_passed(const plumb_Finding &finding) { return finding.verdict.kind == plumb_Verdict_passed; }
inline bool is_failed(const plumb_Finding &finding) { return finding.verdict.kind == plumb_Verdict_failed; }

inline bool is_unmeasured(const plumb_Finding &finding, std::optional<plumb_Reason> reason = {}) {
  return finding.verdict.kind == plumb_Verdict_unmeasured && (!reason || finding.verdict.unmeasured == *reason) &&
         !finding.twist.is_some && !finding.built_width.is_some && !finding.built_depth.is_some;
}

inline plumb_Measurement measurement(const plumb_Finding &finding) {
  return is_passed(finding) ? finding.verdict.passed : finding.verdict.failed;
}

// Whether it has the figures of what was built, to 0.5 mm/m, 2 mm and 0.3 degrees. The offset may be
// of any corner that's about as far out as the furthest. Only a size that's given is checked.
inline bool has_figures(const plumb_Finding &finding, Built design, Built built) {
  if (finding.verdict.kind == plumb_Verdict_unmeasured) return false;

  auto [lean, offset] = measurement(finding);
  double furthest = 0, nearest_error = INFINITY;
  for (int face = 0; face < 4; face++) {
    Point truth = built.corner(face) - design.corner(face);
    furthest = std::max(furthest, length(truth));
    nearest_error = std::min(nearest_error, error(offset, truth));
  }

  auto is_right = [](plumb_F64OrNone size, double truth) { return !size.is_some || std::abs(size.value - truth) < 0.002; };
  return error(lean, built.lean) < 0.0005 && nearest_error < 0.002 && std::abs(offset.amount - furthest) < 0.002 &&
         finding.twist.is_some && std::abs(finding.twist.value - (built.angle - design.angle)) < 0.3 &&
         is_right(finding.built_width, built.width) && is_right(finding.built_depth, built.depth);
}

inline int wrong_count = 0;

inline void report(const std::string &name, unsigned seed, const plumb_Finding &finding, bool is_right) {
  std::printf("%s, seed %u: ", name.c_str(), seed);
  if (finding.verdict.kind == plumb_Verdict_unmeasured) {
    std::printf(finding.verdict.unmeasured == plumb_Reason_irregular ? "irregular" : "unseen");
  } else {
    auto [lean, offset] = measurement(finding);
    std::printf("%s at %.2f mm/m and %.1f mm", is_passed(finding) ? "passed" : "failed", lean.amount * 1000,
                offset.amount * 1000);
  }

  std::printf(", with a girth of %.0f%%%s\n", finding.seen.girth * 100, is_right ? "" : ", which is WRONG");
  wrong_count += !is_right;
}
