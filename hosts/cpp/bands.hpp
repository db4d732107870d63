// A member of any kind with what stands in its bands, and how the tests scan it and check it.
#pragma once

#include <string>

#include "expect.hpp"

using plumb::Point;

constexpr double height = 3.2;
constexpr Point east{1, 0, 0}, north{0, 1, 0}, up{0, 0, 1};

enum Kind { round_column, square_column, wall };
constexpr Kind all_three[] = {round_column, square_column, wall};

struct Bands { double foot, head; };

// It's designed at (0, 0). `foot` is where it stands at level 0.
struct Built {
  Kind kind;
  Point foot{}, lean{};

  plumb_Member design(double bottom = 0, double top = height) const {
    if (kind == round_column) return plumb::column({{0, 0}, 0.3, bottom, top});
    if (kind == square_column) return plumb::rectangle({{0, 0}, 0.45, 0.45, 0, bottom, top});
    return plumb::wall({{-3, 0}, {3, 0}, 0.25, bottom, top});
  }

  Point station() const { return kind == wall ? Point{0, 4, 1.5} : Point{3, 3, 1.5}; }

  // Returns it between two levels, and this much stouter all round.
  Solids part(double from, double to, double stouter = 0) const {
    Point start = foot + (lean + up) * from, rise = (lean + up) * (to - from);
    if (kind == round_column) return {scanner::tube(start, rise, 0.3 + stouter)};

    Point half = (kind == wall ? Point{3, 0.125, 0} : Point{0.225, 0.225, 0}) + (east + north) * stouter;
    return box(start - half, east * (2 * half.x), north * (2 * half.y), rise);
  }

  Solids whole() const { return part(0, height); }
  Solids casing(double from, double to) const { return part(from, to, 0.018); }
  Solids cased_at_both_ends() const { return whole() + casing(0, 0.4) + casing(2.8, height); }
  Solids slipped(double level, Point slip) const { return part(0, level) + Built{kind, foot + slip, lean}.part(level, height); }
};

// A scan of one member, between a floor and a ceiling.
struct Scan {
  unsigned seed;
  std::vector<Point> points;
  std::vector<int32_t> labels;

  Scan(Kind kind, Solids solids, Point station, unsigned seed) : seed(seed) {
    Point half{kind == wall ? 3.5 : 0.9, 0.9, 0};
    for (double level : {0.0, height}) {
      solids.push_back(scanner::panel(up * level - half, east * (2 * half.x), north * (2 * half.y)));
    }

    points = scanner::scan(solids, {station}, 3000, seed);
    labels.resize(points.size());
  }

  Scan(Built built, const Solids &solids, unsigned seed) : Scan(built.kind, solids, built.station(), seed) {}

  plumb_Finding check(plumb_Member member, Bands bands = {}) {
    plumb_Settings settings = plumb_default_settings();
    settings.search.seed = seed;
    settings.criteria.foot_band = bands.foot;
    settings.criteria.head_band = bands.head;
    return plumb::check_floor(points, {member}, settings, labels).findings.at(0);
  }
};

inline bool is_passed(const plumb_Finding &finding) { return finding.verdict.kind == plumb_Verdict_passed; }
inline bool is_failed(const plumb_Finding &finding) { return finding.verdict.kind == plumb_Verdict_failed; }
inline bool is_unmeasured(const plumb_Finding &finding) { return finding.verdict.kind == plumb_Verdict_unmeasured; }

inline plumb_Measurement measurement(const plumb_Finding &finding) {
  return is_passed(finding) ? finding.verdict.passed : finding.verdict.failed;
}

inline bool has_figures(const plumb_Finding &finding, Built built, double lean_margin, double offset_margin) {
  return !is_unmeasured(finding) && error(measurement(finding).lean, built.lean) <= lean_margin &&
         error(measurement(finding).offset, built.foot) <= offset_margin;
}

inline int wrong_count = 0;

inline void report(const std::string &name, Kind kind, unsigned seed, const plumb_Finding &finding, bool is_right) {
  static const char *kinds[] = {"a round column", "a square column", "a wall"};
  std::printf("%s %s, seed %u: ", kinds[kind], name.c_str(), seed);
  if (is_unmeasured(finding)) {
    std::printf(finding.verdict.unmeasured == plumb_Reason_irregular ? "irregular" : "unseen");
  } else {
    auto [lean, offset] = measurement(finding);
    std::printf("%s at %.2f mm/m and %.1f mm", is_passed(finding) ? "passed" : "failed", lean.amount * 1000,
                offset.amount * 1000);
  }

  std::puts(is_right ? "" : ", which is WRONG");
  wrong_count += !is_right;
}
