// Tests the built library on simulated scans. Its arguments are the floor's bays each way, the
// scanner's rays to a turn, and the number of floors to try. One more has rectangular columns,
// and another has bands.
#include <chrono>
#include <cstdio>
#include <cstdlib>
#include <future>

#include "expect.hpp"
#include "floor.hpp"

using plumb::Point;
using scanner::dot;

static double distance(const plumb_Shape &shape, Point point) {
  if (shape.kind == plumb_Shape_plane) return std::abs(dot(point - shape.plane.center, shape.plane.normal));
  const plumb_Cylinder &cylinder = shape.cylinder;
  return std::abs(length(scanner::cross(point - cylinder.center, cylinder.axis)) - cylinder.radius);
}

static void expect_true_labels(const std::vector<Point> &points, const std::vector<int32_t> &labels,
                               const plumb::Report &report) {
  std::vector<int64_t> counts(report.surfaces.size());
  for (size_t i = 0; i < points.size(); i++) {
    if (labels[i] == plumb_unlabeled) continue;
    counts.at(labels[i])++;
    EXPECT(distance(report.surfaces[labels[i]].shape, points[i]) <= 0.01 + 1e-9);
  }

  for (size_t k = 0; k < counts.size(); k++) EXPECT(counts[k] == report.surfaces[k].point_count);
}

static bool is_on_scaffold(const Floor &floor, Point point) {
  return std::any_of(floor.solids.begin(), floor.solids.end(), [&](const scanner::Solid &solid) {
    if (solid.radius != Floor::tube_radius) return false;
    double along = std::clamp(dot(point - solid.corner, solid.side) / dot(solid.side, solid.side), 0.0, 1.0);
    return length(point - solid.corner - solid.side * along) < solid.radius + 0.005;
  });
}

// A tube may touch a surface, but no surface may be made mostly of tubes.
static void expect_no_scaffold_surface(const Floor &floor, const std::vector<Point> &points,
                                       const std::vector<int32_t> &labels, const plumb::Report &report) {
  std::vector<int64_t> votes(report.surfaces.size());
  for (size_t i = 0; i < points.size(); i += 37) {
    if (labels[i] != plumb_unlabeled) votes[labels[i]] += is_on_scaffold(floor, points[i]) ? 1 : -1;
  }

  for (int64_t vote : votes) EXPECT(vote <= 0);
}

static void test_a_floor_is_measured(int bays, int rays_per_turn, unsigned seed, Floor::Columns columns,
                                     double band = 0) {
  Floor floor(bays, seed, columns);
  std::vector<Point> points = scanner::scan(floor.solids, floor.stations, rays_per_turn, seed);
  std::vector<int32_t> labels(points.size(), 12345678);
  plumb_Settings settings = plumb_default_settings();
  settings.search.seed = seed;
  settings.criteria.foot_band = settings.criteria.head_band = band;

  auto start = std::chrono::steady_clock::now();
  plumb::Report report = plumb::check_floor(points, floor.design, settings, labels);
  std::chrono::duration<double> took = std::chrono::steady_clock::now() - start;
  expect_true_labels(points, labels, report);
  expect_no_scaffold_surface(floor, points, labels, report);
  EXPECT(report.findings.size() == floor.design.size());

  double lean_error = 0, offset_error = 0;
  size_t measured_count = 0;
  for (size_t i = 0; i < floor.design.size(); i++) {
    const plumb_Verdict &verdict = report.findings[i].verdict;
    if (verdict.kind == plumb_Verdict_unmeasured) continue;

    plumb_Measurement measured = verdict.kind == plumb_Verdict_passed ? verdict.passed : verdict.failed;
    lean_error = std::max(lean_error, error(measured.lean, floor.truths[i].lean));
    offset_error = std::max(offset_error, error(measured.offset, floor.truths[i].offset));
    measured_count++;
  }

  std::printf("%zu points, %zu surfaces, %zu of %zu members measured in %.1f s, to %.2f mm/m and %.2f mm\n",
              points.size(), report.surfaces.size(), measured_count, floor.design.size(), took.count(),
              lean_error * 1000, offset_error * 1000);

  EXPECT(lean_error < 0.0002 && offset_error < 0.001);
  EXPECT(report.findings[0].verdict.kind == plumb_Verdict_unmeasured);  // It's the wrapped column.
  EXPECT(measured_count * 4 >= floor.design.size() * 3);
}

static void test_the_seed_fixes_the_labels_on_any_threads() {
  Floor floor(1, 1);
  std::vector<Point> points = scanner::scan(floor.solids, floor.stations, 1000, 1);
  auto labels_from = [&](int32_t old_label) {
    std::vector<int32_t> labels(points.size(), old_label);
    plumb::check_floor(points, floor.design, plumb_default_settings(), labels);
    return labels;
  };

  std::vector<std::future<std::vector<int32_t>>> callers;
  for (int i = 0; i < 3; i++) callers.push_back(std::async(std::launch::async, labels_from, i));
  for (auto &caller : callers) caller.wait();

  plumb_limit_threads(1);
  std::vector<int32_t> alone = labels_from(-7);
  for (auto &caller : callers) EXPECT(caller.get() == alone);
}

static void test_bad_input_is_refused() {
  std::vector<int32_t> labels{7, 7};
  auto refusal = [&](std::vector<Point> points, plumb_Settings settings) -> std::string {
    try {
      plumb::check_floor(points, {}, settings, labels);
      return "";
    } catch (const std::invalid_argument &problem) {
      EXPECT(labels == std::vector<int32_t>(2, 7));
      return problem.what();
    }
  };

  EXPECT(refusal({}, plumb_default_settings()) == "there has to be one label for each point");
  EXPECT(refusal({{0, 0, 0}, {0, NAN, 0}}, plumb_default_settings()).find("point 1 isn't finite") == 0);
  EXPECT(refusal({{0, 0, 0}, {0, 0, 0}}, plumb_Settings{}).find("the search needs") == 0);

  labels.clear();
  EXPECT(refusal({}, plumb_default_settings()) == "");
}

int main(int argc, char **argv) {
  EXPECT(argc == 4);
  for (int seed = 1; seed <= std::atoi(argv[3]); seed++) {
    test_a_floor_is_measured(std::atoi(argv[1]), std::atoi(argv[2]), seed, Floor::round);
  }

  test_a_floor_is_measured(std::atoi(argv[1]), std::atoi(argv[2]), 1, Floor::rectangular);
  test_a_floor_is_measured(std::atoi(argv[1]), std::atoi(argv[2]), 1, Floor::round, 0.5);

  test_bad_input_is_refused();
  test_the_seed_fixes_the_labels_on_any_threads();
}
