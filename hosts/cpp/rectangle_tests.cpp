// Tests the built library on simulated scans of rectangular columns whose findings are known. Its
// argument is the number of seeds.
#include "rectangles.hpp"

const Built square{0.45, 0.45}, blade{0.9, 0.3};
const std::vector<Point> one_side{{3, 3, 0}}, both_sides{{3, 3, 0}, {-3, -3, 0}};

enum Sizes { no_sizes, both_sizes };

static void check(const std::string &name, Built design, Built built, const std::vector<Point> &stations,
                  unsigned seed, decltype(plumb_Verdict::kind) kind, Sizes sizes) {
  plumb_Finding finding = finding_on(design, built.solids(), stations, seed);
  bool has_sizes = sizes == both_sizes;
  report(name, seed, finding,
         finding.verdict.kind == kind && has_figures(finding, design, built) &&
             finding.built_width.is_some == has_sizes && finding.built_depth.is_some == has_sizes);
}

static void test_lean_is_one_amount(unsigned seed) {
  auto leaning = [](double each_way) { return Built{0.45, 0.45, 0, {}, {each_way, each_way, 0}, 0.02}; };
  check("it leans too far on the diagonal", square, leaning(0.0023), one_side, seed, plumb_Verdict_failed, no_sizes);
  check("it leans a little", square, leaning(0.0015), one_side, seed, plumb_Verdict_passed, no_sizes);
}

static void test_offset_is_one_amount_however_it_is_designed(unsigned seed) {
  for (Built design : {Built{0.6, 0.3, 30}, Built{0.6, 0.3, 210}, Built{0.3, 0.6, 120}}) {
    Built far = design, near = design;
    far.foot = {0.018, 0.024, 0};
    near.foot = {0.012, 0.016, 0};
    check("it's 30 mm out", design, far, {{1, 4, 0}}, seed, plumb_Verdict_failed, no_sizes);
    check("it's 20 mm out", design, near, {{1, 4, 0}}, seed, plumb_Verdict_passed, no_sizes);
  }
}

static void test_it_has_to_be_seen_in_two_directions(unsigned seed) {
  Built leaning{0.9, 0.3, 0, {}, north * 0.005};
  for (Built built : {blade, leaning}) {
    plumb_Finding finding = finding_on(blade, built.solids(), {north * 4}, seed);
    report("one long face is seen", seed, finding,
           is_unmeasured(finding, plumb_Reason_one_direction) && std::abs(finding.seen.girth - 0.37) < 0.01);
  }

  check("a true one is seen twice", blade, blade, {north * 4, east * 4}, seed, plumb_Verdict_passed, no_sizes);
  check("a leaning one is seen twice", blade, leaning, {north * 4, east * 4}, seed, plumb_Verdict_failed, no_sizes);

  plumb_Finding finding = finding_on(square, square.solids(), {north * 4}, seed);
  report("one face of a square is seen", seed, finding, is_unmeasured(finding, plumb_Reason_too_little_girth));
}

static void test_a_twist_or_a_wrong_size_counts_against_it(unsigned seed) {
  check("it's turned 4 degrees", blade, {0.9, 0.3, 4}, both_sides, seed, plumb_Verdict_failed, both_sizes);
  check("it's turned 2 degrees back", blade, {0.9, 0.3, -2}, both_sides, seed, plumb_Verdict_passed, both_sizes);

  Built wide{0.49, 0.45, 0, east * -0.02};
  check("it's too wide", square, wide, both_sides, seed, plumb_Verdict_failed, both_sizes);
  plumb_Finding finding = finding_on(square, wide.solids(), one_side, seed);
  report("it's too wide, on the side that isn't seen", seed, finding,
         is_passed(finding) && has_figures(finding, square, square) && !finding.built_width.is_some &&
             !finding.built_depth.is_some);
}

static void test_something_else_is_not_passed(unsigned seed) {
  auto check = [&](const std::string &name, Built design, const Solids &solids) {
    plumb_Finding finding = finding_on(design, solids, both_sides, seed);
    report(name, seed, finding, !is_passed(finding));
  };

  check("it's the wrong way around", {0.6, 0.3}, Built{0.3, 0.6}.solids());
  check("it's a width out", square, Built{0.45, 0.45, 0, east * 0.45}.solids());
  check("it's round", square, {scanner::tube({}, up * height, 0.225)});
}

static void test_a_board_or_a_slipped_top_does_not_get_it_passed(unsigned seed) {
  Built leaning{0.45, 0.45, 0, {}, east * 0.003};
  Solids board = box({0.225, -0.15, 0}, north * 0.3, east * 0.006, leaning.rise(1.5));
  plumb_Finding finding = finding_on(square, leaning.solids() + board, one_side, seed);
  report("a board is on a leaning one", seed, finding,
         is_unmeasured(finding) || (is_failed(finding) && has_figures(finding, square, leaning)));

  Built top{0.45, 0.45, 0, east * 0.02};
  finding = finding_on(square, square.block(0, 2.7) + top.block(2.7, height), one_side, seed);
  report("its top has slipped", seed, finding, is_unmeasured(finding, plumb_Reason_irregular));
}

static void test_a_flush_wall_is_not_measured_in_its_place(unsigned seed) {
  plumb_Member wall = plumb::wall({{0.225, 0.1}, {5, 0.1}, 0.25, 0, height});
  for (Built built : {square, Built{0.45, 0.45, 0, {}, north * 0.004}}) {
    Solids solids = built.solids() + box({0.225, -0.025, 0}, east * 4.775, north * 0.25, up * height);
    auto findings = findings_on({square.design(), wall}, solids, {{-2, 3, 0}}, seed, 1.5);
    report("it's flush with a wall", seed, findings[0],
           has_figures(findings[0], square, built) && is_passed(findings[0]) == (length(built.lean) == 0));
    report("the wall that it's flush with", seed, findings[1], is_passed(findings[1]) && !findings[1].twist.is_some);
  }
}

// In each, two neighboring faces are just where they're designed.
static void test_it_is_not_passed_if_the_scan_shows_its_inside(unsigned seed) {
  auto check = [&](const std::string &name, const Solids &solids, const std::vector<Point> &stations) {
    plumb_Finding finding = finding_on(square, solids, stations, seed);
    report(name, seed, finding, is_unmeasured(finding, plumb_Reason_irregular));
  };

  Solids wall = box({-0.225, -0.025, 0}, east * 2, north * 0.25, up * height);
  check("there's only the end of a wall", wall, {{-2, 3, 0}, {-2, -3, 0}});
  check("it's far too narrow", Built{0.3, 0.45, 0, east * 0.075}.solids(), both_sides);
}

int main(int argc, char **argv) {
  EXPECT(argc == 2);
  for (int seed = 0; seed < std::atoi(argv[1]); seed++) {
    test_lean_is_one_amount(seed);
    test_offset_is_one_amount_however_it_is_designed(seed);
    test_it_has_to_be_seen_in_two_directions(seed);
    test_a_twist_or_a_wrong_size_counts_against_it(seed);
    test_something_else_is_not_passed(seed);
    test_a_board_or_a_slipped_top_does_not_get_it_passed(seed);
    test_a_flush_wall_is_not_measured_in_its_place(seed);
    test_it_is_not_passed_if_the_scan_shows_its_inside(seed);
  }

  EXPECT(wrong_count == 0);
}
