// Tests the built library on simulated scans of members that have casings or slipped tops in their
// bands. Its arguments are the number of seeds, and a file to write a cased wall's scan to, for the
// site program.
#include <fstream>

#include "bands.hpp"

static void expect_measured(const std::string &name, Built built, unsigned seed, const plumb_Finding &finding,
                            decltype(plumb_Verdict::kind) kind) {
  report(name, built.kind, seed, finding, finding.verdict.kind == kind && has_figures(finding, built, 0.0003, 0.0007));
}

// A casing can upset the search for a round column, which may then be unmeasured for one seed.
static int upset_count = 0;

static void test_a_true_member_passes_between_its_casings(Kind kind, unsigned seed) {
  Built built{kind};
  Scan scan(built, built.cased_at_both_ends(), seed);
  plumb_Finding finding = scan.check(built.design());
  report("is cased, with no bands", kind, seed, finding, is_unmeasured(finding));

  std::vector<int32_t> labels = scan.labels;
  finding = scan.check(built.design(), {0.5, 0.5});
  EXPECT(scan.labels == labels);
  if (kind == round_column && is_unmeasured(finding)) {
    report("is cased, and upsets the search", kind, seed, finding, ++upset_count == 1);
  } else {
    expect_measured("is cased", built, seed, finding, plumb_Verdict_passed);
  }
}

static void test_a_leaning_member_fails_between_its_casings(Kind kind, unsigned seed) {
  Built built{kind, {}, north * 0.004};
  plumb_Finding finding = Scan(built, built.cased_at_both_ends(), seed).check(built.design(), {0.5, 0.5});
  expect_measured("is cased, and leans", built, seed, finding, plumb_Verdict_failed);
}

static void test_the_offset_is_at_the_designed_bottom(Kind kind, unsigned seed) {
  for (bool is_sound : {true, false}) {
    Built built{kind, north * (is_sound ? 0.024 : 0.026), north * (is_sound ? 0.002 : -0.002)};
    Scan scan(built, built.whole() + built.casing(0, 0.9), seed);
    expect_measured("is about 25 mm out", built, seed, scan.check(built.design(), {1, 0}),
                    is_sound ? plumb_Verdict_passed : plumb_Verdict_failed);

    plumb_Finding by_hand = scan.check(built.design(1, height));
    report("is shortened by hand", kind, seed, by_hand, is_sound ? is_failed(by_hand) : is_passed(by_hand));
  }
}

static void test_a_stretch_fails_between_its_casings(unsigned seed) {
  auto pour = [](double from, double to, double offset) {
    auto part = [&](double bottom, double top, double out) {
      return box({from - out, offset - 0.125 - out, bottom}, east * (to - from + 2 * out), north * (0.25 + 2 * out),
                 up * (top - bottom));
    };

    return part(0, height, 0) + part(0, 0.4, 0.018) + part(2.8, height, 0.018);
  };

  Built stretch{wall, north * 0.035};
  Scan scan(stretch, pour(-3, 0.5, 0) + pour(0.5, 3, 0.035), seed);
  expect_measured("has a stretch that's out", stretch, seed, scan.check(stretch.design(), {0.5, 0.5}),
                  plumb_Verdict_failed);
}

static void test_a_slipped_top_is_ignored_only_in_the_band(Kind kind, unsigned seed) {
  Built built{kind};
  auto check = [&](double level) {
    return Scan(built, built.slipped(level, north * 0.03), seed).check(built.design(), {0, 0.5});
  };

  expect_measured("has slipped in the band", built, seed, check(2.8), plumb_Verdict_passed);
  plumb_Finding finding = check(2);
  report("has slipped below the band", kind, seed, finding, !is_passed(finding));
}

static void test_wide_bands_leave_nothing_and_bad_ones_are_refused(Kind kind, unsigned seed) {
  Built built{kind};
  Scan scan(built, built.whole(), seed);
  plumb_Finding finding = scan.check(built.design(), {2, 2});
  report("is all in its bands", kind, seed, finding,
         is_unmeasured(finding) && finding.verdict.unmeasured == plumb_Reason_not_found);

  std::vector<int32_t> labels(scan.points.size(), 77);
  scan.labels = labels;
  for (double bad : {-0.1, double(NAN), double(INFINITY)}) {
    for (Bands bands : {Bands{bad, 0}, Bands{0, bad}}) {
      std::string refusal;
      try {
        scan.check(built.design(), bands);
      } catch (const std::invalid_argument &problem) {
        refusal = problem.what();
      }

      EXPECT(refusal.find("a band has to be") != std::string::npos && scan.labels == labels);
    }
  }
}

static void write_cased_wall(const char *path) {
  Built built{wall};
  std::ofstream file(path);
  for (Point point : Scan(built, built.cased_at_both_ends(), 0).points) {
    file << point.x << ' ' << point.y << ' ' << point.z << '\n';
  }

  EXPECT(file.flush());
}

int main(int argc, char **argv) {
  EXPECT(argc == 3);
  write_cased_wall(argv[2]);
  for (int seed = 0; seed < std::atoi(argv[1]); seed++) {
    for (Kind kind : all_three) {
      test_a_true_member_passes_between_its_casings(kind, seed);
      test_a_leaning_member_fails_between_its_casings(kind, seed);
      test_the_offset_is_at_the_designed_bottom(kind, seed);
      test_a_slipped_top_is_ignored_only_in_the_band(kind, seed);
      test_wide_bands_leave_nothing_and_bad_ones_are_refused(kind, seed);
    }

    test_a_stretch_fails_between_its_casings(seed);
  }

  EXPECT(wrong_count == 0);
}
