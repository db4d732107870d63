// Tests the built library on drawn rectangular columns, with what's on and near them on site. Its
// arguments are the first seed, and the number of each kind to draw.
#include "rectangles.hpp"

enum Kind { usual, as_designed, wrong_size, narrow };

// A column, and scanners that each see two of its faces well.
struct Draw {
  Dice dice;
  Built design{}, built{};
  std::vector<Point> stations;

  explicit Draw(unsigned seed, Kind kind = usual) : dice{std::mt19937(seed)} {
    double least = kind == narrow ? 0.15 : 0.2, most = kind == narrow ? 0.2 : 0.6;
    design = {dice.between(least, dice.toss() ? most : 1.2), dice.between(least, most), dice.between(-360, 360)};
    built = design;
    if (kind == wrong_size) {
      built.width += dice.between(-0.06, 0.06);
      built.depth += dice.between(-0.06, 0.06);
    }

    built.lean = at_degrees(dice.between(0, 360)) * dice.between(0, 0.005);
    built.foot = at_degrees(dice.between(0, 360)) * dice.between(0, dice.toss() ? 0.015 : 0.05);
    built.angle += dice.toss() ? 0 : dice.between(-2, 2);
    built.chamfer = dice.toss() ? 0 : dice.toss() ? 0.025 : dice.between(0.01, 0.025);
    if (kind == as_designed) built = {design.width, design.depth, design.angle, {}, {}, built.chamfer};

    // A wrong size only shows from both sides.
    add_station(0);
    if (kind == wrong_size) {
      add_station(2);
    } else if (dice.toss() && dice.toss()) {
      add_station(dice.random() % 4);
    }
  }

  // It faces the corner between this face and the next.
  void add_station(int face) {
    double range = dice.between(0.8, dice.toss() ? 3 : 7);
    stations.push_back(built.corner(face) + at_degrees(built.angle + 90 * face + dice.between(25, 65)) * range);
  }

  plumb_Finding scan(const Solids &solids, unsigned seed) const {
    return findings_on({design.design()}, solids, stations, seed).at(0);
  }

  bool is_right(const plumb_Finding &finding) const { return has_figures(finding, design, built); }

  // Half of them are thin, and half touch the face. Some of the face shows beside it or above it.
  Solids board(int face, double clearance) {
    double side = built.across(face + 1), thickness = dice.between(0.003, dice.toss() ? 0.007 : 0.025);
    double top = dice.toss() && dice.toss() ? height : dice.between(0.3, 3);
    double bottom = dice.toss() && dice.toss() ? dice.between(0, top - 0.2) : 0;
    double width = dice.between(0.04, top == height ? 0.5 * side : dice.toss() ? 0.2 : 1.3 * side);
    double kick = dice.toss() && dice.toss() ? dice.between(0, 0.1) : 0;
    double shift = dice.toss() ? 0 : side * dice.between(-0.5, 0.5);
    return box(built.at(face, shift - width / 2, clearance + kick) + built.rise(bottom), built.outward(face + 1) * width,
               built.outward(face) * thickness, built.rise(top - bottom) - built.outward(face) * kick);
  }
};

static void test_a_bare_column_is_measured(unsigned seed, Kind kind) {
  Draw draw(seed, kind);
  plumb_Finding finding = draw.scan(draw.built.solids(), seed);
  report("it's bare", seed, finding, draw.is_right(finding));
}

static void test_boards_do_not_change_the_figures(unsigned seed) {
  Draw draw(seed);
  Dice &dice = draw.dice;
  Solids solids = draw.built.solids();
  for (int count = dice.toss() ? 1 : 2 + dice.toss(); count > 0; count--) {
    int face = dice.random() % 2;
    solids = solids + draw.board(face, dice.toss() ? 0 : dice.between(0, dice.toss() ? 0.015 : 0.12));
  }

  plumb_Finding finding = draw.scan(solids, seed);
  report("it has boards", seed, finding, is_unmeasured(finding) || draw.is_right(finding));
}

static void test_props_do_not_change_the_figures(unsigned seed, Kind kind) {
  Draw draw(seed, kind);
  Dice &dice = draw.dice;
  Solids solids = draw.built.solids();
  for (int count = 1 + dice.random() % 5; count > 0; count--) {
    int face = dice.random() % 4;
    double out = 0.024 + (dice.toss() ? 0 : dice.between(0, 0.15)), half = draw.built.across(face + 1) / 2;
    Point foot = draw.built.at(face, dice.between(-half, half), out), rise = draw.built.rise(height);
    if (dice.toss() && dice.toss()) {
      solids.push_back(scanner::tube(draw.built.at(face, -1, out) + rise * dice.between(0, 1), draw.built.outward(face + 1) * 2, 0.024));
    } else {
      Point kick = draw.built.outward(face) * (dice.toss() ? 0 : dice.between(0, 1));
      solids.push_back(scanner::tube(foot + kick, rise - kick, 0.024));
    }
  }

  plumb_Finding finding = draw.scan(solids, seed);
  report("it has props", seed, finding, is_unmeasured(finding) || draw.is_right(finding));
}

// It slips by enough to make a lean of 3 mm/m from end to end, and stays within reach.
static void test_a_top_that_has_slipped_is_not_passed(unsigned seed) {
  Draw draw(seed);
  Dice &dice = draw.dice;
  Built rest = draw.design;
  rest.chamfer = draw.built.chamfer;

  double length = dice.between(0.4, dice.toss() ? 0.8 : 2.4);
  double least = 0.003 * std::pow(height, 3) / (6 * length * (height - length));
  Built top = rest;
  top.foot = at_degrees(dice.between(0, 360)) * dice.between(least, dice.toss() ? 1.3 * least : 0.095);
  plumb_Finding finding = draw.scan(rest.block(0, height - length) + top.block(height - length, height), seed);
  report("its top has slipped", seed, finding, !is_passed(finding));
}

// The wall is true. It's flush with a side of the column as designed, or nearly, or anywhere across
// it, and may carry on from the far face.
static Solids in_a_wall(Draw &draw) {
  Dice &dice = draw.dice;
  Built design = draw.design;
  int face = dice.random() % 4;
  double side = design.across(face + 1), thickness = std::min(side, dice.between(0.15, 0.3));
  double setback = dice.toss() ? 0 : dice.toss() ? dice.between(-0.01, 0.04) : dice.between(0, side - thickness);
  double way = dice.toss() ? 1 : -1;

  Solids solids = draw.built.solids();
  for (int end = 0, ends = 1 + dice.toss(); end < ends; end++, face += 2, way = -way) {
    // It reaches the column all the way up.
    Point outward = design.outward(face), along = design.outward(face + 1) * way;
    double start = 0;
    for (Point corner : {draw.built.corner(face), draw.built.corner(face + 3)}) {
      for (double level : {0.0, height}) {
        start = std::min(start, scanner::dot(corner + draw.built.rise(level), outward) - design.across(face) / 2);
      }
    }

    solids = solids + box(design.at(face, way * (side / 2 - setback), start), outward * 1.2, along * -thickness, up * height);
  }

  return solids;
}

static void test_a_wall_is_not_measured_in_its_place(unsigned seed) {
  Draw draw(seed);
  plumb_Finding finding = draw.scan(in_a_wall(draw), seed);
  report("it's built into a wall", seed, finding, is_unmeasured(finding) || draw.is_right(finding));
}

// The wall may hide too much of it.
static void test_a_wall_does_not_make_a_true_column_irregular(unsigned seed) {
  Draw draw(seed, as_designed);
  plumb_Finding finding = draw.scan(in_a_wall(draw), seed);
  report("a true one is built into a wall", seed, finding,
         is_unmeasured(finding) ? !is_unmeasured(finding, plumb_Reason_irregular) : draw.is_right(finding));
}

// From a slant, the back of a sheet shows through the gap, where the face that's behind it doesn't.
static void test_a_sheet_beside_an_unseen_face_is_not_measured(unsigned seed) {
  Draw draw(seed);
  Dice &dice = draw.dice;
  Built built = draw.built;
  draw.stations = {built.corner(3) + at_degrees(built.angle + dice.between(3, 35)) * dice.between(1, 5)};
  double overhang = dice.toss() ? 0 : dice.between(0, 0.5), half = built.width / 2 + overhang;
  Solids sheet = box(built.at(3, -half, dice.between(0.03, 0.1)), built.outward(0) * (2 * half), built.outward(3) * 0.018,
                     built.rise(dice.between(2, height)));

  plumb_Finding finding = draw.scan(built.solids() + sheet, seed);
  report("a sheet is beside it", seed, finding, is_unmeasured(finding) || draw.is_right(finding));
}

int main(int argc, char **argv) {
  EXPECT(argc == 3);

  // Each of these was once wrong.
  test_a_bare_column_is_measured(6062, wrong_size);
  test_props_do_not_change_the_figures(2104, narrow);
  for (unsigned seed : {9288, 9841, 9852}) test_a_wall_does_not_make_a_true_column_irregular(seed);

  for (int first = std::atoi(argv[1]), seed = first; seed < first + std::atoi(argv[2]); seed++) {
    test_a_bare_column_is_measured(seed, usual);
    test_a_bare_column_is_measured(seed, wrong_size);
    test_boards_do_not_change_the_figures(seed);
    test_props_do_not_change_the_figures(seed, usual);
    test_a_top_that_has_slipped_is_not_passed(seed);
    test_a_wall_is_not_measured_in_its_place(seed);
    test_a_wall_does_not_make_a_true_column_irregular(seed);
    test_a_sheet_beside_an_unseen_face_is_not_measured(seed);
  }

  EXPECT(wrong_count == 0);
}
