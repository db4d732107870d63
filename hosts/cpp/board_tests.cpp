// Tests the built library on simulated scans of columns that have boards on them or near them. Its
// arguments are the number of seeds for the known columns, and the number of each kind to draw.
#include <string>

#include "expect.hpp"

using plumb::Point;

constexpr double height = 3.2;
constexpr Point east{1, 0, 0}, north{0, 1, 0};

// Its foot is where it was designed.
struct Column {
  double radius;
  Point lean;

  Point rise(double level) const { return (lean + Point{0, 0, 1}) * level; }
};

// It's on the side of the column that's `toward`. It runs parallel to the axis, unless its foot is
// kicked out, and its middle is nearest to the column, unless it's shifted sideways.
struct Board {
  Point toward;
  double top, clearance = 0, width = 0.15, thickness = 0.006, bottom = 0, kick = 0, shift = 0;

  Solids on(Column column) const {
    Point across{-toward.y, toward.x, 0};
    Point corner = column.rise(bottom) + toward * (column.radius + clearance + kick) + across * (shift - width / 2);
    return box(corner, across * width, toward * thickness, column.rise(top - bottom) - toward * kick);
  }
};

static plumb_Verdict verdict_on(Column column, Solids solids, std::vector<Point> stations, unsigned seed) {
  solids.push_back(scanner::tube({0, 0, 0}, column.rise(height), column.radius));
  for (double level : {0.0, height}) solids.push_back(scanner::panel({-0.9, -0.9, level}, {1.8, 0, 0}, {0, 1.8, 0}));
  for (Point &station : stations) station.z = 1.5;

  std::vector<Point> points = scanner::scan(solids, stations, 3000, seed);
  std::vector<int32_t> labels(points.size());
  plumb_Settings settings = plumb_default_settings();
  settings.search.seed = seed;
  plumb_Member design = plumb::column({{0, 0}, column.radius, 0, height});
  return plumb::check_floor(points, {design}, settings, labels).findings.at(0).verdict;
}

static int wrong_count = 0;

enum Answer { measured, measured_or_hidden, measured_or_not };

// If it's measured, its figures have to be the true ones, to 0.5 mm/m and 2 mm.
static void check(const std::string &name, Column column, const Solids &boards, const std::vector<Point> &stations,
                  unsigned seed, Answer answer) {
  plumb_Verdict verdict = verdict_on(column, boards, stations, seed);
  std::printf("%s, seed %u: ", name.c_str(), seed);

  bool is_right;
  if (verdict.kind == plumb_Verdict_unmeasured) {
    bool is_irregular = verdict.unmeasured == plumb_Reason_irregular;
    std::printf(is_irregular ? "irregular" : "unseen");
    is_right = answer == measured_or_not || (answer == measured_or_hidden && !is_irregular);
  } else {
    bool is_passed = verdict.kind == plumb_Verdict_passed;
    auto [lean, offset] = is_passed ? verdict.passed : verdict.failed;
    std::printf("%s, and out by %.2f mm/m and %.1f mm", is_passed ? "passed" : "failed",
                error(lean, column.lean) * 1000, offset.amount * 1000);
    is_right = error(lean, column.lean) < 0.0005 && offset.amount < 0.002;
  }

  std::puts(is_right ? "" : ", which is WRONG");
  wrong_count += !is_right;
}

static void test_known_columns(unsigned seed) {
  Column leaning{0.4, east * 0.003}, plumb{0.3, {}}, sound{0.4, east * 0.0015};
  check("a board touches a leaning column", leaning, Board{east, 1.5}.on(leaning), {{2, 0, 0}}, seed, measured_or_not);
  check("a board is near a plumb column", plumb, Board{north, 2.4, 0.005}.on(plumb), {{1.4, 1.4, 0}}, seed, measured_or_not);
  check("a board is well clear", sound, Board{east, 1.5, 0.03}.on(sound), {{2, 0, 0}}, seed, measured);
}

static Point at_angle(double angle) { return {std::cos(angle), std::sin(angle), 0}; }

static Column draw_column(Dice &dice) {
  return {dice.between(0.15, 0.6), at_angle(dice.between(0, 2 * M_PI)) * dice.between(0, 0.005)};
}

// The first is to the east, and one column in four has a second.
static std::vector<Point> draw_stations(Dice &dice, Column column) {
  auto range = [&] { return column.radius + dice.between(1, dice.toss() ? 3 : 8); };
  std::vector<Point> stations{east * range()};
  if (dice.toss() && dice.toss()) stations.push_back(at_angle(dice.between(0, 2 * M_PI)) * range());
  return stations;
}

// Half of them are thin, and half touch the column, since those are the hardest to tell from it.
static Board draw_board(Dice &dice) {
  Board board{at_angle(dice.between(-1.7, 1.7)), dice.between(0.4, height)};
  board.clearance = dice.toss() ? 0 : dice.between(0, 0.015);
  board.width = dice.between(0.04, dice.toss() ? 0.2 : 0.6);
  board.thickness = dice.between(0.003, dice.toss() ? 0.007 : 0.025);
  if (dice.toss() && dice.toss()) board.bottom = dice.between(0, board.top - 0.2);
  if (dice.toss() && dice.toss()) board.kick = dice.between(0, 0.05);
  if (dice.toss() && dice.toss()) board.shift = board.width * dice.between(-0.5, 0.5);
  return board;
}

static void test_a_board_does_not_change_the_figures(unsigned seed) {
  Dice dice{std::mt19937(seed)};
  Column column = draw_column(dice);
  Solids boards = draw_board(dice).on(column);
  if (dice.toss() && dice.toss()) boards = boards + draw_board(dice).on(column);
  check("a board or two", column, boards, draw_stations(dice, column), seed, measured_or_not);
}

// Like boards stand all around the column, or around a part of it, from side by side to far apart.
static void test_a_ring_of_boards_does_not_change_the_figures(unsigned seed) {
  Dice dice{std::mt19937(seed)};
  Column column = draw_column(dice);
  Board board = draw_board(dice);
  board.width = dice.between(0.04, 0.2);
  board.shift = 0;

  double pitch = 2 * std::atan(board.width / 2 / column.radius) * dice.between(1, dice.toss() ? 1.3 : 4);
  double from = dice.between(-M_PI, M_PI), arc = dice.toss() ? 2 * M_PI : dice.between(1, 4);
  Solids boards;
  for (double angle = 0; angle < arc; angle += pitch) {
    board.toward = at_angle(from + angle);
    boards = boards + board.on(column);
  }

  check("a ring of boards", column, boards, draw_stations(dice, column), seed, measured_or_not);
}

static void test_a_board_that_is_well_clear_changes_nothing(unsigned seed) {
  Dice dice{std::mt19937(seed)};
  Column column = draw_column(dice);
  Board board = draw_board(dice);
  board.clearance = dice.between(0.025, 0.08);
  check("a board is well clear", column, board.on(column), draw_stations(dice, column), seed, measured_or_hidden);
}

int main(int argc, char **argv) {
  EXPECT(argc == 3);
  for (int seed = 0; seed < std::atoi(argv[1]); seed++) test_known_columns(seed);

  for (int seed = 0; seed < std::atoi(argv[2]); seed++) {
    test_a_board_does_not_change_the_figures(seed);
    test_a_ring_of_boards_does_not_change_the_figures(seed);
    test_a_board_that_is_well_clear_changes_nothing(seed);
  }

  EXPECT(wrong_count == 0);
}
