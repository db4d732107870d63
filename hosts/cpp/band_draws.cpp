// Tests the built library on drawn members, with drawn things in their bands. Its arguments are the
// first seed, and the number of each kind to draw.
#include "bands.hpp"

// A wall only moves across its line.
static Point drawn_move(Dice &dice, Kind kind, double amount) {
  double angle = dice.between(0, 2 * M_PI);
  return (kind == wall ? north * (angle < M_PI ? 1 : -1) : Point{std::cos(angle), std::sin(angle), 0}) * amount;
}

// Returns an end of a member that's cased, has slipped or is bent. About twice `max_distance` upsets
// the search most. `joint` is the level where it meets the rest.
static Solids drawn_end(Dice &dice, Built built, double joint, double end) {
  double from = std::min(joint, end), to = std::max(joint, end);
  double amount = dice.random() % 4 ? dice.between(0.015, 0.025) : dice.between(0.003, 0.08);
  Point move = drawn_move(dice, built.kind, amount);
  switch (dice.random() % 3) {
    case 0: return built.part(from, to) + built.part(from, to, amount);
    case 1: return Built{built.kind, built.foot + move, built.lean}.part(from, to);
    default: return Built{built.kind, built.foot - move * joint, built.lean + move}.part(from, to);
  }
}

// What's in a band can upset the search for a round column, which is then unmeasured.
static int upset_count = 0;

static void test_what_is_in_a_band_does_not_move_the_figures(Kind kind, unsigned seed) {
  Dice dice{std::mt19937(seed)};
  Built built{kind, drawn_move(dice, kind, dice.between(0, 0.03)), drawn_move(dice, kind, dice.between(0, 0.004))};
  Bands bands{dice.between(0.3, 1.2), dice.between(0.3, 1.2)};
  double range = dice.between(1.2, dice.toss() ? 3 : 6);
  double bearing = (kind == wall ? dice.between(50, 130) : dice.between(25, 65)) * M_PI / 180;

  // Half of them fill their bands.
  double low = bands.foot - (dice.toss() ? 0 : dice.between(0, 0.15));
  double high = height - bands.head + (dice.toss() ? 0 : dice.between(0, 0.15));
  Solids foot = drawn_end(dice, built, low, 0), head = drawn_end(dice, built, high, height);

  Scan scan(kind, foot + built.part(low, high) + head, {range * std::cos(bearing), range * std::sin(bearing), 1.5}, seed);
  plumb_Finding finding = scan.check(built.design(), bands);
  bool is_upset = kind == round_column && is_unmeasured(finding);
  upset_count += is_upset;
  report("has things in its bands", kind, seed, finding, is_upset || has_figures(finding, built, 0.0005, 0.002));
}

int main(int argc, char **argv) {
  EXPECT(argc == 3);

  // Each of these is wrong without the second search.
  for (unsigned seed : {67, 146, 148}) test_what_is_in_a_band_does_not_move_the_figures(round_column, seed);
  for (unsigned seed : {201, 344}) test_what_is_in_a_band_does_not_move_the_figures(wall, seed);

  int first = std::atoi(argv[1]), count = std::atoi(argv[2]);
  for (int seed = first; seed < first + count; seed++) {
    for (Kind kind : all_three) test_what_is_in_a_band_does_not_move_the_figures(kind, seed);
  }

  EXPECT(wrong_count == 0 && upset_count <= count / 50);
}
