// A made-up floor of a tower, whose members' true leans and offsets are known.
#pragma once

#include "scanner.hpp"

struct Floor {
  struct Truth { plumb::Point lean, offset; };

  std::vector<plumb_Member> design;
  std::vector<Truth> truths;  // One for each member.
  std::vector<scanner::Solid> solids;
  std::vector<plumb::Point> stations;

  static constexpr double height = 3.2, bay = 6, tube_radius = 0.024;

  enum Columns { round, rectangular };

  // It has this many bays each way, with a scanner station in each, a column at each corner, and
  // walls along two sides. About a third of its members are out of tolerance. The first column is
  // wrapped in a curing blanket up to 2 m.
  Floor(int bays, unsigned seed, Columns columns = round) : random(seed) {
    double size = bays * bay;
    for (double level : {0.0, height}) {
      solids.push_back(scanner::panel({-2, -2, level}, {size + 4, 0, 0}, {0, size + 4, 0}));
    }

    for (int i = 0; i <= bays; i++) {
      for (int j = 0; j <= bays; j++) {
        double radius = 0.2 + 0.1 * ((i + j) % 3);
        if (columns == round) add_column(i * bay, j * bay, radius);
        if (columns == rectangular) add_rectangle(i * bay, j * bay, 2 * radius, 0.35, 10.0 * i * j);
      }
    }

    solids.push_back(scanner::tube({0, 0, 0}, {0, 0, 2}, 0.27));
    for (int i = 0; i < bays; i++) {
      add_wall({i * bay, -1.5, 0}, {1, 0, 0});
      add_wall({-1.5, i * bay, 0}, {0, 1, 0});
      for (int j = 0; j < bays; j++) add_bay({i * bay, j * bay, 0});
    }
  }

 private:
  std::mt19937 random;

  double within(double limit) { return std::uniform_real_distribution<double>(-limit, limit)(random); }

  void add_column(double x, double y, double radius) {
    Truth truth{{within(0.0026), within(0.0026), 0}, {within(0.02), within(0.02), 0}};
    design.push_back(plumb::column({{x, y}, radius, 0, height}));
    truths.push_back(truth);
    solids.push_back(scanner::tube(plumb::Point{x, y, 0} + truth.offset, rise(truth), radius));
  }

  void add_rectangle(double x, double y, double width, double depth, double degrees) {
    Truth truth{{within(0.0026), within(0.0026), 0}, {within(0.02), within(0.02), 0}};
    design.push_back(plumb::rectangle({{x, y}, width, depth, degrees, 0, height}));
    truths.push_back(truth);

    double cos = std::cos(degrees * M_PI / 180), sin = std::sin(degrees * M_PI / 180);
    plumb::Point a = plumb::Point{cos, sin, 0} * width, b = plumb::Point{-sin, cos, 0} * depth;
    plumb::Point corner = plumb::Point{x, y, 0} + truth.offset - (a + b) * 0.5;
    for (plumb::Point side : {a, b, a * -1, b * -1}) {
      solids.push_back(scanner::panel(corner, side, rise(truth)));
      corner = corner + side;
    }
  }

  void add_wall(plumb::Point start, plumb::Point forward) {
    plumb::Point end = start + forward * bay, across{-forward.y, forward.x, 0};
    Truth truth{across * within(0.0035), across * within(0.028)};
    design.push_back(plumb::wall({{start.x, start.y}, {end.x, end.y}, 0.25, 0, height}));
    truths.push_back(truth);
    for (double side : {-0.125, 0.125}) {
      solids.push_back(scanner::panel(start + truth.offset + across * side, end - start, rise(truth)));
    }
  }

  static plumb::Point rise(Truth truth) { return (truth.lean + plumb::Point{0, 0, 1}) * height; }

  // Sixteen props, with rails and braces between them, a platform, and a sheet that leans on them.
  void add_bay(plumb::Point corner) {
    auto add_tube = [&](plumb::Point foot, plumb::Point run) {
      solids.push_back(scanner::tube(corner + foot, run, tube_radius));
    };

    for (double x : {0.6, 2.2, 3.8, 5.4}) {
      for (double y : {0.6, 2.2, 3.8, 5.4}) add_tube({x, y, 0}, {within(0.03), within(0.03), height});
      for (double level : {0.5, 2.4}) {
        add_tube({x + 0.05, 0.4, level}, {0, 5.2, 0});
        add_tube({0.4, x + 0.05, level + 0.05}, {5.2, 0, 0});
      }

      add_tube({x - 0.05, 0.6, 0.2}, {0, 1.6, 2.4});
    }

    solids.push_back(scanner::panel(corner + plumb::Point{2.2, 4.9, 2.43}, {1.7, 0, 0}, {0, 0.45, 0}));
    solids.push_back(scanner::panel(corner + plumb::Point{5, 2.4, 0}, {0, 1.2, 0}, {0.4, 0, 2.4}));
    stations.push_back(corner + plumb::Point{3 + within(0.3), 3 + within(0.3), 1.5});
  }
};
