// What the test programs share.
#pragma once

#include <cstdio>
#include <cstdlib>

#include "scanner.hpp"

#define EXPECT(condition)                                                        \
  do {                                                                           \
    if (!(condition)) {                                                          \
      std::fprintf(stderr, "%s:%d: failed: %s\n", __FILE__, __LINE__, #condition); \
      std::exit(1);                                                              \
    }                                                                            \
  } while (false)

inline double length(plumb::Point vector) { return std::sqrt(scanner::dot(vector, vector)); }

// How far a measured lean or offset is from the true one.
inline double error(plumb_Deviation measured, plumb::Point truth) {
  return length(plumb::Point{measured.toward.x, measured.toward.y, 0} * measured.amount - truth);
}

using Solids = std::vector<scanner::Solid>;

inline Solids operator+(Solids some, const Solids &more) {
  some.insert(some.end(), more.begin(), more.end());
  return some;
}

inline Solids box(plumb::Point corner, plumb::Point a, plumb::Point b, plumb::Point c) {
  using scanner::panel;
  return {panel(corner, a, b),     panel(corner, a, c),     panel(corner, b, c),
          panel(corner + c, a, b), panel(corner + b, a, c), panel(corner + a, b, c)};
}

struct Dice {
  std::mt19937 random;

  double between(double low, double high) { return std::uniform_real_distribution<double>(low, high)(random); }
  bool toss() { return random() % 2; }
  double either_way(double low, double high) { return toss() ? between(low, high) : -between(low, high); }
};
