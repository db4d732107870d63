// A simulated laser scanner, for the tests and the demo. It casts rays, so its scans have a real
// one's shadows, grazing angles and uneven density.
#pragma once

#include <algorithm>
#include <cmath>
#include <random>
#include <vector>

#include "plumb.hpp"

inline plumb::Point operator+(plumb::Point a, plumb::Point b) { return {a.x + b.x, a.y + b.y, a.z + b.z}; }
inline plumb::Point operator-(plumb::Point a, plumb::Point b) { return {a.x - b.x, a.y - b.y, a.z - b.z}; }
inline plumb::Point operator*(plumb::Point a, double k) { return {a.x * k, a.y * k, a.z * k}; }

namespace scanner {

using plumb::Point;

inline double dot(Point a, Point b) { return a.x * b.x + a.y * b.y + a.z * b.z; }
inline Point cross(Point a, Point b) {
  return {a.y * b.z - a.z * b.y, a.z * b.x - a.x * b.z, a.x * b.y - a.y * b.x};
}

// With a radius, it's a tube from `corner` along `side`. Without, it's a parallelogram.
struct Solid {
  Point corner, side, other_side;
  double radius;

  // Returns how far a ray goes before it hits this, or infinity.
  double range(Point from, Point ray) const {
    Point start = from - corner;
    if (radius > 0) {
      double length2 = dot(side, side);
      Point p = start - side * (dot(start, side) / length2), d = ray - side * (dot(ray, side) / length2);
      double b = dot(p, d), discriminant = b * b - dot(d, d) * (dot(p, p) - radius * radius);
      if (discriminant <= 0) return INFINITY;
      double t = (-b - std::sqrt(discriminant)) / dot(d, d), along = dot(start + ray * t, side);
      return t > 0 && along >= 0 && along <= length2 ? t : INFINITY;
    }

    Point normal = cross(side, other_side);
    double t = -dot(start, normal) / dot(ray, normal), area2 = dot(normal, normal);
    Point hit = start + ray * t;
    double a = dot(cross(hit, other_side), normal) / area2, b = dot(cross(side, hit), normal) / area2;
    return t > 0 && a >= 0 && a <= 1 && b >= 0 && b <= 1 ? t : INFINITY;
  }

  bool crosses_plane(Point on_plane, Point normal) const {
    double first = dot(corner - on_plane, normal), a = dot(side, normal), b = dot(other_side, normal);
    return first + std::min(a, 0.0) + std::min(b, 0.0) <= radius &&
           first + std::max(a, 0.0) + std::max(b, 0.0) >= -radius;
  }
};

inline Solid tube(Point foot, Point rise, double radius) { return {foot, rise, {0, 0, 0}, radius}; }
inline Solid panel(Point corner, Point side, Point other_side) { return {corner, side, other_side, 0}; }

// Turns once at each station, with this many rays to a full circle. Ranges have 2 mm of noise, and
// one ray in 200 stops short, as if at dust or rain.
inline std::vector<Point> scan(const std::vector<Solid> &solids, const std::vector<Point> &stations,
                               int rays_per_turn, unsigned seed) {
  std::mt19937 random(seed);
  std::normal_distribution<double> noise(0, 0.002);
  std::uniform_real_distribution<double> fraction;
  const double step = 2 * M_PI / rays_per_turn;

  std::vector<Point> points;
  for (Point station : stations) {
    for (int turn = 0; turn < rays_per_turn; turn++) {
      Point ahead{std::cos(turn * step), std::sin(turn * step), 0};
      std::vector<Solid> in_line;
      for (const Solid &solid : solids) {
        if (solid.crosses_plane(station, {-ahead.y, ahead.x, 0})) in_line.push_back(solid);
      }

      for (double elevation = -M_PI / 3; elevation < M_PI / 2; elevation += step) {
        Point ray = ahead * std::cos(elevation) + Point{0, 0, std::sin(elevation)};
        double range = INFINITY;
        for (const Solid &solid : in_line) range = std::min(range, solid.range(station, ray));
        if (std::isinf(range)) continue;

        if (fraction(random) < 0.005) range *= fraction(random);
        points.push_back(station + ray * (range + noise(random)));
      }
    }
  }

  return points;
}

}  // namespace scanner
