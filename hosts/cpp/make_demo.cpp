// Writes the design and a simulated scan of one bay of a floor, for the site program to read.
#include <fstream>
#include <iostream>

#include "floor.hpp"

int main(int argc, char **argv) {
  if (argc != 3) {
    std::cerr << "usage: make_demo DESIGN SCAN\n";
    return 2;
  }

  Floor floor(1, 3);
  std::ofstream design(argv[1]), scan(argv[2]);
  design << "# column NAME X Y RADIUS BOTTOM TOP\n# wall NAME X1 Y1 X2 Y2 THICKNESS BOTTOM TOP\n";

  int columns = 0, walls = 0;
  for (const plumb_Member &member : floor.design) {
    if (member.kind == plumb_Member_column) {
      const plumb_Column &c = member.column;
      design << "column C" << ++columns << ' ' << c.center.x << ' ' << c.center.y << ' ' << c.radius << ' '
             << c.bottom << ' ' << c.top << '\n';
    } else {
      const plumb_Wall &w = member.wall;
      design << "wall W" << ++walls << ' ' << w.start.x << ' ' << w.start.y << ' ' << w.end.x << ' ' << w.end.y
             << ' ' << w.thickness << ' ' << w.bottom << ' ' << w.top << '\n';
    }
  }

  for (plumb::Point point : scanner::scan(floor.solids, floor.stations, 1600, 1)) {
    scan << point.x << ' ' << point.y << ' ' << point.z << '\n';
  }

  if (design.flush() && scan.flush()) return 0;
  std::cerr << "make_demo: can't write the files\n";
  return 2;
}
