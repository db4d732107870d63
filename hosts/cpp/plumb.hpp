// The library's one call, with vectors and exceptions. plumb.h documents each type.
#pragma once

#include <stdexcept>
#include <string>
#include <vector>

// Otherwise g++ warns of each class that has a field of one of the library's types.
#define STET_HIDES_NOTHING
#include "plumb.h"

namespace plumb {

using Point = plumb_Vec3F64;

struct Report {
  std::vector<plumb_Surface> surfaces;  // A point's label is an index into this.
  std::vector<plumb_Finding> findings;  // One for each member, in the design's order.
};

inline plumb_Member column(const plumb_Column &column) {
  plumb_Member member{};
  member.kind = plumb_Member_column;
  member.column = column;
  return member;
}

inline plumb_Member wall(const plumb_Wall &wall) {
  plumb_Member member{};
  member.kind = plumb_Member_wall;
  member.wall = wall;
  return member;
}

inline plumb_Member rectangle(const plumb_Rectangle &rectangle) {
  plumb_Member member{};
  member.kind = plumb_Member_rectangle;
  member.rectangle = rectangle;
  return member;
}

// Throws std::invalid_argument if the input is refused, and the labels are then as they were.
// Throws std::runtime_error if the call stops, as it does without memory, and they're then garbage.
inline Report check_floor(const std::vector<Point> &points, const std::vector<plumb_Member> &design,
                          const plumb_Settings &settings, std::vector<int32_t> &labels) {
  // Everything that the library allocates is in this heap, and is freed with it.
  struct Heap : plumb_Heap {
    ~Heap() { plumb_free_heap(this); }
  } heap{};

  auto require = [](plumb_TryStatus status) {
    if (status == plumb_OUT_OF_MEMORY) throw std::runtime_error("plumb ran out of memory");
    if (status != plumb_RETURNED) throw std::runtime_error(std::string("plumb stopped: ") + plumb_stopped());
  };

  plumb_ReportOrProblem result;
  require(plumb_try_check_floor(&heap, {points.data(), points.size()}, {design.data(), design.size()},
                                &settings, {labels.data(), labels.size()}, &result));

  if (result.kind == plumb_ReportOrProblem_failed) {
    plumb_Text text;
    require(plumb_try_describe_problem(&heap, &result.failed, &text));
    throw std::invalid_argument(std::string(text.data, text.size));
  }

  const auto &[surfaces, findings] = result.ok;
  return {{surfaces.data, surfaces.data + surfaces.size}, {findings.data, findings.data + findings.size}};
}

}  // namespace plumb
