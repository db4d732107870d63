// A small site program. It reads a design and a scan, and prints each member's lean and offset.
// It exits with 0 if every member passed, 1 if any didn't, and 2 if it couldn't check or report.
#include <algorithm>
#include <charconv>
#include <cmath>
#include <cstdio>
#include <cstring>
#include <fstream>
#include <optional>
#include <sstream>

#include "plumb.hpp"

struct Bands { double foot = 0, head = 0; };

struct Design {
  std::vector<std::string> names;
  std::vector<plumb_Member> members;
  std::optional<Bands> bands;
};

// Passes each line that isn't blank or a comment to `parse`, which returns whether it understood.
template <typename Parse>
static void read_lines(const std::string &path, Parse parse) {
  std::ifstream file(path);
  std::string line;
  for (size_t number = 1; std::getline(file, line); number++) {
    size_t first = line.find_first_not_of(" \t\r");
    if (first == std::string::npos || line[first] == '#') continue;

    std::istringstream fields(line);
    std::string extra;
    if (!parse(fields) || fields >> extra) {
      throw std::runtime_error(path + ":" + std::to_string(number) + ": can't understand this line");
    }
  }

  if (!file.eof()) throw std::runtime_error("can't read " + path);
}

static Design read_design(const std::string &path) {
  Design design;
  read_lines(path, [&](std::istream &fields) {
    std::string kind, name;
    fields >> kind;
    if (kind == "skip" && !design.bands) {
      Bands &bands = design.bands.emplace();
      return !(fields >> bands.foot >> bands.head).fail();
    }

    fields >> name;
    if (kind == "column") {
      plumb_Column c{};
      fields >> c.center.x >> c.center.y >> c.radius >> c.bottom >> c.top;
      design.members.push_back(plumb::column(c));
    } else if (kind == "wall") {
      plumb_Wall w{};
      fields >> w.start.x >> w.start.y >> w.end.x >> w.end.y >> w.thickness >> w.bottom >> w.top;
      design.members.push_back(plumb::wall(w));
    } else if (kind == "rectangle") {
      plumb_Rectangle r{};
      fields >> r.center.x >> r.center.y >> r.width >> r.depth >> r.angle >> r.bottom >> r.top;
      design.members.push_back(plumb::rectangle(r));
    } else {
      return false;
    }

    design.names.push_back(name);
    return !fields.fail();
  });

  // An empty design would otherwise look like a floor that passed.
  if (design.members.empty()) throw std::runtime_error(path + " has no members");
  return design;
}

static std::vector<plumb::Point> read_scan(const std::string &path) {
  std::vector<plumb::Point> points;
  read_lines(path, [&](std::istream &fields) {
    plumb::Point &point = points.emplace_back();
    return !(fields >> point.x >> point.y >> point.z).fail();
  });

  return points;
}

static uint64_t parse_seed(const char *text) {
  uint64_t seed = 0;
  const char *end = text + std::strlen(text);
  auto [stop, error] = std::from_chars(text, end, seed);
  if (error != std::errc() || stop != end) throw std::runtime_error("the seed has to be a whole number");
  return seed;
}

static const char *describe(plumb_Reason reason, const plumb_Member &member) {
  bool is_column = member.kind == plumb_Member_column;
  switch (reason) {
    case plumb_Reason_not_found: return "not found";
    case plumb_Reason_too_little_girth:
      if (member.kind == plumb_Member_rectangle) return "too little girth seen";
      return is_column ? "too little circumference seen" : "too little length seen";
    case plumb_Reason_too_little_height: return "too little height seen";
    case plumb_Reason_irregular: return is_column ? "not one straight cylinder" : "not one flat face";
    case plumb_Reason_part_unseen: return "a part of it wasn't seen";
    case plumb_Reason_one_direction: return "seen in only one direction";
  }

  throw std::logic_error("unknown reason");
}

// The nearest of eight compass points, where y is north.
static const char *compass(plumb_Deviation deviation) {
  static const char *names[] = {"E", "NE", "N", "NW", "W", "SW", "S", "SE"};
  return names[(std::lround(std::atan2(deviation.toward.y, deviation.toward.x) / (M_PI / 4)) + 8) % 8];
}

static void print_finding(const std::string &name, const plumb_Member &member, const plumb_Finding &finding) {
  std::printf("%-8s %5.0f%% %5.0f%%  ", name.c_str(), std::floor(finding.seen.height * 100),
              std::floor(finding.seen.girth * 100));

  const plumb_Verdict &verdict = finding.verdict;
  if (verdict.kind == plumb_Verdict_unmeasured) {
    std::printf("UNMEASURED: %s", describe(verdict.unmeasured, member));
    if (finding.unseen_at.is_some) std::printf(", around %.1f m from its start", finding.unseen_at.value);
    std::printf("\n");
    return;
  }

  bool is_passed = verdict.kind == plumb_Verdict_passed;
  auto [lean, offset] = is_passed ? verdict.passed : verdict.failed;
  std::printf("%-7s %5.2f mm/m %-2s %6.1f mm %s", is_passed ? "passed" : "FAILED", lean.amount * 1000,
              compass(lean), offset.amount * 1000, compass(offset));
  if (finding.twist.is_some) std::printf(", twist %.2f degrees", finding.twist.value);
  if (finding.built_width.is_some) std::printf(", width %.1f mm", finding.built_width.value * 1000);
  if (finding.built_depth.is_some) std::printf(", depth %.1f mm", finding.built_depth.value * 1000);
  std::printf("\n");
}

int main(int argc, char **argv) try {
  if (argc != 3 && argc != 4) throw std::runtime_error("usage: site DESIGN SCAN [SEED]");

  plumb_Settings settings = plumb_default_settings();
  if (argc == 4) settings.search.seed = parse_seed(argv[3]);
  Design design = read_design(argv[1]);
  auto [foot, head] = design.bands.value_or(Bands{});
  settings.criteria.foot_band = foot;
  settings.criteria.head_band = head;
  std::vector<plumb::Point> points = read_scan(argv[2]);

  std::vector<int32_t> labels(points.size());
  plumb::Report report = plumb::check_floor(points, design.members, settings, labels);

  std::printf("%zu points, %zu surfaces, %td points of clutter\n", points.size(), report.surfaces.size(),
              std::count(labels.begin(), labels.end(), plumb_unlabeled));
  if (foot > 0 || head > 0) {
    // A band may be written as -0.
    std::printf("left out: %.2f m at the foot, %.2f m at the head\n", std::abs(foot), std::abs(head));
  }

  std::printf("member   height  girth  verdict  lean           offset\n");

  bool has_all_passed = true;
  for (size_t i = 0; i < design.members.size(); i++) {
    print_finding(design.names[i], design.members[i], report.findings[i]);
    has_all_passed &= report.findings[i].verdict.kind == plumb_Verdict_passed;
  }

  if (std::fflush(stdout) != 0 || std::ferror(stdout)) throw std::runtime_error("can't write the report");
  return has_all_passed ? 0 : 1;
} catch (const std::exception &problem) {
  std::fprintf(stderr, "site: %s\n", problem.what());
  return 2;
}
