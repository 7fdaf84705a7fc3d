// Streams large and hostile files through a reader that may hold only 16 MiB, and prints its speed.
// The work is linear, so this takes seconds. Anything quadratic would take hours.
#include <chrono>
#include <cstdio>
#include <cstdlib>
#include <string>
#include <vector>

#include "tablesniff.hpp"

using namespace tablesniff;

// A file that's `head` and then `body` many times over, and the items that each part should give.
struct Load {
  const char *name;
  std::string head, body;
  size_t megabytes, chunk_size;
  size_t head_records, body_records;
  std::vector<std::string> names = {};
  bool comments = false;
};

static std::string repeat(const std::string &text, size_t count) {
  std::string out;
  while (count--) out += text;
  return out;
}

static bool run(const Load &load) {
  const size_t per_block = 1 + (1 << 20) / load.body.size();
  const std::string block = repeat(load.body, per_block);
  Options options;
  options.memory_limit = 16 << 20;
  options.names = load.names;
  options.comments = load.comments;
  Reader reader(options);

  size_t pushed = 0, delivered = 0, records = 0;
  bool has_gap = false;
  auto drain = [&] {
    while (auto item = reader.next()) {
      has_gap |= size_t(item->offset()) != delivered;
      delivered += item->raw().size();
      records += !item->rejection();
    }
  };
  auto push = [&](std::string_view bytes) {
    for (size_t at = 0; at < bytes.size(); at += load.chunk_size) {
      reader.push(bytes.substr(at, load.chunk_size));
      drain();
    }
    pushed += bytes.size();
  };

  const auto start = std::chrono::steady_clock::now();
  push(load.head);
  size_t bodies = 0;
  for (; pushed < load.megabytes << 20; bodies += per_block) push(block);
  reader.finish();
  drain();
  const std::chrono::duration<double> time = std::chrono::steady_clock::now() - start;

  const size_t expected = load.head_records + bodies * load.body_records;
  const bool is_right = !has_gap && delivered == pushed && records == expected;
  std::printf("%-36s %5zu MB %6.0f MB/s\n", load.name, pushed / 1000000, pushed / time.count() / 1e6);
  if (!is_right) {
    std::printf("FAILED: %zu of %zu bytes, %zu of %zu records\n", delivered, pushed, records, expected);
  }
  return is_right;
}

int main() {
  const size_t chunk = 1 << 16, limit = size_t(Options().max_field_size);
  const std::string sample = repeat("1,2,3\n", 30000);
  const std::string plain = "1042,2027-01-06,Hex bolt M8 zinc,250,1.50,EUR,Warehouse North,shipped\n"
                            "7,2027-01-06,Nut,12,0.2,EUR,South,open\n";
  const std::string quoted = "\"1042\";\"Doe, Jo\";\"12 High Street\r\nLeeds\";\"1,50\";\"shipped\"\r\n"
                             "\"7\";\"Roe\";\"a 5\"\" nail\";\"0,20\";\"open\"\r\n";
  const std::string longest = "1,\"" + repeat("a,b\n", limit / 4) + "\",3\n";
  const std::string swallowed = "1,\"" + repeat("2,3\n4,", limit / 6) + "5\",6\n";
  const std::string many_fields = repeat("\"a,b\",\"c\nd,e\",", 20000) + "f\n";
  const std::string too_long = "1,\"" + repeat("abc\n", limit) + "end\",3\n4,5,6\n";
  const std::string titled = repeat("\"x,y\n", 13000) + "a,b,c\n";
  const std::string long_comment = "#" + repeat("a,\"b", limit / 2) + "\n";
  std::vector<std::string> many_names;
  std::string wide_header;
  for (int i = 0; i < 2000; i++) {
    many_names.push_back("column " + std::to_string(i));
    wide_header += many_names.back() + ",";
  }

  const Load loads[] = {
      {"plain rows", "", plain, 1024, chunk, 0, 2},
      {"quoted rows", "", quoted, 256, chunk, 0, 2},
      {"quoted rows, a byte at a time", "", quoted, 4, 1, 0, 2},
      {"fields at the limit", "", longest, 64, chunk, 0, 1},
      {"the same, a byte at a time", "", longest, 4, 1, 0, 1},
      {"swallowed rows at the limit", sample, swallowed, 64, chunk, 30000, 1},
      {"rows of many fields and lines", sample, many_fields, 64, chunk, 30000, 1},
      {"fields far over the limit", sample, too_long, 64, chunk, 30000, 1},
      {"one stray quote", sample + "1,\"2,3\n", "1,2,3\n", 64, chunk, 30000, 1},
      {"a stray quote in every row", sample, "1,\"2,3\n", 64, chunk, 30000, 0},
      {"a stray quote, then empty quotes", sample + "1,\"2,3\n", "\"\",\"\",\"\"\n", 64, chunk, 30000, 1},
      {"a stray quote, then no plausible row", sample + "1,\"2,3\n", "x\n", 64, chunk, 30000, 0},
      {"apostrophes that chain every row", "", "5',x,'tis\n", 64, chunk, 0, 1},
      {"blank lines", "", "\r\n", 16, chunk, 0, 1},
      {"named, under a sample of strays", titled, "1,2,3\n", 64, chunk, 1, 1, {"c"}},
      {"named, with rows of other widths", "a,b,c\n", "1,2\n\n1,2,3\n", 16, chunk, 1, 1, {"c"}},
      {"named, with fields at the limit", "a,b,c\n", longest, 64, chunk, 1, 1, {"c"}},
      {"2,000 names", wide_header + "\n", repeat("1,", 2000) + "\n", 64, chunk, 1, 1, many_names},
      {"no header, and many fields", "", many_fields, 64, chunk, 0, 0, many_names},
      {"no header, and a stray in every row", "", "1,\"2,3\n", 64, chunk, 0, 0, {"c"}},
      {"no header, a byte at a time", "", longest, 4, 1, 0, 0, {"c"}},
      {"a quote in every comment", "", "#,\"x\n1,5\"\n", 64, chunk, 0, 1, {}, true},
      {"comments far over the limit", "", long_comment + "1,2\n", 64, chunk, 0, 1, {}, true},
      {"the same, a byte at a time", "", long_comment + "1,2\n", 4, 1, 0, 1, {}, true},
      {"a stray quote, then only comments", sample + "1,\"2,3\n", "#1,2,3\n", 64, chunk, 30000, 0, {}, true},
      {"named, with comments", "#\na,b,c\n", "#1,2,3\n1,2,3\n", 16, chunk, 1, 1, {"c"}, true},
      {"no header, and only comments", "", "#,c\n", 16, chunk, 0, 0, {"c"}, true},
  };

  bool is_right = true;
  for (const Load &load : loads) is_right &= run(load);
  return !is_right;
}
