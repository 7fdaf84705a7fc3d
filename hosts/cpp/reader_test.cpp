// Tests what only shows from C++: the wrapper, its exceptions, and memory.
#include <cstdio>
#include <cstdlib>
#include <string>
#include <vector>

#include "tablesniff.hpp"

using namespace tablesniff;
using Lines = std::vector<std::string>;

#define EXPECT(condition) expect((condition), #condition, __LINE__)

static void expect(bool is_true, const char *condition, int line) {
  if (is_true) return;
  std::fprintf(stderr, "reader_test.cpp:%d: failed: %s\n", line, condition);
  std::exit(1);
}

template <class Exception, class Action>
static bool throws(Action action) {
  try {
    action();
  } catch (const Exception &) {
    return true;
  }
  return false;
}

// Writes a record as "a|b|", and a rejected stretch as "!" and its bytes.
static void drain(Reader &reader, Lines &lines) {
  while (auto item = reader.next()) {
    std::string line = item->rejection() ? "!" + std::string(item->raw()) : "";
    for (size_t i = 0; i < item->size(); i++) line.append((*item)[i]).push_back('|');
    lines.push_back(line);
  }
}

static void every_chunk_size_gives_the_same_items() {
  using namespace std::string_literals;
  const std::string file = "id;note\r\n1;\"a;\n\"\"b\"\"\"\r\n2;\"oops\r\n3;\0\xff\r\n"s;
  for (size_t size = 1; size <= file.size(); size++) {
    Reader reader({4, 100});
    Lines lines;
    for (size_t at = 0; at < file.size(); at += size) {
      reader.push(file.substr(at, size));
      drain(reader, lines);
    }
    reader.finish();
    drain(reader, lines);
    EXPECT((lines == Lines{"id|note|", "1|a;\n\"b\"|", "!2;\"oops\r\n", "3|\0\xff|"s}));
    EXPECT(reader.dialect()->separator == Separator::semicolon);
    EXPECT(reader.dialect()->quoting == Quoting::double_quotes && reader.dialect()->columns == 2);
  }
}

static void an_item_describes_itself() {
  Reader reader;
  reader.push({});
  reader.push("a,\"\"\n\"x,y");
  EXPECT(!reader.dialect() && !reader.next());
  reader.finish();

  Item record = *reader.next();
  EXPECT(!record.rejection() && !record.is_quoted(0) && record.is_quoted(1) && record[1].empty());
  EXPECT(throws<std::out_of_range>([&] { record[2]; }));

  Item stretch = *reader.next();
  EXPECT(stretch.rejection() == Reason::never_closed && stretch.size() == 0);
  EXPECT(stretch.offset() == 5 && stretch.line() == 2);
}

static void misuse_throws() {
  EXPECT(throws<std::invalid_argument>([] { Reader({0, 100}); }));
  EXPECT(throws<std::invalid_argument>([] { Reader({100, -1}); }));

  Reader first;
  first.push("a,b");
  Reader second = std::move(first);
  EXPECT(throws<std::logic_error>([&] { first.next(); }));
  second.finish();
  EXPECT(throws<std::logic_error>([&] { second.push("c"); }));
  EXPECT(second.next()->raw() == "a,b");
}

static void a_row_that_outgrows_the_memory_limit_throws() {
  Options options;
  options.memory_limit = 8 << 20;
  Reader reader(options);
  const std::string chunk(1 << 16, 'x');
  EXPECT(throws<std::bad_alloc>([&] {
    for (int i = 0; i < 1000; i++) reader.push(chunk);
  }));
  EXPECT(throws<std::logic_error>([&] { reader.next(); }));
  EXPECT(throws<std::logic_error>([&] { reader.dialect(); }));
}

int main() {
  every_chunk_size_gives_the_same_items();
  an_item_describes_itself();
  misuse_throws();
  a_row_that_outgrows_the_memory_limit_throws();
}
