// Tests what only shows from C++: the wrapper, its exceptions, and memory.
#include <cstdio>
#include <cstdlib>
#include <string>
#include <vector>

#include "tablesniff.hpp"

using namespace tablesniff;
using Lines = std::vector<std::string>;
using Reasons = std::vector<std::optional<Reason>>;

static const std::optional<Reason> accepted;

#define EXPECT(condition) expect((condition), #condition, __LINE__)

static void expect(bool is_true, const char *condition, int line) {
  if (is_true) return;
  std::fprintf(stderr, "reader_test.cpp:%d: failed: %s\n", line, condition);
  std::exit(1);
}

template <class Exception, class Action>
static bool throws(Action action) {
  try {
    action();
  } catch (const Exception &) {
    return true;
  }
  return false;
}

// Writes a record as "a|b|", and a rejected stretch as "!" and its bytes.
static void drain(Reader &reader, Lines &lines) {
  while (auto item = reader.next()) {
    std::string line = item->rejection() ? "!" + std::string(item->raw()) : "";
    for (size_t i = 0; i < item->size(); i++) line.append((*item)[i]).push_back('|');
    lines.push_back(line);
  }
}

static void every_chunk_size_gives_the_same_items() {
  using namespace std::string_literals;
  const std::string file = "id;note\r\n1;\"a;\n\"\"b\"\"\"\r\n2;\"oops\r\n3;\0\xff\r\n"s;
  for (size_t size = 1; size <= file.size(); size++) {
    Reader reader({4, 100});
    Lines lines;
    for (size_t at = 0; at < file.size(); at += size) {
      reader.push(file.substr(at, size));
      drain(reader, lines);
    }
    reader.finish();
    drain(reader, lines);
    EXPECT((lines == Lines{"id|note|", "1|a;\n\"b\"|", "!2;\"oops\r\n", "3|\0\xff|"s}));
    EXPECT(reader.dialect()->separator == Separator::semicolon);
    EXPECT(reader.dialect()->quoting == Quoting::double_quotes && reader.dialect()->columns == 2);
  }
}

static void an_item_describes_itself() {
  Reader reader;
  reader.push({});
  reader.push("a,\"\"\n\"x,y");
  EXPECT(!reader.dialect() && !reader.next());
  reader.finish();

  Item record = *reader.next();
  EXPECT(!record.rejection() && !record.is_quoted(0) && record.is_quoted(1) && record[1].empty());
  EXPECT(throws<std::out_of_range>([&] { record[2]; }));

  Item stretch = *reader.next();
  EXPECT(stretch.rejection() == Reason::never_closed && stretch.size() == 0);
  EXPECT(stretch.offset() == 5 && stretch.line() == 2);
}

static void only_a_record_of_swallowed_rows_is_doubtful() {
  Reader reader;
  reader.push("a,b\n1,\"x\n2,5\"\n3,\"y\n");
  reader.finish();
  std::vector<bool> marks;
  while (auto item = reader.next()) marks.push_back(item->is_doubtful());
  EXPECT((marks == std::vector<bool>{false, true, false}));
}

static bool has_dialect(std::string_view file, Dialect expected, const Options &options = {}) {
  Reader reader(options);
  reader.push(file);
  reader.finish();
  const Dialect found = reader.dialect().value();
  return found.separator == expected.separator && found.quoting == expected.quoting &&
         found.columns == expected.columns;
}

// Returns each item's reason, which is empty for a record.
static Reasons reasons(std::string_view file, const Options &options = {}) {
  Reader reader(options);
  reader.push(file);
  reader.finish();
  Reasons found;
  while (auto item = reader.next()) found.push_back(item->rejection());
  return found;
}

static void each_dialect_has_its_own_name() {
  EXPECT(has_dialect("a,b\n1,\"x,y\"\n", {Separator::comma, Quoting::double_quotes, 2}));
  EXPECT(has_dialect("a;b\n1;\"x\\\"y\"\n", {Separator::semicolon, Quoting::double_backslash, 2}));
  EXPECT(has_dialect("a\tb\tc\n1\t'x\ty'\t3\n", {Separator::tab, Quoting::single_quotes, 3}));
  EXPECT(has_dialect("a,b\n1,'it\\'s, ok'\n", {Separator::comma, Quoting::single_backslash, 2}));
  EXPECT(has_dialect("\"a\" x\t1\n\"b\" y\t2\n\"c\" z\t3\n", {Separator::tab, Quoting::unquoted, 2}));
}

static void each_reason_has_its_own_name() {
  EXPECT((reasons("a,b\n1,\"x") == Reasons{accepted, Reason::never_closed}));
  EXPECT((reasons("a,b\n1,\"x\"y") == Reasons{accepted, Reason::text_after_quote}));
  EXPECT((reasons("a,b\n1,\"long\nrest\n2,y", {4, 3}) ==
          Reasons{accepted, Reason::too_long, Reason::continued, accepted}));
  EXPECT((reasons("\xff\xfe") == Reasons{Reason::utf16}));
  EXPECT((reasons("x\na,b\n1\n\n", {100, 100, 0, {"a"}}) ==
          Reasons{Reason::preamble, accepted, Reason::wrong_width, Reason::blank}));
  EXPECT((reasons("a,b\n", {100, 100, 0, {"c"}}) == Reasons{Reason::no_header}));
}

static void comments_are_off_unless_theyre_asked_for() {
  Options options;
  EXPECT((reasons("#a\nb\n", options) == Reasons{accepted, accepted}));
  options.comments = true;
  EXPECT((reasons("#a\nb\n", options) == Reasons{Reason::comment, accepted}));
}

static void expect_field_limit(const Options &options, size_t limit) {
  const std::string open = "a,b\n1,\"" + std::string(limit, 'x');
  EXPECT((reasons(open + "\"\n", options) == Reasons{accepted, accepted}));
  EXPECT((reasons(open + "x\"\n", options) == Reasons{accepted, Reason::too_long}));
}

static void the_field_limit_is_the_callers() {
  expect_field_limit({}, 1 << 20);
  for (int64_t limit : {0, 1, 100, 3 << 20}) expect_field_limit({4, limit}, size_t(limit));

  // An option that lost its upper half would be 0.
  EXPECT((reasons("a,\"b\"\n", {4, int64_t(1) << 32}) == Reasons{accepted}));
}

static void expect_sample_size(const Options &options, size_t size) {
  Reader reader(options);
  reader.push(std::string(2 * size - 1, '\n'));
  EXPECT(!reader.dialect() && !reader.next());
  reader.push("\n");
  EXPECT(reader.dialect() && reader.next());
}

static void the_sample_size_is_the_callers() {
  expect_sample_size({}, 64 << 10);
  for (int64_t size : {1, 100, 200000}) expect_sample_size({size, 7}, size_t(size));

  const Options huge{int64_t(1) << 32, 7};
  EXPECT(has_dialect("\na;b\n", {Separator::semicolon, Quoting::double_quotes, 2}, huge));
}

static void misuse_throws() {
  EXPECT(throws<std::invalid_argument>([] { Reader({0, 100}); }));
  EXPECT(throws<std::invalid_argument>([] { Reader({100, -1}); }));
  EXPECT(throws<std::invalid_argument>([] { Reader({(int64_t(1) << 48) + 1, 100}); }));
  EXPECT(throws<std::invalid_argument>([] { Reader({100, (int64_t(1) << 48) + 1}); }));

  Reader first;
  first.push("a,b");
  Reader second = std::move(first);
  EXPECT(throws<std::logic_error>([&] { first.next(); }));
  second.finish();
  EXPECT(throws<std::logic_error>([&] { second.push("c"); }));
  EXPECT(second.next()->raw() == "a,b");
}

static void a_row_that_outgrows_the_memory_limit_throws() {
  Options options;
  options.memory_limit = 8 << 20;
  Reader reader(options);
  const std::string chunk(1 << 16, 'x');
  EXPECT(throws<std::bad_alloc>([&] {
    for (int i = 0; i < 1000; i++) reader.push(chunk);
  }));
  EXPECT(throws<std::logic_error>([&] { reader.next(); }));
  EXPECT(throws<std::logic_error>([&] { reader.dialect(); }));
}

// Returns `head`, and then `row` as many times as it takes to reach 100 MB.
static std::string long_file(const std::string &head, const std::string &row) {
  std::string file = head;
  while (file.size() < 100'000'000) file += row;
  return file;
}

// Reads a file within 16 MiB, checks that every byte comes back, and gives each item to `check`.
template <class Check>
static Dialect read_in_bounded_memory(std::string_view file, Options options, Check check) {
  options.memory_limit = 16 << 20;
  Reader reader(options);
  size_t delivered = 0;
  auto check_items = [&] {
    while (auto item = reader.next()) {
      EXPECT(item->raw() == file.substr(delivered, item->raw().size()));
      delivered += item->raw().size();
      check(*item);
    }
  };

  for (size_t at = 0; at < file.size(); at += 1 << 16) {
    reader.push(file.substr(at, 1 << 16));
    check_items();
  }
  reader.finish();
  check_items();
  EXPECT(delivered == file.size());
  return reader.dialect().value();
}

static void a_long_utf16_file_comes_back_in_bounded_memory() {
  auto widen = [](std::string_view text) {
    std::string out;
    for (char c : text) out += {c, '\0'};
    return out;
  };

  // The second file has no line break to end a piece at.
  for (const std::string &row : {widen("1\tAnn\r\n"), widen("1\tAnn\t")}) {
    const std::string file = long_file("\xff\xfe" + widen("id\tname\r\n"), row);
    bool is_first_piece = true;
    read_in_bounded_memory(file, {}, [&](const Item &item) {
      EXPECT(item.rejection() == (is_first_piece ? Reason::utf16 : Reason::continued));
      is_first_piece = false;
    });
  }
}

static Options with_names(const Lines &names) {
  Options options;
  options.names = names;
  return options;
}

static void a_record_has_a_value_for_each_name() {
  // The reader outlives its options, and an item outlives a move of its reader.
  Reader first(with_names({"item", "pr\xe9is"}));
  first.push("Sales, May\nID;Pr\xe9is ;Item\n2;0,20;\"Nut; \"\"zinc\"\"\"\n");
  EXPECT(!first.has_header() && first.missing().empty());
  first.finish();
  EXPECT(first.has_header() && first.missing().empty());

  Item preamble = *first.next();
  EXPECT(!preamble.is_header() && throws<std::out_of_range>([&] { preamble.value("item"); }));
  EXPECT(first.next()->is_header());

  Item record = *first.next();
  Reader second = std::move(first);
  EXPECT(!record.is_header() && record.size() == 3 && record[0] == "2");
  EXPECT(record.value("item") == "Nut; \"zinc\"" && record.value("pr\xe9is") == "0,20");
  EXPECT(record.column("ITEM") == 2 && throws<std::out_of_range>([&] { record.value("ID"); }));
}

static void the_missing_names_are_as_they_were_given() {
  Reader reader(with_names({" Size", "id", "price"}));
  reader.push("id;item\n1;x\n");
  reader.finish();
  EXPECT((!reader.has_header() && reader.missing() == Lines{" Size", "price"}));
}

static void unusable_names_are_refused() {
  for (const Lines &names : {Lines{"id", " ID"}, Lines{"  "}, Lines{"id", ""}}) {
    EXPECT(throws<std::invalid_argument>([&] { Reader reader(with_names(names)); }));
  }
}

static void a_long_file_is_read_by_name_in_bounded_memory() {
  const std::string file = long_file("id;item\n", "1;\"a\nb\"\n");
  read_in_bounded_memory(file, with_names({"id", "price"}), [](const Item &item) {
    EXPECT(item.rejection() == (item.offset() == 0 ? Reason::no_header : Reason::continued));
    EXPECT(item.raw().substr(item.raw().size() - 2) == "\"\n");
  });
  read_in_bounded_memory(file, with_names({"id", "item"}), [](const Item &item) {
    EXPECT(!item.rejection() && item.value("item") == (item.is_header() ? "item" : "a\nb"));
  });
}

static void a_long_run_of_comments_comes_back_in_bounded_memory() {
  const std::string first = "a;b\n", note = "# note, x\n", last = "1;2\n";
  const std::string file = long_file(first, note) + last;
  const size_t notes = (file.size() - first.size() - last.size()) / note.size();

  Options options;
  options.comments = true;
  size_t lines = 0;
  const Dialect dialect = read_in_bounded_memory(file, options, [&](const Item &item) {
    EXPECT(size_t(item.line()) == ++lines);
    if (lines == 1 || lines == notes + 2) {
      EXPECT(!item.rejection() && item.size() == 2 && item[1] == (lines == 1 ? "b" : "2"));
    } else {
      EXPECT(item.rejection() == Reason::comment && item.raw() == note);
    }
  });
  EXPECT(lines == notes + 2 && dialect.separator == Separator::semicolon);
}

int main() {
  every_chunk_size_gives_the_same_items();
  an_item_describes_itself();
  only_a_record_of_swallowed_rows_is_doubtful();
  each_dialect_has_its_own_name();
  each_reason_has_its_own_name();
  comments_are_off_unless_theyre_asked_for();
  the_field_limit_is_the_callers();
  the_sample_size_is_the_callers();
  misuse_throws();
  a_row_that_outgrows_the_memory_limit_throws();
  a_long_utf16_file_comes_back_in_bounded_memory();
  a_record_has_a_value_for_each_name();
  the_missing_names_are_as_they_were_given();
  unusable_names_are_refused();
  a_long_file_is_read_by_name_in_bounded_memory();
  a_long_run_of_comments_comes_back_in_bounded_memory();
}
