// A small import job. It reads a table in any dialect, and writes its records to standard output
// as ordinary CSV. The dialect, each rejected stretch and each doubtful record are reported on
// standard error. Given names, it writes only those columns, under those names. Given
// --comments before the file, it skips the lines that begin with #.
//
// It exits with 0 if every row was read, 1 if some were rejected or doubtful or the names found no
// header, and 2 if it couldn't do its job.
#include <cstdio>
#include <string>
#include <vector>

#include "tablesniff.hpp"

using namespace tablesniff;

static const char *name(Separator separator) {
  switch (separator) {
    case Separator::comma: return "commas";
    case Separator::semicolon: return "semicolons";
    case Separator::tab: return "tabs";
  }
  throw std::logic_error("unknown separator");
}

static const char *name(Quoting quoting) {
  switch (quoting) {
    case Quoting::double_quotes: return "double quotes";
    case Quoting::double_backslash: return "double quotes with backslashes";
    case Quoting::single_quotes: return "single quotes";
    case Quoting::single_backslash: return "single quotes with backslashes";
    case Quoting::unquoted: return "no quotes";
  }
  throw std::logic_error("unknown quoting");
}

static const char *name(Reason reason) {
  switch (reason) {
    case Reason::never_closed: return "a quote never closes";
    case Reason::too_long: return "a quote is open for longer than max_field_size";
    case Reason::text_after_quote: return "a quote isn't closed at the end of a field";
    case Reason::continued: return "the damage continues";
    case Reason::utf16: return "the file is UTF-16, so convert it to UTF-8";
    case Reason::preamble: return "it's above the header";
    case Reason::wrong_width: return "the row isn't as wide as the header";
    case Reason::blank: return "the line is blank";
    case Reason::no_header: return "the file has no header";
    case Reason::comment: return "the line is a comment";
  }
  throw std::logic_error("unknown reason");
}

// A call for each value would cost the job about 4% of its time.
[[gnu::always_inline]]
static inline void append_value(std::string_view value, bool is_quoted, std::string &out) {
  bool needs_quotes = is_quoted;
  for (char c : value) needs_quotes |= c == ',' || c == '"';
  if (!needs_quotes) {
    out += value;
    return;
  }

  out += '"';
  for (char c : value) out.append(c == '"' ? 2 : 1, c);
  out += '"';
}

struct Totals {
  long long records = 0;
  long long rejected = 0;
  long long doubtful = 0;
  bool is_utf16 = false;
};

// The columns that were asked for, and where the header has them.
struct Selection {
  std::vector<std::string> names;
  std::vector<size_t> columns;
};

static void append_selected(const Item &record, Selection &selection, std::string &out) {
  for (size_t i = 0; i < selection.names.size(); i++) {
    if (i > 0) out += ',';
    if (record.is_header()) {
      const std::string &name = selection.names[i];
      selection.columns.push_back(record.column(name));
      append_value(name, name.find_first_of("\r\n") != name.npos, out);
    } else {
      const size_t column = selection.columns.at(i);
      const std::string_view value = record[column];
      // An empty value that's alone would be a blank line, which the next program may drop.
      const bool is_blank_line = value.empty() && selection.names.size() == 1;
      append_value(value, record.is_quoted(column) || is_blank_line, out);
    }
  }
}

static void drain(Reader &reader, Selection &selection, Totals &totals) {
  std::string out;
  while (auto item = reader.next()) {
    if (auto reason = item->rejection()) {
      if (reason == Reason::blank || reason == Reason::comment) continue;
      totals.rejected += reason != Reason::preamble;
      totals.is_utf16 |= reason == Reason::utf16;
      std::fprintf(stderr, "line %lld: set aside %zu bytes at offset %lld: %s\n",
                   (long long)item->line(), item->raw().size(), (long long)item->offset(),
                   name(*reason));
      continue;
    }

    if (item->is_doubtful()) {
      totals.doubtful++;
      std::fprintf(stderr, "line %lld: doubtful record of %zu bytes at offset %lld: %s\n",
                   (long long)item->line(), item->raw().size(), (long long)item->offset(),
                   "a stray quote may have joined several rows");
    }

    totals.records++;
    if (selection.names.empty()) {
      for (size_t i = 0; i < item->size(); i++) {
        if (i > 0) out += ',';
        append_value((*item)[i], item->is_quoted(i), out);
      }
    } else {
      append_selected(*item, selection, out);
    }
    out += '\n';
  }

  if (std::fwrite(out.data(), 1, out.size(), stdout) != out.size() || std::fflush(stdout) != 0) {
    throw std::runtime_error("can't write the records");
  }
}

static void report_no_header(const std::vector<std::string> &missing) {
  std::string line = "no header was found";
  for (size_t i = 0; i < missing.size(); i++) line += (i == 0 ? ", missing: " : ", ") + missing[i];
  std::fprintf(stderr, "%s\n", line.c_str());
}

static int import(const char *path, const Options &options) {
  std::unique_ptr<FILE, int (*)(FILE *)> file(std::fopen(path, "rb"), std::fclose);
  if (!file) throw std::runtime_error("can't open the file");

  Reader reader(options);
  Selection selection{options.names, {}};
  Totals totals;
  std::vector<char> chunk(1 << 16);
  while (size_t size = std::fread(chunk.data(), 1, chunk.size(), file.get())) {
    reader.push({chunk.data(), size});
    drain(reader, selection, totals);
  }
  if (std::ferror(file.get())) throw std::runtime_error("can't read the file");

  reader.finish();
  drain(reader, selection, totals);

  const bool lacks_header = !options.names.empty() && !reader.has_header();
  if (lacks_header && !totals.is_utf16) report_no_header(reader.missing());

  const Dialect dialect = reader.dialect().value();
  std::fprintf(stderr, "%s, %s, columns: %zu, records: %lld, rejected: %lld",
               name(dialect.separator), name(dialect.quoting), dialect.columns, totals.records,
               totals.rejected);
  if (totals.doubtful > 0) std::fprintf(stderr, ", doubtful: %lld", totals.doubtful);
  std::fputc('\n', stderr);
  return totals.rejected > 0 || totals.doubtful > 0 || lacks_header;
}

int main(int argc, char **argv) {
  const bool has_comments = argc > 1 && std::string_view(argv[1]) == "--comments";
  const int file_at = has_comments ? 2 : 1;
  if (argc <= file_at) {
    std::fputs("usage: import_table [--comments] FILE [NAME...]\n", stderr);
    return 2;
  }

  try {
    Options options;
    options.comments = has_comments;
    options.names.assign(argv + file_at + 1, argv + argc);
    return import(argv[file_at], options);
  } catch (const std::invalid_argument &) {  // Of these options, only the names can be refused.
    std::fputs("import_table: a name is blank, or matches another\n", stderr);
    return 2;
  } catch (const std::exception &error) {
    std::fprintf(stderr, "%s: %s\n", argv[file_at], error.what());
    return 2;
  }
}
