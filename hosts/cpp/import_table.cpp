// A small import job. It reads a table in any dialect, and writes its records to standard output
// as ordinary CSV. The dialect, each rejected stretch and each doubtful record are reported on
// standard error. Given names, it writes only those columns, under those names. Given
// --comments before the file, it skips the lines that begin with #.
//
// It exits with 0 if every row was read, 1 if some were rejected or doubtful or the names found no
// header, and 2 if it couldn't do its job.
#include <cstdio>
#include <string>
#include <vector>

#include "tablesniff.hpp"

using namespace tablesniff;

static const char *name(Separator separator) {
  switch (separator) {
    case Separator::comma: return "commas";
    case Separator::semicolon: return "semicolons";
    case Separator::tab: return "tabs";
  }
  throw std::logic_error("unknown separator");
}

static const char *name(Quoting quoting) {
  switch (quoting) {
    case Quoting::double_quotes: return "double quotes";
    case Quoting::double_backslash: return "double quotes with backslashes";
    case Quoting::single_quotes: return "single quotes";
    case Quoting::single_backslash: return "single quotes with backslashes";
    case Quoting::unquoted: return "no quotes";
  }
  throw std::logic_error("unknown quoting");
}

static const char *name(Reason reason) {
  switch (reason) {
    case Reason::never_closed: return "a quote never closes";
    case Reason::too_long: return "a quote is open for longer than max_field_size";
    case Reason::text_after_quote: return "a quote isn't closed at the end of a field";
    case Reason::continued: return "the damage continues";
    case Reason::utf16: return "the file is UTF-16, so convert it to UTF-8";
    case Reason::preamble: return "it's above the header";
    case Reason::wrong_width: return "the row isn't as wide as the header";
    case Reason::blank: return "the line is blank";
    case Reason::no_header: return "the file has no header";
    case Reason::comment: return "the line is a comment";
  }
  throw std::logic_error("unknown reason");
}

// A call for each value would cost the job about 4% of its time.
[[gnu::always_inline]]
static inline void append_value(std::string_view value, bool is_quoted, std::string &out) {
  bool needs_quotes = is_quoted;
  for (char c : value) needs_quotes |= c == ',' || c == '"';
  if (!needs_quotes) {
    out += value;
    return;
  }

  out += '"';
  for (char c : value) out.append(c == '"' ? 2 : 1, c);
  out += '"';
}

// Writes records to standard output. Given names, it writes only those columns.
class Writer {
 public:
  explicit Writer(const std::vector<std::string> &names) : names_(names) {}

  // With names, this has to come before the first record below the header.
  void find_columns(const Item &header) {
    for (const std::string &name : names_) columns_.push_back(header.column(name));
  }

  // A call for each record would cost the job about 2% of its time, if the rows are short.
  [[gnu::always_inline]]
  void add(const Item &record) {
    if (names_.empty()) {
      add_every_value(record);
    } else if (record.is_header()) {
      add_names();
    } else {
      add_named_values(record);
    }
    out_ += '\n';
  }

  void flush() {
    const size_t written = std::fwrite(out_.data(), 1, out_.size(), stdout);
    if (written != out_.size() || std::fflush(stdout) != 0) {
      throw std::runtime_error("can't write the records");
    }
    out_.clear();
  }

 private:
  [[gnu::always_inline]]
  void add_every_value(const Item &record) {
    for (size_t i = 0; i < record.size(); i++) {
      if (i > 0) out_ += ',';
      append_value(record[i], record.is_quoted(i), out_);
    }
  }

  void add_names() {
    for (size_t i = 0; i < names_.size(); i++) {
      if (i > 0) out_ += ',';
      append_value(names_[i], names_[i].find_first_of("\r\n") != std::string::npos, out_);
    }
  }

  void add_named_values(const Item &record) {
    for (size_t i = 0; i < columns_.size(); i++) {
      if (i > 0) out_ += ',';
      const std::string_view value = record[columns_[i]];
      // An empty value that's alone would be a blank line, which the next program may drop.
      const bool is_blank_line = value.empty() && columns_.size() == 1;
      append_value(value, record.is_quoted(columns_[i]) || is_blank_line, out_);
    }
  }

  const std::vector<std::string> names_;
  std::vector<size_t> columns_;  // Where the header has each of the names.
  std::string out_;
};

struct Totals {
  long long records = 0;
  long long rejected = 0;
  long long doubtful = 0;

  void count_stretch(Reason reason) { rejected += reason != Reason::preamble; }

  void count_record(const Item &record) {
    records++;
    if (record.is_doubtful()) doubtful++;
  }
};

// Blank lines and comments are neither reported nor counted.
static bool is_ignored(Reason reason) {
  return reason == Reason::blank || reason == Reason::comment;
}

static void report_stretch(const Item &stretch, Reason reason) {
  std::fprintf(stderr, "line %lld: set aside %zu bytes at offset %lld: %s\n",
               (long long)stretch.line(), stretch.raw().size(), (long long)stretch.offset(),
               name(reason));
}

static void report_doubtful(const Item &record) {
  std::fprintf(stderr, "line %lld: doubtful record of %zu bytes at offset %lld: %s\n",
               (long long)record.line(), record.raw().size(), (long long)record.offset(),
               "a stray quote may have joined several rows");
}

static void report_no_header(const std::vector<std::string> &missing) {
  std::string line = "no header was found";
  for (size_t i = 0; i < missing.size(); i++) line += (i == 0 ? ", missing: " : ", ") + missing[i];
  std::fprintf(stderr, "%s\n", line.c_str());
}

static void report_summary(const Dialect &dialect, const Totals &totals) {
  std::fprintf(stderr, "%s, %s, columns: %zu, records: %lld, rejected: %lld",
               name(dialect.separator), name(dialect.quoting), dialect.columns, totals.records,
               totals.rejected);
  if (totals.doubtful > 0) std::fprintf(stderr, ", doubtful: %lld", totals.doubtful);
  std::fputc('\n', stderr);
}

static int import(const char *path, const Options &options) {
  std::unique_ptr<FILE, int (*)(FILE *)> file(std::fopen(path, "rb"), std::fclose);
  if (!file) throw std::runtime_error("can't open the file");

  Reader reader(options);
  Writer writer(options.names);
  Totals totals;
  bool is_utf16 = false;
  auto drain = [&] {
    while (auto item = reader.next()) {
      const std::optional<Reason> reason = item->rejection();
      if (!reason) {
        if (item->is_doubtful()) report_doubtful(*item);
        totals.count_record(*item);
        if (item->is_header()) writer.find_columns(*item);
        writer.add(*item);
      } else if (!is_ignored(*reason)) {
        report_stretch(*item, *reason);
        totals.count_stretch(*reason);
        if (reason == Reason::utf16) is_utf16 = true;
      }
    }
    writer.flush();
  };

  std::vector<char> chunk(1 << 16);
  while (size_t size = std::fread(chunk.data(), 1, chunk.size(), file.get())) {
    reader.push({chunk.data(), size});
    drain();
  }
  if (std::ferror(file.get())) throw std::runtime_error("can't read the file");

  reader.finish();
  drain();

  // A UTF-16 file has been reported already, and its names may well be there.
  const bool lacks_header = !options.names.empty() && !reader.has_header();
  if (lacks_header && !is_utf16) report_no_header(reader.missing());
  report_summary(reader.dialect().value(), totals);
  return totals.rejected > 0 || totals.doubtful > 0 || lacks_header;
}

int main(int argc, char **argv) {
  const bool has_comments = argc > 1 && std::string_view(argv[1]) == "--comments";
  const int file_at = has_comments ? 2 : 1;
  if (argc <= file_at) {
    std::fputs("usage: import_table [--comments] FILE [NAME...]\n", stderr);
    return 2;
  }

  try {
    Options options;
    options.comments = has_comments;
    options.names.assign(argv + file_at + 1, argv + argc);
    return import(argv[file_at], options);
  } catch (const std::invalid_argument &) {  // Of these options, only the names can be refused.
    std::fputs("import_table: a name is blank, or matches another\n", stderr);
    return 2;
  } catch (const std::exception &error) {
    std::fprintf(stderr, "%s: %s\n", argv[file_at], error.what());
    return 2;
  }
}
