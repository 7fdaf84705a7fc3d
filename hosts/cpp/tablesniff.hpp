// The C++17 face of the library. It owns the C handle, and turns a stopped call into an exception.
#pragma once

#include <memory>
#include <new>
#include <optional>
#include <stdexcept>
#include <string>
#include <string_view>
#include <vector>

#include "tablesniff.h"

// The C header's types are hidden. Without this, GCC warns about each class that holds one.
#pragma GCC visibility push(default)
namespace tablesniff {

enum class Separator {
  comma = tablesniff_Separator_comma,
  semicolon = tablesniff_Separator_semicolon,
  tab = tablesniff_Separator_tab,
};

enum class Quoting {
  double_quotes = tablesniff_Quoting_double,
  double_backslash = tablesniff_Quoting_double_backslash,
  single_quotes = tablesniff_Quoting_single,
  single_backslash = tablesniff_Quoting_single_backslash,
  unquoted = tablesniff_Quoting_unquoted,
};

enum class Reason {
  never_closed = tablesniff_Reason_never_closed,
  too_long = tablesniff_Reason_too_long,
  text_after_quote = tablesniff_Reason_text_after_quote,
  continued = tablesniff_Reason_continued,
  utf16 = tablesniff_Reason_utf16,
  preamble = tablesniff_Reason_preamble,
  wrong_width = tablesniff_Reason_wrong_width,
  blank = tablesniff_Reason_blank,
  no_header = tablesniff_Reason_no_header,
  comment = tablesniff_Reason_comment,
};

struct Dialect {
  Separator separator;
  Quoting quoting;
  // The header's width, if names found one. Otherwise it's what the sample's rows typically have,
  // and a record may have more or fewer.
  size_t columns;
};

struct Options {
  int64_t sample_size = tablesniff_default_options().sample_size;
  int64_t max_field_size = tablesniff_default_options().max_field_size;
  size_t memory_limit = 0;  // The most bytes that the reader may hold, or 0 for no limit.
  // The columns that you need. If there are any, the table begins at the row that has them.
  std::vector<std::string> names = {};
  // Whether a line that begins with # is a comment, unless it's inside a properly quoted field.
  bool comments = tablesniff_default_options().comments;
};

// A record or a rejected stretch. It and its string_views borrow from the Reader, and are valid
// until the Reader's next push, finish or next.
class Item {
 public:
  int64_t offset() const { return item_.offset; }
  int64_t line() const { return item_.line; }
  std::string_view raw() const { return view(item_.raw); }

  // This is empty for a record.
  std::optional<Reason> rejection() const {
    if (!item_.rejection.is_some) return std::nullopt;
    return Reason(item_.rejection.value);
  }

  // Whether it's a record whose lines mostly look like rows, as if a stray quote had swallowed them.
  bool is_doubtful() const { return item_.is_doubtful; }

  // Whether it's the record in which the names were found.
  bool is_header() const { return item_.is_header; }

  // A record has at least one field, and a rejected stretch has none.
  size_t size() const { return item_.fields.size; }
  bool is_quoted(size_t index) const { return field(index).is_quoted; }

  // Returns a field's value, without its quotes and escapes.
  std::string_view operator[](size_t index) const {
    const tablesniff_Field &span = field(index);
    return view(item_.text).substr(size_t(span.start), size_t(span.end - span.start));
  }

  // Returns which field is under one of the options' names. It's the same for every record. Throws
  // std::out_of_range for any other name, or if the file has no header.
  size_t column(std::string_view name) const {
    const tablesniff_IntOrNone found = tablesniff_Reader_column(reader_, bytes_of(name));
    if (!found.is_some) throw std::out_of_range("tablesniff: there's no such column");
    return size_t(found.value);
  }

  // Returns a record's value for one of the options' names.
  std::string_view value(std::string_view name) const { return (*this)[column(name)]; }

 private:
  friend class Reader;
  explicit Item(const tablesniff_Reader *reader)
      : reader_(reader), item_(tablesniff_Reader_item(reader).value) {}

  const tablesniff_Field &field(size_t index) const {
    if (index >= size()) throw std::out_of_range("tablesniff: there's no such field");
    return item_.fields.data[index];
  }

  static std::string_view view(tablesniff_Bytes bytes) {
    return {reinterpret_cast<const char *>(bytes.data), bytes.size};
  }

  static tablesniff_Bytes bytes_of(std::string_view text) {
    return {reinterpret_cast<const uint8_t *>(text.data()), text.size()};
  }

  const tablesniff_Reader *reader_;
  tablesniff_Item item_;
};

// Reads one file, on one thread at a time. A call that runs out of memory throws std::bad_alloc,
// and the Reader is then lost: later calls throw std::logic_error.
class Reader {
 public:
  // Throws std::invalid_argument if an option is out of range, a name is blank or two names match.
  explicit Reader(const Options &options = {}) : state_(std::make_unique<State>()) {
    state_->heap.limit = options.memory_limit;

    // A list whose capacity is 0 is only read, and the library keeps a copy of its own.
    std::vector<tablesniff_U8List> names;
    for (const std::string &name : options.names) {
      names.push_back({const_cast<uint8_t *>(Item::bytes_of(name).data), name.size(), 0});
    }

    const tablesniff_Options lent{options.sample_size, options.max_field_size,
                                  {names.data(), names.size(), 0}, options.comments};
    const auto status = tablesniff_try_Reader_new(heap(), &lent, handle());
    if (status == tablesniff_PANICKED) throw std::invalid_argument(tablesniff_stopped());
    check(status);
  }

  // Copies in the file's next bytes. Throws std::logic_error after finish.
  void push(std::string_view chunk) {
    tablesniff_NothingOrMisuse result;
    check(tablesniff_try_Reader_push(heap(), handle(), Item::bytes_of(chunk), &result));
    if (result.kind == tablesniff_NothingOrMisuse_failed) {
      throw std::logic_error("tablesniff: a chunk was pushed after finish");
    }
  }

  // Says that the file has ended. Call next afterward, for the items that are left.
  void finish() { check(tablesniff_try_Reader_finish(heap(), handle())); }

  // Returns nothing if the next item takes more input or, after finish, if none are left.
  std::optional<Item> next() {
    bool has_item;
    check(tablesniff_try_Reader_advance(heap(), handle(), &has_item));
    if (!has_item) return std::nullopt;
    return Item(handle());
  }

  // Returns nothing until the sample is complete or the file has ended.
  std::optional<Dialect> dialect() const {
    tablesniff_DialectOrNone found;
    check(tablesniff_try_Reader_dialect(heap(), handle(), &found));
    if (!found.is_some) return std::nullopt;
    const tablesniff_Dialect &chosen = found.value;
    return Dialect{Separator(chosen.separator), Quoting(chosen.quoting), size_t(chosen.columns)};
  }

  // Says whether the names found a header. It's false until the dialect is known.
  bool has_header() const {
    bool found;
    check(tablesniff_try_Reader_has_header(heap(), handle(), &found));
    return found;
  }

  // Returns the names that no row of the sample has, in the options' order. There are none until
  // the dialect is known.
  std::vector<std::string> missing() const {
    tablesniff_U8ListSlice found;
    check(tablesniff_try_Reader_missing(heap(), handle(), &found));
    std::vector<std::string> names;
    for (size_t i = 0; i < found.size; i++) {
      names.emplace_back(Item::view({found.data[i].data, found.data[i].size}));
    }
    return names;
  }

 private:
  // A heap can't move once it has been used, so a Reader that moves takes only a pointer to it.
  struct State {
    tablesniff_Heap heap{};
    tablesniff_Reader reader{};
    ~State() { tablesniff_free_heap(&heap); }
  };

  State &state() const {
    if (!state_) throw std::logic_error("tablesniff: this reader has been moved from");
    return *state_;
  }

  tablesniff_Heap *heap() const { return &state().heap; }
  tablesniff_Reader *handle() const { return &state().reader; }

  static void check(tablesniff_TryStatus status) {
    if (status == tablesniff_RETURNED) return;
    if (status == tablesniff_OUT_OF_MEMORY) throw std::bad_alloc();
    if (status == tablesniff_HEAP_LOST) throw std::logic_error("tablesniff: this reader is lost");
    throw std::runtime_error(tablesniff_stopped());
  }

  std::unique_ptr<State> state_;
};

}  // namespace tablesniff
#pragma GCC visibility pop
