// Finds the least memory_limit under which a short file can be read, and then reads a long file of
// the same rows under that very limit. It does so for many options, row sizes and chunk sizes.
#include <cstdio>
#include <random>
#include <string>
#include <vector>

#include "tablesniff.hpp"

using namespace tablesniff;

enum class Rows { plain, escaped, wide, strays, debris };

struct Trial {
  size_t sample_size, max_field_size, longest_value, longest_chunk;
  Rows rows;
  std::vector<std::string> names = {};

  size_t sum() const { return sample_size + max_field_size + longest_value + longest_chunk; }
};

static std::string make_row(const Trial &trial, std::mt19937 &rng) {
  const size_t size = rng() % (trial.longest_value + 1);
  const std::string value(size, 'x'), quoted = value.substr(0, trial.max_field_size / 2);
  switch (trial.rows) {
    case Rows::plain: return "1," + value + "\r\n";
    case Rows::escaped: return "\"\"\"\n" + quoted + "\"," + value + "\n";
    case Rows::wide: return std::string(size, ',') + "\n";
    case Rows::strays: return (rng() % 8 == 0 ? "1,\"" : "1,") + value + "\n";
    case Rows::debris: return value + "\n";
  }
  throw std::logic_error("unknown kind of row");
}

// A file is `head` and then `chunks` many times over. Those outlast the sample and any quote.
struct File {
  std::string head;
  std::vector<std::string> chunks;
};

static File make_file(const Trial &trial, std::mt19937 &rng) {
  File file{trial.rows == Rows::debris ? "a,b\n1,\"2\n" : "a,b\n", {}};
  std::string body;
  while (body.size() < 2 * trial.sum()) body += make_row(trial, rng);

  // A row over the limit ends a piece of a stretch. Without one, each lap would be cut at other
  // rows, and the largest piece might come only after the short file has ended.
  if (trial.rows == Rows::debris) body += std::string(trial.max_field_size, 'x') + "\n";

  for (size_t at = 0; at < body.size(); at += file.chunks.back().size()) {
    file.chunks.push_back(body.substr(at, 1 + rng() % trial.longest_chunk));
  }
  return file;
}

static bool fits(const Trial &trial, const File &file, int laps, size_t limit) try {
  Reader reader({int64_t(trial.sample_size), int64_t(trial.max_field_size), limit, trial.names});
  reader.push(file.head);
  while (laps--) {
    for (const std::string &chunk : file.chunks) {
      reader.push(chunk);
      while (reader.next()) {}
    }
  }
  reader.finish();
  while (reader.next()) {}
  return true;
} catch (const std::bad_alloc &) {
  return false;
}

static bool fail(const Trial &trial, const char *what, size_t limit) {
  std::printf("FAILED: %s %zu bytes, with sample %zu, field %zu, value %zu, chunk %zu, rows %d\n",
              what, limit, trial.sample_size, trial.max_field_size, trial.longest_value,
              trial.longest_chunk, int(trial.rows));
  return false;
}

static bool run(const Trial &trial, std::mt19937 &rng) {
  const int short_laps = 4, long_laps = 100;
  const File file = make_file(trial, rng);

  // A list may have twice the room that it needs, and a field's place takes 24 bytes.
  const size_t most_fields = trial.rows == Rows::wide ? trial.longest_value + 1 : 3;
  size_t low = 1, high = 4096 + 8 * trial.sum() + 48 * most_fields;
  if (!fits(trial, file, short_laps, high)) return fail(trial, "a short file takes over", high);

  while (low < high) {
    const size_t middle = (low + high) / 2;
    if (fits(trial, file, short_laps, middle)) {
      high = middle;
    } else {
      low = middle + 1;
    }
  }

  if (high == 1) return fail(trial, "memory_limit is ignored at", high);
  return fits(trial, file, long_laps, high) || fail(trial, "only a long file takes over", high);
}

int main() {
  std::mt19937 rng(1);
  bool is_right = true;
  for (size_t sample_size : {1, 2000}) {
    for (size_t max_field_size : {0, 60, 8000}) {
      for (size_t longest_value : {16, 300, 6000}) {
        for (size_t longest_chunk : {7, 500, 20000}) {
          for (Rows rows : {Rows::plain, Rows::escaped, Rows::wide, Rows::strays, Rows::debris}) {
            is_right &= run({sample_size, max_field_size, longest_value, longest_chunk, rows}, rng);
          }
        }
      }
    }
  }

  // These sizes are over the defaults.
  is_right &= run({100000, 2 << 20, 200000, 200000, Rows::debris}, rng);

  // The first name finds a header, and the second doesn't.
  for (const char *name : {"a", "c"}) {
    for (Rows rows : {Rows::plain, Rows::escaped, Rows::wide, Rows::strays, Rows::debris}) {
      is_right &= run({2000, 60, 300, 500, rows, {name}}, rng);
    }
  }
  return !is_right;
}
