// Reads a whole file through the calls that C++ makes.

import ./guesser
import ./helpers { Kept, chunks_of, keep }
import ./model
import ./tablesniff { Dialect, Options, Reader }

// All that a reader says about a file. `rows` has each record's value for each name.
pub data Outcome {
  dialect: Dialect,
  has_header: Bool,
  missing: List<Text>,
  items: List<Kept>,
  rows: List<List<Text>>,
}

pub fn drain(edit reader: Reader, edit items: List<Kept>) {
  while reader.advance() {
    items.push(keep(reader.item() else panic("there's an item")))
  }
}

pub fn read_in_chunks(
  file: [u8],
  options: Options = Options {},
  chunk_sizes: [u8] = [],
) -> Outcome {
  var reader = Reader(options), items = List<Kept>()
  for chunk in chunks_of(file, chunk_sizes) {
    reader.push(chunk)
    drain(edit reader, edit items)
  }

  reader.finish()
  drain(edit reader, edit items)
  columns = options.names.filter_map(name => reader.column(name))
  Outcome {
    dialect: reader.dialect() else panic("a finished reader has a dialect"),
    has_header: reader.has_header(),
    missing: reader.missing().map(name => name.utf8_lossy()),
    items,
    rows: items
      .filter(item => item.rejection is none)
      .map(item => columns.map(at => item.values[at].utf8_lossy())),
  }
}

// Reads a file whole, and checks that it's the same a byte at a time.
pub fn read_both_ways(file: [u8], options: Options) -> Outcome {
  whole = read_in_chunks(file, options)
  expect read_in_chunks(file, options, List.filled(file.size, u8(1))) == whole
  whole
}

// Checks that a reader says all that the plain versions do.
pub fn expect_plain_outcome(file: [u8], options: Options, chunk_sizes: [u8]) {
  Options { sample_size, max_field_size, names, comments } = options
  found = read_in_chunks(file, options, chunk_sizes)
  plain = guesser.guess_plainly(file, sample_size, max_field_size, names, comments)
  expect found.dialect == plain.dialect and found.has_header == (plain.heading is :at(_))
  expect found.missing == plain.missing.map(name => name.utf8_lossy())

  rules = guesser.rules_of(plain.dialect, max_field_size, plain.heading)
  items = model.read_plainly(file, model.Rules { ..rules, has_comments: comments })
  expect found.items == items
  expect found.rows == items
    .filter(item => item.rejection is none)
    .map(item => plain.positions.map(at => item.values[at].utf8_lossy()))
}
