// Reads a whole file through the calls that C++ makes, for the tests of names and of comments.

import ./helpers { Kept, chunks_of, keep }
import ./tablesniff { Dialect, Options, Reader }

// All that a reader says about a file. `rows` has each record's value for each name.
pub data Outcome {
  dialect: Dialect,
  has_header: Bool,
  missing: List<Text>,
  items: List<Kept>,
  rows: List<List<Text>>,
}

fn drain(edit reader: Reader, edit items: List<Kept>) {
  while reader.advance() {
    items.push(keep(reader.item() else panic("there's an item")))
  }
}

pub fn read_in_chunks(file: [u8], options: Options, chunk_sizes: [u8]) -> Outcome {
  var reader = Reader(options), items = List<Kept>()
  for chunk in chunks_of(file, chunk_sizes) {
    reader.push(chunk)
    drain(edit reader, edit items)
  }

  reader.finish()
  drain(edit reader, edit items)
  columns = options.names.filter_map(name => reader.column(name))
  Outcome {
    dialect: reader.dialect() else panic("a finished reader has a dialect"),
    has_header: reader.has_header(),
    missing: reader.missing().map(name => name.utf8_lossy()),
    items,
    rows: items
      .filter(item => item.rejection is none)
      .map(item => columns.map(at => item.values[at].utf8_lossy())),
  }
}

// Reads a file whole, and checks that it's the same a byte at a time.
pub fn read_both_ways(file: [u8], options: Options) -> Outcome {
  whole = read_in_chunks(file, options, [])
  expect read_in_chunks(file, options, List.filled(file.size, u8(1))) == whole
  whole
}
