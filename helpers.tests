// What several modules' tests share.

import random
import ./items { Item, Reason }

// An item that outlives its reader.
pub data Kept {
  offset: Int,
  line: Int,
  raw: List<u8>,
  rejection: Reason?,
  values: List<List<u8>>,
  is_doubtful: Bool = false,
  is_header: Bool = false,
}

pub fn keep(item: Item) -> Kept {
  values = item.fields.map(field => copy item.text[field.start..field.end])
  Kept {
    offset: item.offset,
    line: item.line,
    raw: item.raw,
    rejection: item.rejection,
    values,
    is_doubtful: item.is_doubtful,
    is_header: item.is_header,
  }
}

// Writes a record as `a|b`, and a rejected stretch as its reason and its bytes.
pub fn describe(items: [Kept]) -> List<Text> {
  items.map(item => match item.rejection {
    some(reason) => "{reason.name}: {item.raw.utf8_lossy()}"
    none => item.values.map(value => value.utf8_lossy()).join("|")
  })
}

pub fn bytes_of(texts: [Str]) -> List<List<u8>> { texts.map(text => copy text.bytes) }

// Cuts a file into chunks of 0 to 7 bytes, and a last one that has the rest.
pub fn chunks_of(file: [u8], sizes: [u8]) -> List<List<u8>> {
  var chunks = List<List<u8>>(), at = 0
  for size in sizes {
    end = min(at + Int(size) % 8, file.size)
    chunks.push(copy file[at..end])
    at = end
  }

  chunks.push(copy file[at..])
  chunks
}

// Makes up a file that's dense with the bytes that matter. Plain random bytes would seldom close a
// quote.
pub fn noisy_file(edit rng: random.Rng) -> List<u8> {
  pieces = [
    "a",
    "bc",
    ",",
    ",",
    ";",
    "\t",
    "\n",
    "\n",
    "\r",
    "\r\n",
    `"`,
    `,"`,
    `",`,
    "\"\n",
    `""`,
    "'",
    ",'",
    "',",
    "\\",
    "\u{FEFF}",
    "1,2\n",
    "1;2;3\n",
    "a long run of plain text",
  ]

  var file = List<u8>()
  for _ in 0..rng.below(60) { file.extend(pieces[rng.below(pieces.size)]) }
  file
}

// Puts comments, or a `#` that makes one of what's there, before some of a file's lines. Those may
// be inside its quoted fields.
pub fn with_notes(file: [u8], edit rng: random.Rng) -> List<u8> {
  notes = [
    "#", "#\n", "# a,b\n", "#;;\r\n", "#\t\r", "#,\"a\n", "#;'a\n", "# 5\"\n", " #", "#,id,no\n",
  ]

  var noted = List<u8>()
  if rng.below(8) == 0 { noted.extend("\u{FEFF}") }
  for at in 0..=file.size {
    while (at == 0 or file[at - 1] is '\r' | '\n') and rng.below(4) == 0 {
      noted.extend(notes[rng.below(notes.size)])
    }

    if at < file.size { noted.push(file[at]) }
  }

  noted
}

pub fn chunk_sizes(edit rng: random.Rng) -> List<u8> {
  List.filled_by(rng.below(100), _ => u8(rng.below(8)))
}

// Makes up a small table from a few kinds of value, so that rival dialects often come close or tie.
pub fn close_table(edit rng: random.Rng) -> List<u8> {
  values = [
    "",
    "1,5",
    "1,5, 2",
    "a, b",
    "a;b",
    "a\tb",
    `"a"`,
    `"a,b;c"`,
    "\"a\nb\"",
    `"a`,
    `a"`,
    `"a" b`,
    `"a" b`,
    `"a\"b"`,
    `"a\"`,
    `'a'`,
    `'a'`,
    `'a,b;c'`,
    `'a`,
    `'a\'b'`,
  ]

  kinds = List.filled_by(1 + rng.below(4), _ => values[rng.below(values.size)]) + ["x"]
  separators = List.filled_by(1 + rng.below(2), _ => [",", ";", "\t"][rng.below(3)])
  widths = List.filled_by(1 + rng.below(3), _ => 1 + rng.below(3))

  var file = List<u8>()
  for _ in 0..rng.below(14) {
    row = List.filled_by(widths[rng.below(widths.size)], _ => kinds[rng.below(kinds.size)])
    file.extend(row.join(separators[rng.below(separators.size)]) + "\n")
  }

  file
}
