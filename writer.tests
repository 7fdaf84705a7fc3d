// Writes tables as another program would, so that a test knows the right answer without scoring
// anything. It calls none of the library's code.

import random

pub type Table = List<List<Text>>

pub data Style { separator: Text, quote: Text, escape: Text, quotes_everything: Bool = false }

pub fn write(rows: Table, style: Style) -> Text {
  rows.map(row => row.map(value => write_value(value, style)).join(style.separator) + "\n").join("")
}

fn write_value(value: Str, style: Style) -> Text {
  needs_quotes =
    [style.separator, style.quote, style.escape, `"`, "\n"].any(mark => value.contains(mark))
  if not needs_quotes and not style.quotes_everything { return value }

  var text = copy style.quote
  for char in value.chars {
    if [style.quote, style.escape].has("{char}") { text.add(style.escape) }
    text.push_char(char)
  }

  text + style.quote
}

pub fn any_separator(edit rng: random.Rng) -> Text { [",", ";", "\t"][rng.below(3)] }

pub fn other_separator(separator: Str, edit rng: random.Rng) -> Text {
  [",", ";", "\t"].filter(other => other != separator)[rng.below(2)]
}

pub fn header(width: Int) -> List<Text> { List.filled_by(width, at => "column {at}") }

// Makes up a table that has an apostrophe every ten rows or more, and a few short rows.
pub fn table_with_apostrophes(edit rng: random.Rng) -> Table {
  names = ["'t Hart", "'90s", "Niccolo'", "5'", "O'Neil", "Doe, Jo"]
  width = 2 + rng.below(3)

  var rows = [header(width)].filter(_ => rng.below(4) > 0)
  for block in 0..2 + rng.below(6) {
    if block > 0 or rng.below(2) == 0 {
      rows.grow_by(rng.below(4), List.filled(width - 1, "short"))
      rows.grow_by(10 + rng.below(20), List.filled(width, "x"))
    }

    var row = List<Text>.filled(width, "x")
    row[rng.below(2)] = names[rng.below(names.size)]
    rows.push(row)
  }

  rows
}

// Makes up a table with a header, from a few kinds of value that look like another dialect's marks.
pub fn awkward_table(edit rng: random.Rng) -> Table {
  pieces = ["a", "1", " ", ",", ",", ";", "\t", "\n", `"`, `"`, "'", "\\", `"b",`, `,"c"`, `'d',`]
  kinds = List.filled_by(1 + rng.below(3), _ => {
    List.filled_by(rng.below(5), _ => pieces[rng.below(pieces.size)]).join("")
  })

  width = 2 + rng.below(3)
  values = kinds + ["x"]
  rows = List.filled_by(1 + rng.below(12), _ => {
    List.filled_by(width, _ => values[rng.below(values.size)])
  })

  [header(width)] + rows
}

// Makes up a table whose values are dense with separators and line breaks.
pub fn table_with_lines(edit rng: random.Rng, separator: Str) -> Table {
  pieces = ["a", separator, separator, separator, "\n", "\r", "\r\n", `"`]
  width = 1 + rng.below(3)
  List.filled_by(1 + rng.below(5), _ => {
    List.filled_by(width, _ => {
      List.filled_by(rng.below(7), _ => pieces[rng.below(pieces.size)]).join("")
    })
  })
}

// Makes up a table in which most rows have `mark` in a value that has to be quoted. It's the same
// number of times in each of those, and the rows above them may have any width.
pub fn table_with_lists(edit rng: random.Rng, mark: Str) -> Table {
  values = ["x", "", "1{mark}50", "3{mark}995{mark}746"]
  var row = List.filled_by(1 + rng.below(3), _ => values[rng.below(values.size)])
  row.insert(rng.below(row.size + 1), ["a 5\" pipe{mark} long", "a{mark}b\"c"][rng.below(2)])

  marks = row.sum(value => value.count(mark))
  above = List.filled_by(rng.below(3), _ => {
    ["Sales" + "{mark} May".repeat(marks)] + header(rng.below(row.size + 1))
  })

  above + List.filled(above.size + 1 + rng.below(5), row)
}

// Makes up a table with a header and an early row of long values. Each of those holds a table of
// its own, with any separator, and has at most `limit` bytes.
pub fn table_with_long_row(edit rng: random.Rng, limit: Int) -> Table {
  width = 2 + rng.below(5)
  inner_row = List<Text>.filled(2 + rng.below(3), "a").join(any_separator(edit rng))
  line = inner_row + ["\n", "\r\n", " "][rng.below(3)]
  long_row = List.filled_by(width, _ => line.repeat(rng.below(limit / line.size + 1)))
  short_rows = List.filled(rng.below(3), List<Text>.filled(width, "x"))
  [header(width)] + short_rows + [long_row] + short_rows
}

// Encodes text as UTF-16, after a byte order mark. Each character has to fit in one code unit.
pub fn utf16(text: Str, is_big_endian: Bool) -> List<u8> {
  var file = List<u8>()
  for char in "\u{FEFF}{text}".chars {
    if is_big_endian { file.put_be16(u16(Int(char))) } else { file.put_le16(u16(Int(char))) }
  }

  file
}
