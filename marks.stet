// Which records are doubtful. Like grammar.stet, it's what the claims compare the code with, so it
// calls none of that code, and none of it is compiled.

import ./grammar { line_end }
import ./items { Field, Heading }
import ./syntax { Syntax }

// A record's bytes, its fields as they're written in them, and what the rule needs from its file.
pub spec data Record {
  raw: [u8],
  fields: [Field],
  separator: u8,
  columns: Int,
  allows_wider_lines: Bool,
}

// Where the one row begins that `allows_wider_lines` is true of. It's the header, or without names
// the first row that's neither blank nor a comment.
pub spec fn table_start(file: [u8], heading: Heading, syntax: Syntax) -> Int {
  if heading is :at(header_at) { header_at } else { grammar.skip_empty_rows(file, 0, syntax) }
}

// It has two or more lines that aren't empty, and over half of those look like rows.
pub spec fn Record.is_doubtful(self) -> Bool {
  @lines_from(0) >= 2 and 2 * @rows_from(0) > @lines_from(0)
}

// How many lines aren't empty, from the one at `start` on. A CR LF is taken for two line breaks,
// with an empty line between them.
pub spec fn Record.lines_from(self, start: Int) -> Int {
  decreases @raw.size - start

  if not 0 <= start < @raw.size { return 0 }
  end = line_end(@raw, start)
  Int(end > start) + @lines_from(end + 1)
}

// How many lines look like rows, from the one at `start` on.
pub spec fn Record.rows_from(self, start: Int) -> Int {
  claim 0 <= result <= @lines_from(start)
  decreases @raw.size - start

  if not 0 <= start < @raw.size { return 0 }
  end = line_end(@raw, start)
  width = 1 + @separators(start, end) - @quoted_separators(start, end, @fields.size)
  is_row = width >= 2 and (width == @columns or (@allows_wider_lines and width > @columns))
  Int(is_row) + @rows_from(end + 1)
}

pub spec fn Record.separators(self, start: Int, end: Int) -> Int {
  if 0 <= start <= end <= @raw.size {
    @raw[start..end].count(byte => byte == @separator)
  } else {
    0
  }
}

// How many separators are in those of the first `count` fields that are quoted, and lie wholly
// between `start` and `end`.
pub spec fn Record.quoted_separators(self, start: Int, end: Int, count: Int) -> Int {
  claim result >= 0
  decreases count

  if not 0 < count <= @fields.size { return 0 }
  field = @fields[count - 1]
  is_on_line = field.is_quoted and start <= field.start and field.end <= end
  @quoted_separators(start, end, count - 1)
    + if is_on_line { @separators(field.start, field.end) } else { 0 }
}
