// Why the Splitter needn't count the line breaks in a row that has no quoted field, or ask whether
// a record of one line is doubtful.

import ../grammar { line_breaks }
import ../items { Field }
import ../marks { Record }
import ../syntax { Syntax }

// Says whether the first `size` bytes have no line break but a final one, which only the end of the
// file can do without.
pub spec fn is_one_line(rest: [u8], size: Int) -> Bool {
  0 < size <= rest.size
    and line_breaks(rest, size) <= Int(rest[size - 1] is '\r' | '\n')
    and if size < rest.size { line_breaks(rest, size) == 1 }
}

// Each line ends with a line break, except perhaps the last.
pub proof fn needs_line_breaks(record: Record, start: Int) {
  spec raw = record.raw

  require 0 <= start < raw.size

  claim record.lines_from(start)
    <= line_breaks(raw, raw.size)
      - line_breaks(raw, start)
      + Int(raw[raw.size - 1] is not '\r' | '\n')

  decreases raw.size - start

  end = grammar.line_end(raw, start)
  if end + 1 < raw.size { needs_line_breaks(record, end + 1) }
  if end + 2 < raw.size and raw[end + 1] == '\n' { needs_line_breaks(record, end + 2) }
}

// A row with no quoted field is one line.
pub proof fn plain_row_is_one_line(
  fields: [Field],
  rest: [u8],
  size: Int,
  begins_file: Bool,
  syntax: Syntax,
) {
  require grammar.are_all_fields(fields, rest, begins_file, syntax)
  require every field in fields { not field.is_quoted }
  require size == grammar.row_size(rest, begins_file, syntax), size > 0
  claim is_one_line(rest, size)

  plain_fields_have_none(fields, 0, rest, begins_file, syntax)
}

proof fn plain_fields_have_none(
  fields: [Field],
  from: Int,
  rest: [u8],
  begins_file: Bool,
  syntax: Syntax,
) {
  require 0 <= from < fields.size, grammar.are_all_fields(fields, rest, begins_file, syntax)
  require every field in fields { not field.is_quoted }
  require fields[from].start <= rest.size

  spec end = grammar.last_field_end(rest, fields[from].start, syntax)
  claim line_breaks(rest, end) == line_breaks(rest, fields[from].start)
  claim end == rest.size or rest[end] is '\r' | '\n'

  decreases fields.size - from

  plain_text_has_none(rest, fields[from].start, syntax)
  if from + 1 < fields.size {
    plain_fields_have_none(fields, from + 1, rest, begins_file, syntax)
  }
}

proof fn plain_text_has_none(file: [u8], at: Int, syntax: Syntax) {
  require 0 <= at <= file.size
  claim line_breaks(file, grammar.next_delimiter(file, at, syntax)) == line_breaks(file, at)
  claim grammar.can_end_field(file, grammar.next_delimiter(file, at, syntax), syntax)
  decreases file.size - at

  if at < file.size { plain_text_has_none(file, at + 1, syntax) }
}
