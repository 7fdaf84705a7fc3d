// Why the Splitter needn't count the line breaks in a row that has no quoted field.

import ../grammar { line_breaks }
import ../rows { Field }
import ../syntax { Syntax }

// A row with no quoted field is one line, if any of the file follows it.
pub proof fn plain_row_is_one_line(
  fields: [Field],
  rest: [u8],
  size: Int,
  is_first: Bool,
  syntax: Syntax,
) {
  require rows.are_all_fields(fields, rest, is_first, syntax)
  require every field in fields { not field.is_quoted }
  require size == grammar.row_size(rest, is_first, syntax), size < rest.size
  claim line_breaks(rest, size) == 1

  start = grammar.first_field_start(rest, is_first)
  prove line_breaks(rest, start) == 0
  plain_fields_have_none(fields, 0, rest, is_first, syntax)
}

proof fn plain_fields_have_none(
  fields: [Field],
  from: Int,
  rest: [u8],
  is_first: Bool,
  syntax: Syntax,
) {
  require 0 <= from < fields.size, rows.are_all_fields(fields, rest, is_first, syntax)
  require every field in fields { not field.is_quoted }
  require fields[from].start <= rest.size

  spec end = grammar.last_field_end(rest, fields[from].start, syntax)
  claim line_breaks(rest, end) == line_breaks(rest, fields[from].start)
  claim end == rest.size or rest[end] is '\r' | '\n'

  decreases fields.size - from

  plain_text_has_none(rest, fields[from].start, syntax)
  if from + 1 < fields.size {
    plain_fields_have_none(fields, from + 1, rest, is_first, syntax)
  }
}

proof fn plain_text_has_none(file: [u8], at: Int, syntax: Syntax) {
  require 0 <= at <= file.size
  claim line_breaks(file, grammar.next_delimiter(file, at, syntax)) == line_breaks(file, at)
  claim grammar.can_end_field(file, grammar.next_delimiter(file, at, syntax), syntax)
  decreases file.size - at

  if at < file.size { plain_text_has_none(file, at + 1, syntax) }
}
