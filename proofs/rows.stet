// What's known of a row that's partly scanned.

part of rows

// Says whether every position is inside the first `size` bytes.
pub spec fn Row.fits(self, size: Int) -> Bool {
  @field_start <= size
    and @at <= size
    and (if @stage is :quoted { @field_start < @at })
    and (if @stage is :unquoted { @field_start <= @at })
    and (if @stage is :file_start { @field_start == 0 })
    and (if @stage is :row_end | :comment { @field_start <= @at })
    and every field in @fields {
      field.start <= field.end <= if @stage is :row_end { @at } else { @field_start }
    }
}

// Says whether the scan so far is what the grammar finds at the start of `rest`.
pub spec fn Row.agrees_with(self, rest: [u8], syntax: Syntax) -> Bool {
  if @stage is :file_start { return @begins_file and @fields.size == 0 and @fault is none }

  first_start = grammar.first_field_start(rest, @begins_file)
  if grammar.is_comment(rest, @begins_file, syntax) {
    return @stage is :field_start | :comment
      and @fields.size == 0
      and @fault is none
      and @field_start == first_start
      and if @stage is :comment {
        grammar.line_end(rest, @at) == grammar.line_end(rest, first_start)
      }
  }

  if @stage is :comment { return false }
  last_end = grammar.last_field_end(rest, first_start, syntax)
  later_fault = if @stage is :row_end {
    none
  } else {
    grammar.first_fault(rest, @field_start, syntax)
  }

  if not are_first_fields(@fields, rest, @begins_file, syntax) { return false }
  if grammar.first_fault(rest, first_start, syntax) != (@fault else later_fault) { return false }

  if @stage is :row_end {
    return @fields.size > 0
      and @at == @fields[@fields.size - 1].written_end()
      and @at == last_end
      and grammar.can_end_field(rest, @at, syntax)
      and not grammar.is_separator(rest, @at, syntax)
  }

  is_next_field = if @fields.size == 0 {
    @field_start == first_start
  } else {
    @field_start == @fields[@fields.size - 1].written_end() + 1
      and grammar.is_separator(rest, @field_start - 1, syntax)
  }

  is_next_field
    and grammar.last_field_end(rest, @field_start, syntax) == last_end
    and (if @stage is :quoted { quotes.is_searched(rest, @field_start, @at, syntax) })
    and if @stage is :unquoted {
      not grammar.is_properly_quoted(rest, @field_start, syntax)
        and (@fault is not none or not grammar.opens_quote(rest, @field_start, syntax))
        and grammar.next_delimiter(rest, @at, syntax)
          == grammar.next_delimiter(rest, @field_start, syntax)
    }
}

// What grammar.is_open_after says, but of the scanned fields, from number `from` on.
pub spec fn Row.is_open_after(
  self,
  from: Int,
  input: [u8],
  was_open: Bool,
  quoting: Quoting,
) -> Bool {
  decreases @fields.size - from

  if not 0 <= from < @fields.size { return was_open }
  field = @fields[from]
  is_open = if field.is_quoted or not field.start < field.end <= input.size {
    was_open
  } else if input[field.end - 1] == quoting.quote {
    field.end - 1 == field.start and not was_open
  } else {
    was_open or input[field.start] == quoting.quote
  }

  @is_open_after(from + 1, input, is_open, quoting)
}

// A scanned row has the shape that the grammar gives it.
pub proof fn has_shape(row: Row, size: Int, input: [u8], rest: [u8], syntax: Syntax) {
  require row.is_row_of(rest, size, syntax), input.is_prefix_of(rest)
  require every field in row.fields { field.start <= field.end <= input.size }
  claim grammar.shape_of(rest, row.begins_file, syntax) == grammar.Shape {
    size,
    is_comment: row.is_comment(),
    width: row.fields.size,
    fault: row.fault,
    has_lone_quote: row.has_lone_quote(input, syntax.quoting),
    opens_field: row.is_open_after(0, input, false, syntax.quoting),
    keeps_field_open: row.is_open_after(0, input, true, syntax.quoting),
  }

  if not row.is_comment() {
    grammar.counts_fields(row.fields, 0, rest, row.begins_file, syntax)
    finds_lone_quotes(row.fields, 0, rest, row.begins_file, syntax)
    follows_broken_fields(row, 0, false, input, rest, syntax)
    follows_broken_fields(row, 0, true, input, rest, syntax)
  }
}

proof fn follows_broken_fields(
  row: Row,
  from: Int,
  was_open: Bool,
  input: [u8],
  rest: [u8],
  syntax: Syntax,
) {
  require 0 <= from < row.fields.size, are_all_fields(row.fields, rest, row.begins_file, syntax)
  require input.is_prefix_of(rest)
  require every field in row.fields { field.start <= field.end <= input.size }
  claim grammar.is_open_after(rest, row.fields[from].written_start(), was_open, syntax)
    == row.is_open_after(from, input, was_open, syntax.quoting)
  decreases row.fields.size - from

  if from + 1 < row.fields.size {
    follows_broken_fields(row, from + 1, false, input, rest, syntax)
    follows_broken_fields(row, from + 1, true, input, rest, syntax)
  }
}

proof fn finds_lone_quotes(
  fields: [Field],
  from: Int,
  rest: [u8],
  begins_file: Bool,
  syntax: Syntax,
) {
  require 0 <= from < fields.size, are_all_fields(fields, rest, begins_file, syntax)
  claim grammar.has_lone_quote(rest, fields[from].written_start(), syntax)
    == any i in from..fields.size { is_lone(fields[i], rest, syntax.quoting) }
  decreases fields.size - from

  if from + 1 < fields.size {
    finds_lone_quotes(fields, from + 1, rest, begins_file, syntax)
  }
}

// Says whether the scan can't go on without more bytes.
spec fn Row.is_stuck(self, input: [u8], syntax: Syntax) -> Bool {
  match @stage {
    :file_start => input.size < 3 and input.is_prefix_of(byte_order_mark)
    :field_start => @field_start == input.size
    :quoted => input.size <= @at + 1 and @at - @field_start - 1 <= syntax.max_field_size
    :unquoted => @at == input.size
    :row_end | :comment => @at == input.size or (@at + 1 == input.size and input[@at] != '\n')
  }
}

proof fn may_wait(row: Row, input: [u8], rest: [u8], syntax: Syntax) {
  require row.fits(input.size), row.is_stuck(input, syntax)
  require input.is_prefix_of(rest), row.agrees_with(rest, syntax)
  claim input.size < grammar.settling_size(rest, row.begins_file, syntax)

  start = grammar.first_field_start(rest, row.begins_file)
  has_no_final_line_feed(rest, start, syntax)
  is_one_line(rest, start)
}

// A comment's text has no line break.
proof fn is_one_line(file: [u8], start: Int) {
  require 0 <= start <= file.size
  claim every i in start..grammar.line_end(file, start) { file[i] is not '\r' | '\n' }
  decreases file.size - start

  if start < file.size { is_one_line(file, start + 1) }
}

// An LF at the end of a row is its line break, and never part of its last field.
proof fn has_no_final_line_feed(file: [u8], start: Int, syntax: Syntax) {
  require 0 <= start <= file.size

  spec end = grammar.last_field_end(file, start, syntax)
  claim end == start or file[end - 1] != '\n'

  decreases file.size - start

  first_end = grammar.field_end(file, start, syntax)
  if grammar.is_separator(file, first_end, syntax) {
    has_no_final_line_feed(file, first_end + 1, syntax)
  }
}
