// What a file means, said plainly and of the whole file at once. The claims elsewhere compare the
// streaming code with this, so it calls none of that code. None of it is compiled.

part proofs/grammar

import ./items { Field }
import ./syntax { Fault, Quoting, Syntax }

// Says whether the whole file could turn out to be `file`, given what has arrived.
pub spec fn may_become(arrived: [u8], is_last: Bool, file: [u8]) -> Bool {
  arrived.is_prefix_of(file) and if is_last { file.size == arrived.size }
}

// A file that begins with either of UTF-16's byte order marks has no rows that can be read.
pub spec fn is_utf16(file: [u8]) -> Bool {
  file.size >= 2
    and ((file[0] == 0xFF and file[1] == 0xFE) or (file[0] == 0xFE and file[1] == 0xFF))
}

// A field can end before a separator or a line break, or with the file.
pub spec fn can_end_field(file: [u8], at: Int, syntax: Syntax) -> Bool {
  at == file.size
    or (0 <= at < file.size and (file[at] == syntax.separator.byte or file[at] is '\r' | '\n'))
}

// Where the first quote from `at` on that isn't escaped is, or the file's size if there's none.
pub spec fn closing_quote(file: [u8], at: Int, quoting: Quoting) -> Int {
  claim min(at, file.size) <= result <= file.size
  claim if 0 <= result < file.size { file[result] == quoting.quote }
  decreases file.size - at

  if not 0 <= at < file.size { return file.size }
  is_escape = file[at] == quoting.escape
    and at + 1 < file.size
    and (file[at + 1] == quoting.quote or file[at + 1] == quoting.escape)
  if is_escape { return closing_quote(file, at + 2, quoting) }
  if file[at] == quoting.quote { at } else { closing_quote(file, at + 1, quoting) }
}

pub spec fn opens_quote(file: [u8], at: Int, syntax: Syntax) -> Bool {
  0 <= at < file.size and file[at] == syntax.quoting.quote
}

// Says whether the field that begins at `start` is properly quoted, and within the size limit.
pub spec fn is_properly_quoted(file: [u8], start: Int, syntax: Syntax) -> Bool {
  close = closing_quote(file, start + 1, syntax.quoting)
  opens_quote(file, start, syntax)
    and close < file.size
    and close - start - 1 <= syntax.max_field_size
    and can_end_field(file, close + 1, syntax)
}

pub spec fn next_delimiter(file: [u8], at: Int, syntax: Syntax) -> Int {
  claim min(at, file.size) <= result <= file.size
  decreases file.size - at

  if at >= file.size { return file.size }
  if can_end_field(file, at, syntax) { at } else { next_delimiter(file, at + 1, syntax) }
}

// A properly quoted field runs to its closing quote, whatever it holds. Any other field stops at
// the first separator or line break.
pub spec fn field_end(file: [u8], start: Int, syntax: Syntax) -> Int {
  claim min(start, file.size) <= result <= file.size

  if is_properly_quoted(file, start, syntax) {
    closing_quote(file, start + 1, syntax.quoting) + 1
  } else {
    next_delimiter(file, start, syntax)
  }
}

// The value of a quoted field, given the text between its quotes.
pub spec fn unescaped(text: [u8], quoting: Quoting) -> [u8] {
  decreases text.size

  if text.size == 0 { return [] }
  is_escape = text[0] == quoting.escape
    and text.size > 1
    and (text[1] == quoting.quote or text[1] == quoting.escape)
  if is_escape {
    [text[1]] + unescaped(text[2..], quoting)
  } else {
    [text[0]] + unescaped(text[1..], quoting)
  }
}

pub spec fn is_separator(file: [u8], at: Int, syntax: Syntax) -> Bool {
  0 <= at < file.size and file[at] == syntax.separator.byte
}

// Where the last field of a row ends, given the start of any of its fields.
pub spec fn last_field_end(file: [u8], start: Int, syntax: Syntax) -> Int {
  claim min(start, file.size) <= result <= file.size
  decreases file.size - start

  end = field_end(file, start, syntax)
  if is_separator(file, end, syntax) { last_field_end(file, end + 1, syntax) } else { end }
}

// Says whether the field at `start`, or a later one in its row, begins with a stray quote.
pub spec fn has_stray_quote(file: [u8], start: Int, syntax: Syntax) -> Bool {
  decreases file.size - start

  if opens_quote(file, start, syntax) and not is_properly_quoted(file, start, syntax) {
    return true
  }

  end = field_end(file, start, syntax)
  is_separator(file, end, syntax) and has_stray_quote(file, end + 1, syntax)
}

// What's wrong with a stray quote. The limit is met before whatever comes after it.
pub spec fn fault_of(file: [u8], open: Int, syntax: Syntax) -> Fault {
  close = closing_quote(file, open + 1, syntax.quoting)
  if close - open - 1 > syntax.max_field_size { return :too_long }
  if close == file.size { :never_closed } else { :text_after_quote }
}

// What's wrong with the first stray quote in a row, from the field at `start` on.
pub spec fn first_fault(file: [u8], start: Int, syntax: Syntax) -> Fault? {
  claim (result is not none) == has_stray_quote(file, start, syntax)
  decreases file.size - start

  if opens_quote(file, start, syntax) and not is_properly_quoted(file, start, syntax) {
    return fault_of(file, start, syntax)
  }

  end = field_end(file, start, syntax)
  if is_separator(file, end, syntax) { first_fault(file, end + 1, syntax) } else { none }
}

// How many fields a row has, from the one at `start` on.
pub spec fn field_count(file: [u8], start: Int, syntax: Syntax) -> Int {
  decreases file.size - start

  end = field_end(file, start, syntax)
  if is_separator(file, end, syntax) { 1 + field_count(file, end + 1, syntax) } else { 1 }
}

// Says whether the field at `start`, or a later one in its row, ends with a quote though it isn't
// properly quoted.
pub spec fn has_lone_quote(file: [u8], start: Int, syntax: Syntax) -> Bool {
  decreases file.size - start

  end = field_end(file, start, syntax)
  is_lone = 0 <= start < end
    and file[end - 1] == syntax.quoting.quote
    and not is_properly_quoted(file, start, syntax)
  is_lone or (is_separator(file, end, syntax) and has_lone_quote(file, end + 1, syntax))
}

// Says whether a broken field's closing quote is still to come at the end of a row, given whether
// it was at `start`. A stray opens a broken field, and a later quote that ends a field closes it.
pub spec fn is_open_after(file: [u8], start: Int, was_open: Bool, syntax: Syntax) -> Bool {
  decreases file.size - start

  end = field_end(file, start, syntax)
  is_open = if is_properly_quoted(file, start, syntax) or not 0 <= start < end {
    was_open
  } else if file[end - 1] == syntax.quoting.quote {
    end - 1 == start and not was_open
  } else {
    was_open or opens_quote(file, start, syntax)
  }

  if is_separator(file, end, syntax) {
    is_open_after(file, end + 1, is_open, syntax)
  } else {
    is_open
  }
}

// From here on, `rest` is the file from some row's first byte, and `begins_file` says that it's all
// of the file. Only then can it begin with a byte order mark.
pub spec fn first_field_start(rest: [u8], begins_file: Bool) -> Int {
  has_mark = rest.size >= 3 and rest[0] == 0xEF and rest[1] == 0xBB and rest[2] == 0xBF
  if begins_file and has_mark { 3 } else { 0 }
}

// Says whether the row is a comment. That has no fields, so the functions above don't apply to it.
pub spec fn is_comment(rest: [u8], begins_file: Bool, syntax: Syntax) -> Bool {
  start = first_field_start(rest, begins_file)
  syntax.has_comments and start < rest.size and rest[start] == '#'
}

// Says whether these are the fields that a row begins with, each just as the grammar has it.
pub spec fn are_first_fields(
  fields: [Field],
  rest: [u8],
  begins_file: Bool,
  syntax: Syntax,
) -> Bool {
  are_whole = every field in fields {
    field.is_quoted == is_properly_quoted(rest, field.written_start(), syntax)
      and field.written_end() == field_end(rest, field.written_start(), syntax)
  }

  are_adjacent = every i in 1..fields.size {
    is_separator(rest, fields[i - 1].written_end(), syntax)
      and fields[i].written_start() == fields[i - 1].written_end() + 1
  }

  are_whole
    and are_adjacent
    and (fields.size == 0 or fields[0].written_start() == first_field_start(rest, begins_file))
}

pub spec fn are_all_fields(fields: [Field], rest: [u8], begins_file: Bool, syntax: Syntax) -> Bool {
  not is_comment(rest, begins_file, syntax)
    and are_first_fields(fields, rest, begins_file, syntax)
    and fields.size > 0
    and not is_separator(rest, fields[fields.size - 1].written_end(), syntax)
}

// Where the first line break from `at` on is, whether or not it's inside quotes.
pub spec fn line_end(raw: [u8], at: Int) -> Int {
  claim min(at, raw.size) <= result <= raw.size
  claim if 0 <= result < raw.size { raw[result] is '\r' | '\n' }
  decreases raw.size - at

  if not 0 <= at < raw.size { return raw.size }
  if raw[at] is '\r' | '\n' { at } else { line_end(raw, at + 1) }
}

pub spec fn after_line_break(file: [u8], at: Int) -> Int {
  if not 0 <= at < file.size { return at }
  if file[at] == '\r' and at + 1 < file.size and file[at + 1] == '\n' { at + 2 } else { at + 1 }
}

// How many line breaks end in the first `size` bytes, whether or not they're inside quotes.
pub spec fn line_breaks(file: [u8], size: Int) -> Int {
  claim 0 <= result <= max(size, 0)
  decreases size

  if not 0 < size <= file.size { return 0 }
  ends_line =
    file[size - 1] == '\n' or (file[size - 1] == '\r' and (size == file.size or file[size] != '\n'))
  line_breaks(file, size - 1) + Int(ends_line)
}

pub spec fn is_damaged(rest: [u8], begins_file: Bool, syntax: Syntax) -> Bool {
  not is_comment(rest, begins_file, syntax)
    and has_stray_quote(rest, first_field_start(rest, begins_file), syntax)
}

pub spec fn row_size(rest: [u8], begins_file: Bool, syntax: Syntax) -> Int {
  start = first_field_start(rest, begins_file)
  if is_comment(rest, begins_file, syntax) { return after_line_break(rest, line_end(rest, start)) }
  after_line_break(rest, last_field_end(rest, start, syntax))
}

// Where the first row from `at` on that's neither blank nor a comment begins, or the file's size.
pub spec fn skip_empty_rows(file: [u8], at: Int, syntax: Syntax) -> Int {
  claim result >= at
  decreases file.size - at

  if not 0 <= at < file.size { return at }
  rest = file[at..]
  start = first_field_start(rest, at == 0)
  is_blank = start == rest.size or rest[start] is '\r' | '\n'
  if not is_blank and not is_comment(rest, at == 0, syntax) { return at }
  skip_empty_rows(file, at + row_size(rest, at == 0, syntax), syntax)
}

// This many bytes always settle a row. An LF ends it at once, and a CR waits for the next byte. A
// stray quote may not show itself until the size limit has passed.
pub spec fn settling_size(rest: [u8], begins_file: Bool, syntax: Syntax) -> Int {
  size = row_size(rest, begins_file, syntax)
  if is_damaged(rest, begins_file, syntax) { return size + syntax.max_field_size + 2 }
  if 0 < size <= rest.size and rest[size - 1] == '\n' { size } else { size + 1 }
}

// All that a recovery asks about a row.
pub spec data Shape {
  size: Int,
  is_comment: Bool,
  width: Int,
  fault: Fault?,
  has_lone_quote: Bool,
  // Whether a broken field is open after it, if none was before it, and if one was.
  opens_field: Bool,
  keeps_field_open: Bool,
}

pub spec fn shape_of(rest: [u8], begins_file: Bool, syntax: Syntax) -> Shape {
  opaque

  claim min(1, rest.size) <= result.size <= rest.size

  if is_comment(rest, begins_file, syntax) {
    return Shape {
      size: row_size(rest, begins_file, syntax),
      is_comment: true,
      width: 0,
      fault: none,
      has_lone_quote: false,
      opens_field: false,
      keeps_field_open: true,
    }
  }

  start = first_field_start(rest, begins_file)
  Shape {
    size: row_size(rest, begins_file, syntax),
    is_comment: false,
    width: field_count(rest, start, syntax),
    fault: first_fault(rest, start, syntax),
    has_lone_quote: has_lone_quote(rest, start, syntax),
    opens_field: is_open_after(rest, start, false, syntax),
    keeps_field_open: is_open_after(rest, start, true, syntax),
  }
}

// Says whether the first `size` bytes of `rest` are a whole number of rows.
pub spec fn are_whole_rows(rest: [u8], size: Int, begins_file: Bool, syntax: Syntax) -> Bool {
  decreases size

  size == 0
    or (size <= rest.size and any before in 0..size {
      are_whole_rows(rest, before, begins_file, syntax)
        and size == before + row_size(rest[before..], begins_file and before == 0, syntax)
    })
}
