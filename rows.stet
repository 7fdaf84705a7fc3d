// Splits one row into fields, as its bytes arrive.

part proofs/rows

import ./grammar { are_all_fields, are_first_fields, may_become }
import ./items { Field }
import ./quotes
import ./syntax { Fault, Quoting, Separator, Syntax }

// What the scan is in the middle of.
type Stage = file_start | field_start | quoted | unquoted | row_end | comment

// A row that's being scanned, or has been. Its positions count from the row's first byte.
pub type Row {
  pub readonly fields: List<Field> = [],
  // What was wrong with the row's first stray quote, if it has one.
  pub readonly fault: Fault? = none,
  stage: Stage = :file_start,
  field_start: Size = 0,
  at: Size = 0,
  pub readonly begins_file: ProofOnly<Bool> = proof_only(true),
}

// Says whether this is the whole of the row that `rest` begins with, and it's `size` bytes long.
pub spec fn Row.is_row_of(self, rest: [u8], size: Int, syntax: Syntax) -> Bool {
  if size != grammar.row_size(rest, @begins_file, syntax) { return false }
  if @is_comment() {
    return grammar.is_comment(rest, @begins_file, syntax) and @fields.size == 0 and @fault is none
  }

  are_all_fields(@fields, rest, @begins_file, syntax)
    and (@fault is not none) == grammar.is_damaged(rest, @begins_file, syntax)
    and @fault == grammar.first_fault(rest, grammar.first_field_start(rest, @begins_file), syntax)
}

// Says whether an unquoted field ends with a quote, given the bytes that the row was found in.
pub spec fn Row.has_lone_quote(self, input: [u8], quoting: Quoting) -> Bool {
  any field in @fields { is_lone(field, input, quoting) }
}

spec fn is_lone(field: Field, input: [u8], quoting: Quoting) -> Bool {
  not field.is_quoted
    and field.start < field.end <= input.size
    and input[field.end - 1] == quoting.quote
}

// Returns a Row that's ready for the first row of a file.
pub fn Row.new() -> Row { Row {} }

// Gets ready for the following row.
pub fn Row.restart(edit self) {
  @fields.clear()
  @fault = none
  @stage = :field_start
  @field_start = 0
  @at = 0
  @begins_file = proof_only(false)
}

const byte_order_mark: [u8; 3] = [0xEF, 0xBB, 0xBF]

// Returns the row's size with its line break, or none if that takes more input. `input` begins at
// the row's first byte, and may only grow between calls. `is_last` says that it won't.
//
// A stray quote is noted and then read as an ordinary byte. So a damaged row ends at its own line
// break, and its other quoted fields stay whole. A comment is a row of one line, with no fields.
pub fn Row.scan(edit self, input: [u8], is_last: Bool, syntax: Syntax) -> Size? {
  proved require @fits(input.size)
  claim @fits(input.size) and @begins_file == old @begins_file
  claim if is_last { result is not none }
  claim if result is some(size) { min(1, input.size) <= size <= input.size }
  claim if result is some(size) {
    every field in @fields { field.start <= field.end <= size }
  }

  claim terminates

  // **Whole fields.** However the file goes on, this is the row that the grammar finds in it.
  claim every rest: [u8] {
    if may_become(input, is_last, rest) and (old self).agrees_with(rest, syntax) {
      @agrees_with(rest, syntax) and if result is some(size) { @is_row_of(rest, size, syntax) }
    }
  }

  // **No delay.** It only waits for bytes that the row may need.
  claim every rest: [u8] {
    if result is none
        and may_become(input, is_last, rest)
        and (old self).agrees_with(rest, syntax) {
      input.size < grammar.settling_size(rest, @begins_file, syntax)
    }
  } by {
    may_wait(self, input, rest, syntax)
  }

  loop {
    invariant @fits(input.size) and @begins_file == old @begins_file
    invariant every rest: [u8] {
      if may_become(input, is_last, rest) and (old self).agrees_with(rest, syntax) {
        @agrees_with(rest, syntax)
      }
    }

    decreases (Int(@stage is not :row_end), input.size - @field_start, 5 - Int(@stage))

    match @stage {
      :file_start => {
        if input.starts_with(byte_order_mark) {
          @field_start = byte_order_mark.size
        } else if byte_order_mark.starts_with(input) and not is_last {
          return none
        }

        @stage = :field_start
      }
      :field_start => {
        if @field_start == input.size and not is_last { return none }
        if syntax.has_comments and @fields.is_empty() and input.get(@field_start) == '#' {
          @stage = :comment
          @at = @field_start
          continue
        }

        is_quote = @field_start < input.size and input[@field_start] == syntax.quoting.quote
        @stage = if is_quote { :quoted } else { :unquoted }
        @at = @field_start + Int(is_quote)
      }
      :quoted => match quotes.judge(input, @field_start, @at, is_last, syntax) {
        :closed(close) => {
          @fields.push(Field { start: @field_start + 1, end: close, is_quoted: true })
          @pass_delimiter(input, close + 1, syntax.separator)
        }
        :stray(fault) => {
          if @fault is none { @fault = fault }
          @stage = :unquoted
          @at = @field_start
        }
        :undecided(resume) => {
          @at = resume
          return none
        }
      }
      :unquoted => {
        spec from = @at
        @at += find_delimiter(input[@at..], syntax.separator)
        prove every rest: [u8] {
          if may_become(input, is_last, rest) {
            grammar.next_delimiter(rest, @at, syntax) == grammar.next_delimiter(rest, from, syntax)
          }
        }

        if @at == input.size and not is_last { return none }
        @fields.push(Field { start: @field_start, end: @at, is_quoted: false })
        @pass_delimiter(input, @at, syntax.separator)
      }
      :row_end => return end_of_line_break(input, @at, is_last)
      :comment => {
        @at += input[@at..].find_in_or_end(line_break)
        return end_of_line_break(input, @at, is_last)
      }
    }
  }
}

// Says whether the scan has passed the row's last field, even if a CR is waiting for its LF. A
// comment has no last field.
pub fn Row.has_every_field(self) -> Bool { @stage is :row_end }

pub fn Row.is_comment(self) -> Bool { @stage is :comment }

pub fn Row.is_blank(self) -> Bool {
  @fields is [field] and field.start == field.end and not field.is_quoted
}

// Says whether an unquoted field ends with a quote, as the tail of a broken quoted field does.
pub fn Row.has_closing_quote_alone(self, input: [u8], quoting: Quoting) -> Bool {
  proved require every field in @fields { field.start <= field.end <= input.size }
  claim result == @has_lone_quote(input, quoting)

  quote = quoting.quote else return false
  @fields.any(field => not field.is_quoted and input[field.start..field.end].last() == quote)
}

// Says whether a broken field's closing quote is still to come after this row, given whether it was
// before it.
pub fn Row.leaves_field_open(self, input: [u8], was_open: Bool, quoting: Quoting) -> Bool {
  proved require every field in @fields { field.start <= field.end <= input.size }
  claim result == @is_open_after(0, input, was_open, quoting)

  var is_open = was_open
  for field in @fields {
    text = input[field.start..field.end]
    if field.is_quoted or text.is_empty() { continue }
    if text[text.size - 1] == quoting.quote {
      is_open = text.size == 1 and not is_open  // One quote can't both open a field and close it.
    } else if text[0] == quoting.quote {
      is_open = true
    }
  }

  is_open
}

inline fn Row.pass_delimiter(edit self, input: [u8], at: Size, separator: Separator) {
  if at < input.size and input[at] == separator.byte {
    @stage = :field_start
    @field_start = at + 1
  } else {
    @stage = :row_end
    @at = at
  }
}

const line_break = ascii_set("\r\n")
const comma_or_break = ascii_set(",\r\n")
const semicolon_or_break = ascii_set(";\r\n")
const tab_or_break = ascii_set("\t\r\n")

inline fn find_delimiter(text: [u8], separator: Separator) -> Size {
  claim result <= text.size
  claim every i in 0..result {
    text[i] != separator.byte and text[i] != '\r' and text[i] != '\n'
  }

  claim if result < text.size {
    text[result] == separator.byte or text[result] is '\r' | '\n'
  }

  match separator {
    :comma => text.find_in_or_end(comma_or_break)
    :semicolon => text.find_in_or_end(semicolon_or_break)
    :tab => text.find_in_or_end(tab_or_break)
  }
}

// A line break is LF, CR LF or CR, so a CR has to wait for the byte after it.
fn end_of_line_break(input: [u8], at: Size, is_last: Bool) -> Size? {
  if input.get(at) == '\n' { return at + 1 }
  if at + 1 < input.size {
    return at + if input[at + 1] == '\n' { 2 } else { 1 }
  }

  if is_last { input.size } else { none }
}
