// Splits one row into fields, as its bytes arrive.

import ./quotes { Fault }
import ./syntax { Quoting, Separator, Syntax }

// Where a field's text is, leaving out its quotes.
pub data Field { start: Size, end: Size, is_quoted: Bool }

// What the scan is in the middle of.
type Stage = file_start | field_start | quoted | unquoted | row_end

// A row that's being scanned, or has been. Its positions count from the row's first byte.
pub type Row {
  pub readonly fields: List<Field> = [],
  // What was wrong with the row's first stray quote, if it has one.
  pub readonly fault: Fault? = none,
  stage: Stage = :file_start,
  field_start: Size = 0,
  at: Size = 0,
}

// Returns a Row that's ready for the first row of a file.
pub fn Row.new() -> Row { Row {} }

// Gets ready for the following row.
pub fn Row.restart(edit self) {
  @fields.clear()
  @fault = none
  @stage = :field_start
  @field_start = 0
  @at = 0
}

const byte_order_mark: [u8; 3] = [0xEF, 0xBB, 0xBF]

// Returns the row's size with its line break, or none if that takes more input. `input` begins at
// the row's first byte, and may only grow between calls. `is_last` says that it won't.
//
// A stray quote is noted and then read as an ordinary byte. So a damaged row ends at its own line
// break, and its other quoted fields stay whole.
pub fn Row.scan(edit self, input: [u8], is_last: Bool, syntax: Syntax) -> Size? {
  loop {
    match @stage {
      :file_start => {
        if input.starts_with(byte_order_mark) {
          @field_start = byte_order_mark.size
        } else if byte_order_mark.starts_with(input) and not is_last {
          return none
        }

        @stage = :field_start
      }
      :field_start => {
        if @field_start == input.size and not is_last { return none }
        is_quote = @field_start < input.size and input[@field_start] == syntax.quoting.quote
        @stage = if is_quote { :quoted } else { :unquoted }
        @at = @field_start + Int(is_quote)
      }
      :quoted => match quotes.judge(input, @field_start, @at, is_last, syntax) {
        :closed(close) => {
          @fields.push(Field { start: @field_start + 1, end: close, is_quoted: true })
          @pass_delimiter(input, close + 1, syntax.separator)
        }
        :stray(fault) => {
          if @fault is none { @fault = fault }
          @stage = :unquoted
          @at = @field_start
        }
        :undecided(resume) => {
          @at = resume
          return none
        }
      }
      :unquoted => {
        @at += find_delimiter(input[@at..], syntax.separator)
        if @at == input.size and not is_last { return none }
        @fields.push(Field { start: @field_start, end: @at, is_quoted: false })
        @pass_delimiter(input, @at, syntax.separator)
      }
      :row_end => return end_of_line_break(input, @at, is_last)
    }
  }
}

// Says whether an unquoted field ends with a quote, as the tail of a broken quoted field does.
pub fn Row.has_closing_quote_alone(self, input: [u8], quoting: Quoting) -> Bool {
  quote = quoting.quote else return false
  @fields.any(field => not field.is_quoted and input[field.start..field.end].last() == quote)
}

inline fn Row.pass_delimiter(edit self, input: [u8], at: Size, separator: Separator) {
  if at < input.size and input[at] == separator.byte {
    @stage = :field_start
    @field_start = at + 1
  } else {
    @stage = :row_end
    @at = at
  }
}

const comma_or_break = ascii_set(",\r\n")
const semicolon_or_break = ascii_set(";\r\n")
const tab_or_break = ascii_set("\t\r\n")

inline fn find_delimiter(text: [u8], separator: Separator) -> Size {
  match separator {
    :comma => text.find_in_or_end(comma_or_break)
    :semicolon => text.find_in_or_end(semicolon_or_break)
    :tab => text.find_in_or_end(tab_or_break)
  }
}

// A line break is LF, CR LF or CR, so a CR has to wait for the byte after it.
fn end_of_line_break(input: [u8], at: Size, is_last: Bool) -> Size? {
  if at == input.size { return at }
  if input[at] == '\n' { return at + 1 }
  if at + 1 < input.size {
    return at + if input[at + 1] == '\n' { 2 } else { 1 }
  }

  if is_last { at + 1 } else { none }
}
