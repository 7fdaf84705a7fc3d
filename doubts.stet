// Finds the records that look like rows which a stray quote swallowed, before another closed it.

import ./rows { Field }
import ./syntax { Separator }

// What a line needs in order to look like a row. A stray in a file's first item may have skewed
// `columns`, so there more fields will do too.
pub data Likeness { separator: Separator, columns: Size, is_first: Bool }

// The lines so far that aren't empty, how many of those look like rows, and the fields so far on
// the line that's being read, which are 0 while it's empty.
type Tally { lines: Size = 0, rows: Size = 0, width: Size = 0 }

// Says whether a record has several lines that aren't empty, of which over half look like rows.
pub fn is_doubtful(raw: [u8], fields: [Field], likeness: Likeness) -> Bool {
  var tally = Tally {}, at: Size = 0
  for field in fields {
    // The separators in a field that's wholly on one line don't split that line.
    if field.is_quoted and raw[field.start..field.end].find_in(line_breaks) is none {
      tally.read(raw[at..field.start], likeness)
      at = field.end
    }
  }

  tally.read(raw[at..], likeness)
  tally.end_line(likeness)
  tally.lines >= 2 and 2 * tally.rows > tally.lines
}

const line_breaks = ascii_set("\r\n")

// A CR LF counts as two line breaks, since the empty line between them makes no difference.
fn Tally.read(edit self, text: [u8], likeness: Likeness) {
  for byte in text {
    if byte is '\r' | '\n' {
      @end_line(likeness)
    } else {
      @width = max(@width, 1) + Int(byte == likeness.separator.byte)
    }
  }
}

fn Tally.end_line(edit self, likeness: Likeness) {
  fits = @width == likeness.columns or (likeness.is_first and @width > likeness.columns)
  @lines += Int(@width > 0)
  @rows += Int(fits and @width >= 2)
  @width = 0
}
