// Finds the records that look like rows which a stray quote swallowed, before another closed it.

import ./rows { Field }
import ./syntax { Separator }

// What a line needs in order to look like a row. A stray in a file's first item may have skewed
// `columns`, so there more fields will do too.
pub data Likeness { separator: Separator, columns: Size, is_first: Bool }

// Says whether a record has several lines that aren't empty, of which over half look like rows.
//
// Counting a byte is far quicker than going line by line. So it gives up as soon as too few
// separators are left for the rows that it still wants, which for most records is at once.
pub fn is_doubtful(raw: [u8], fields: [Field], likeness: Likeness) -> Bool {
  per_row = max(likeness.columns, 2) - 1
  var separators_left = count_separators(raw, likeness.separator)
  if separators_left < 2 * per_row { return false }

  var rows_wanted = max(count_lines(raw) / 2 + 1, 2), start: Size = 0, next: Size = 0
  while rows_wanted > 0 and i128(rows_wanted) * per_row <= separators_left {
    // A CR LF counts as two line breaks, since the empty line between them makes no difference.
    end = start + raw[start..].find_in_or_end(line_breaks)
    separators = count_separators(raw[start..end], likeness.separator)
    var width = 1 + separators
    while next < fields.size and fields[next].end <= end {
      field = fields[next]
      if field.is_quoted and field.start >= start {
        width -= count_separators(raw[field.start..field.end], likeness.separator)
      }

      next += 1
    }

    fits = width == likeness.columns or (likeness.is_first and width > likeness.columns)
    rows_wanted -= Int(fits and width >= 2)
    separators_left -= separators
    start = end + 1
  }

  rows_wanted == 0
}

const line_breaks = ascii_set("\r\n")

fn count_separators(text: [u8], separator: Separator) -> Size {
  wanted = separator.byte
  text.count(byte => byte == wanted)
}

// Counts the lines that aren't empty. There are no branches in the loop, so that it's vectorized.
fn count_lines(raw: [u8]) -> Size {
  var count: Size = Int(raw.first() is some(byte) and byte is not '\r' | '\n')
  for at in 1..raw.size {
    count += Int(raw[at - 1] is '\r' | '\n') & Int(raw[at] is not '\r' | '\n')
  }

  count
}
