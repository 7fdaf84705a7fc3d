// Finds the records that look like rows which a stray quote swallowed, before another closed it.

part proofs/doubts

import ./items { Field }
import ./marks { Record }
import ./syntax { Separator }

// What a line needs in order to look like a row. A stray in a table's first row may have skewed
// `columns`, so there more fields will do too.
pub data Likeness { separator: Separator, columns: Size, allows_wider_lines: Bool }

// Says whether a record has several lines that aren't empty, of which over half look like rows.
//
// Counting a byte is far quicker than going line by line. So it gives up as soon as too few
// separators are left for the rows that it still wants, which for most records is at once.
pub fn is_doubtful(raw: [u8], fields: [Field], likeness: Likeness) -> Bool {
  proved require are_in_order(fields)
  proved require every field in fields { field.start <= field.end <= raw.size }

  spec record = record_of(raw, fields, likeness)
  claim result == record.is_doubtful()
  claim never panics
  claim terminates

  per_row = max(likeness.columns, 2) - 1
  var separators_left = count_separators(raw, likeness.separator)
  proof rows_need_separators(record, 0, per_row)
  proof counts_line_starts(record, 0)
  if separators_left < 2 * per_row { return false }

  var rows_wanted = max(count_lines(raw) / 2 + 1, 2), start: Size = 0, next: Size = 0
  while rows_wanted > 0 and i128(rows_wanted) * per_row <= separators_left {
    invariant 0 <= rows_wanted <= raw.size + 2 and start <= raw.size + 1
    invariant record.is_doubtful() == (record.rows_from(start) >= rows_wanted)
    invariant separators_left == record.separators(start, raw.size)
    invariant next <= fields.size and every i in 0..next { fields[i].end < start }
    decreases raw.size - start

    // A CR LF counts as two line breaks, since the empty line between them makes no difference.
    end = start + raw[start..].find_in_or_end(line_breaks)
    separators = count_separators(raw[start..end], likeness.separator)
    proof ends_line(raw, start, end)
    proof splits_separators(record, start, end)
    proof ignores_other_fields(record, start, end, 0, next)
    var width = 1 + separators
    while next < fields.size and fields[next].end <= end {
      invariant next <= fields.size and every i in 0..next { fields[i].end <= end }
      invariant width == 1 + separators - record.quoted_separators(start, end, next)
      invariant -width <= if next > 0 { fields[next - 1].end } else { 0 }
      decreases fields.size - next

      field = fields[next]
      if field.is_quoted and field.start >= start {
        width -= count_separators(raw[field.start..field.end], likeness.separator)
      }

      next += 1
    }

    proof ignores_other_fields(record, start, end, next, fields.size)
    fits = width == likeness.columns or (likeness.allows_wider_lines and width > likeness.columns)
    rows_wanted -= Int(fits and width >= 2)
    separators_left -= separators
    start = end + 1
  }

  proof rows_need_separators(record, start, per_row)
  rows_wanted == 0
}

const line_breaks = ascii_set("\r\n")

fn count_separators(text: [u8], separator: Separator) -> Size {
  wanted = separator.byte
  text.count(byte => byte == wanted)
}

// Counts the lines that aren't empty. There are no branches in the loop, so that it's vectorized.
fn count_lines(raw: [u8]) -> Size {
  claim result == line_starts(raw, 0)

  var count: Size = Int(raw.first() is some(byte) and byte is not '\r' | '\n')
  for at in 1..raw.size {
    invariant count + line_starts(raw, at) == line_starts(raw, 0)

    count += Int(raw[at - 1] is '\r' | '\n') & Int(raw[at] is not '\r' | '\n')
  }

  count
}
