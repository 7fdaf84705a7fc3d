// A slow, plain reader of a whole file, written from README.md's words. It calls none of the
// library's code, so that a slip in one shows as a difference from the other.

import ./helpers { Kept }
import ./items { Heading, Reason }

pub data Rules {
  separator: u8,
  quote: u8?,
  escape: u8?,
  limit: Int,
  columns: Int,
  heading: Heading = :unnamed,
  has_comments: Bool = false,
}

pub data Cell {
  value: List<u8>,
  end: Int,
  is_quoted: Bool,
  stray: Reason? = none,
  // Whether it's a stray that ran into the end of the file, within the limit or in mid-escape.
  is_still_open: Bool = false,
}

pub data Line { cells: List<Cell>, start: Int, end: Int, is_comment: Bool = false }

fn ends_field(file: [u8], at: Int, rules: Rules) -> Bool {
  at == file.size or [rules.separator, '\r', '\n'].has(file[at])
}

fn cell_at(file: [u8], start: Int, rules: Rules) -> Cell {
  var end = start
  while not ends_field(file, end, rules) { end += 1 }
  plain = Cell { value: copy file[start..end], end, is_quoted: false }
  if start == file.size or file[start] != rules.quote { return plain }

  var value = List<u8>(), at = start + 1, is_mid_escape = false
  while at < file.size and at - start - 1 <= rules.limit {
    next = file.get(at + 1)
    is_mid_escape = file[at] == rules.escape and next is none
    if file[at] == rules.escape and next is some(byte) and byte == rules.quote {
      value.push(byte)
      at += 2
    } else if file[at] == rules.quote {
      if ends_field(file, at + 1, rules) { return Cell { value, end: at + 1, is_quoted: true } }
      return Cell { ..plain, stray: :text_after_quote }
    } else {
      value.push(file[at])
      at += if file[at] == rules.escape and next == rules.escape { 2 } else { 1 }
    }
  }

  if at - start - 1 > rules.limit {
    return Cell { ..plain, stray: :too_long, is_still_open: is_mid_escape }
  }

  Cell { ..plain, stray: :never_closed, is_still_open: true }
}

pub fn line_at(file: [u8], start: Int, rules: Rules) -> Line {
  var cells = List<Cell>(), at = if start == 0 and file.starts_with("\u{FEFF}") { 3 } else { start }
  if rules.has_comments and file[at..].starts_with("#") {
    while at < file.size and file[at] is not '\r' | '\n' { at += 1 }
    end = if file[at..].starts_with("\r\n") { at + 2 } else { min(at + 1, file.size) }
    return Line { cells, start, end, is_comment: true }
  }

  loop {
    cell = cell_at(file, at, rules)
    at = min(cell.end + 1, file.size)
    cells.push(cell)
    if file.get(cell.end) != rules.separator {
      end = if file[cell.end..].starts_with("\r\n") { at + 1 } else { at }
      return Line { cells, start, end }
    }
  }
}

// Says whether a row is the header or, without names, the first that's neither blank nor a comment.
fn begins_table(file: [u8], row: Line, rules: Rules) -> Bool {
  if rules.heading is :at(offset) { return row.start == offset }
  var above = line_at(file, 0, rules)
  while above.start < row.start and (above.is_comment or is_blank(above)) {
    above = line_at(file, above.end, rules)
  }

  above.start == row.start
}

// Says whether most of a record's lines look like rows.
fn is_doubtful(file: [u8], record: Line, rules: Rules) -> Bool {
  // Separators are blotted out of each quoted field that's wholly on one line.
  var text = List<u8>(), at = record.start
  for cell in record.cells {
    written = file[at..cell.end]
    is_whole = cell.is_quoted and not written.has('\r') and not written.has('\n')
    text.extend(if is_whole { "x".bytes } else { written })
    if file.get(cell.end) == rules.separator { text.push(rules.separator) }
    at = cell.end + 1
  }

  lines = text.replace("\r\n", "\n").replace("\r", "\n")
  widths = lines.split('\n')
    .filter(line => not line.is_empty())
    .map(line => line.split(rules.separator).count())
  allows_wider_lines = begins_table(file, record, rules)
  rows = widths.count(width => {
    width >= 2 and if allows_wider_lines { width >= rules.columns } else { width == rules.columns }
  })

  widths.size >= 2 and rows > widths.size - rows
}

pub fn is_utf16(file: [u8]) -> Bool { file.be16(0) == 0xFEFF or file.le16(0) == 0xFEFF }

// The number of the line that the byte at `at` is on. The LF of a CR LF is on the same one as its
// CR.
fn line_number(file: [u8], at: Int) -> Int {
  text = file[..at + 1].replace("\r\n", "\n")
  text[..text.size - 1].count(byte => byte == '\r' or byte == '\n') + 1
}

fn pieces_of(file: [u8], rules: Rules) -> List<Kept> {
  var items = List<Kept>(), offset = 0
  for raw in file.chunks(max(rules.limit, 2)) {
    rejection: Reason = if items.is_empty() { :utf16 } else { :continued }
    items.push(Kept { offset, line: line_number(file, offset), raw, rejection, values: [] })
    offset += raw.size
  }

  items
}

// A file with no header is set aside in pieces of whole rows.
fn rows_set_aside(file: [u8], rules: Rules) -> List<Kept> {
  var items = List<Kept>(), end = 0
  while end < file.size {
    offset = end
    while end < file.size and end - offset <= rules.limit { end = line_at(file, end, rules).end }
    rejection: Reason = if items.is_empty() { :no_header } else { :continued }
    line = line_number(file, offset)
    items.push(Kept { offset, line, raw: copy file[offset..end], rejection, values: [] })
  }

  items
}

pub fn is_blank(row: Line) -> Bool {
  row.cells is [cell] and cell.value.is_empty() and not cell.is_quoted
}

pub fn read_plainly(file: [u8], rules: Rules) -> List<Kept> {
  if is_utf16(file) { return pieces_of(file, rules) }
  if rules.heading is :absent { return rows_set_aside(file, rules) }

  var items = List<Kept>(), start = 0, latest_width = rules.columns
  var is_recovering = false, is_open = false
  if rules.heading is :at(offset) and offset > 0 {
    start = offset
    items.push(Kept {
      offset: 0,
      line: 1,
      raw: copy file[..start],
      rejection: :preamble,
      values: [],
    })
  }

  while start < file.size {
    row = line_at(file, start, rules)
    Line { cells, end, is_comment, .. } = row
    line = line_number(file, start)
    item = Kept { offset: start, line, raw: copy file[start..end], rejection: none, values: [] }
    has_tail = cells.any(cell => {
      not cell.is_quoted and cell.value.last() is some(last) and last == rules.quote
    })

    fits = cells.size == rules.columns or (rules.heading is :unnamed and cells.size == latest_width)
    is_plausible = fits and not is_comment and not (is_open and has_tail)
    if cells.filter_map(cell => cell.stray).first() is some(reason) {
      items.push(Kept { ..item, rejection: reason })
      is_recovering = true
      for cell in cells.filter(cell => not cell.is_quoted) {
        // A quote that's all alone closes the broken field if there is one, and otherwise opens
        // one.
        opens = cell.stray is not none and not (is_open and cell.value.size == 1)
        rest = cell.value[Int(opens)..]
        is_open = (is_open or opens) and not (rest.last() is some(last) and last == rules.quote)
      }
    } else if is_recovering and not is_plausible {
      edit stretch = items[items.size - 1]
      if stretch.raw.size <= rules.limit {
        stretch.raw.extend(item.raw)
      } else {
        items.push(Kept { ..item, rejection: :continued })
      }

      if has_tail { is_open = false }
    } else if is_comment {
      items.push(Kept { ..item, rejection: :comment })
    } else if rules.heading is :at(_) and not fits {
      reason: Reason = if is_blank(row) { :blank } else { :wrong_width }
      items.push(Kept { ..item, rejection: reason })
    } else {
      values = cells.map(cell => cell.value)
      items.push(Kept {
        ..item,
        values,
        is_doubtful: is_doubtful(file, row, rules),
        is_header: rules.heading is :at(_) and items.all(earlier => earlier.rejection is not none),
      })

      (is_recovering, is_open) = (false, false)
      if cells.size > 1 { latest_width = cells.size }
    }

    start = end
  }

  items
}
