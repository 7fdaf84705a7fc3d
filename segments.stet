// Which records and rejected stretches a whole file has. Like grammar.stet, it's what the claims
// compare the streaming code with, so it calls none of that code, and none of it is compiled.

part proofs/segments

import ./grammar { Shape }
import ./items { Heading, Reason }
import ./syntax { Fault, Syntax }

// How a file is read, once its sample has settled that.
pub spec data Reading { columns: Int, heading: Heading, syntax: Syntax }

// Where an item is in the file, and what it leaves for judging the rows after it.
pub spec data Segment {
  start: Int,
  end: Int,
  rejection: Reason?,
  heading: Heading,
  // The widths of the sample's rows, and of the latest record that had several fields.
  columns: Int,
  latest_columns: Int,
  // Whether the quote that was meant to close a broken field is still to come.
  awaits_closing_quote: Bool,
}

// Returns a file's item number `n`, counting from 1. Number 0 is an empty one before the first.
pub spec fn Reading.nth(self, file: [u8], n: Int) -> Segment {
  claim result.heading == @heading and if @heading is :at(_) { result.latest_columns == @columns }
  claim result.columns == @columns and 0 <= result.start <= result.end <= file.size
  decreases n

  if n > 0 { return next(file, @nth(file, n - 1), @syntax) }
  Segment {
    start: 0,
    end: 0,
    rejection: none,
    heading: @heading,
    columns: @columns,
    latest_columns: @columns,
    awaits_closing_quote: false,
  }
}

pub spec fn next(file: [u8], last: Segment, syntax: Syntax) -> Segment {
  if grammar.is_utf16(file) { return next_piece(file, last, syntax) }
  if last.heading is :at(header_at) and last.end < min(header_at, file.size) {
    return Segment { ..last, start: last.end, end: min(header_at, file.size), rejection: :preamble }
  }

  first = start_of_next(file, last, syntax)
  if is_open_ended(first.rejection) { extended(file, first, syntax) } else { first }
}

// Says whether an item is a stretch that the rows after it may belong with.
pub spec fn is_open_ended(rejection: Reason?) -> Bool {
  rejection is some(reason) and reason is not :preamble | :wrong_width | :blank | :comment
}

// A UTF-16 file is set aside in pieces as long as the size limit, or as its mark if that's longer.
spec fn next_piece(file: [u8], last: Segment, syntax: Syntax) -> Segment {
  end = min(last.end + max(syntax.max_field_size, 2), file.size)
  Segment {
    ..last,
    start: last.end,
    end,
    rejection: if last.end == 0 { :utf16 } else { :continued },
  }
}

// The item after `last`, as far as the row that it begins with.
//
// With no header, any row begins a stretch. Otherwise a damaged row does, and so does debris that
// the last stretch had no room for. Any other row is a record, unless it's a comment or its width
// isn't the header's.
spec fn start_of_next(file: [u8], last: Segment, syntax: Syntax) -> Segment {
  row = row_at(file, last.end, syntax)
  alone = Segment { ..with_row(last, row), start: last.end }
  if last.heading is :absent {
    return Segment { ..alone, rejection: if last.end == 0 { :no_header } else { :continued } }
  }

  if row.fault is some(fault) { return Segment { ..alone, rejection: reason_of(fault) } }
  if is_debris(row, last) { return Segment { ..alone, rejection: :continued } }
  if row.is_comment {
    return Segment { ..alone, rejection: :comment, awaits_closing_quote: false }
  }

  if last.heading is :at(_) and row.width != last.columns {
    is_blank = 0 <= last.end < file.size and file[last.end] is '\r' | '\n'
    reason: Reason = if is_blank { :blank } else { :wrong_width }
    return Segment { ..alone, rejection: reason, awaits_closing_quote: false }
  }

  latest_columns = if row.width > 1 { row.width } else { last.latest_columns }
  Segment { ..alone, rejection: none, latest_columns, awaits_closing_quote: false }
}

// A stretch takes in the debris after it, until it has outgrown the size limit.
pub spec fn extended(file: [u8], stretch: Segment, syntax: Syntax) -> Segment {
  claim result.start == stretch.start and result.end >= stretch.end
  claim result.rejection == stretch.rejection and result.columns == stretch.columns
  claim result.heading == stretch.heading and result.latest_columns == stretch.latest_columns
  claim if stretch.end <= file.size { result.end <= file.size }
  decreases file.size - stretch.end

  row = row_at(file, stretch.end, syntax)
  has_room = stretch.end - stretch.start <= syntax.max_field_size
  if 0 <= stretch.end < file.size and has_room and is_debris(row, stretch) {
    extended(file, with_row(stretch, row), syntax)
  } else {
    stretch
  }
}

// Debris is an undamaged row that comes after a stray's stretch, and isn't plausible, as a comment
// never is. In a file with no header, every row is.
pub spec fn is_debris(row: Shape, last: Segment) -> Bool {
  is_plausible = not row.is_comment
    and (row.width == last.columns or row.width == last.latest_columns)
    and not (last.awaits_closing_quote and row.has_lone_quote)
  last.heading is :absent
    or (is_open_ended(last.rejection) and row.fault is none and not is_plausible)
}

pub spec fn with_row(segment: Segment, row: Shape) -> Segment {
  is_open = if segment.awaits_closing_quote { row.keeps_field_open } else { row.opens_field }
  Segment { ..segment, end: segment.end + row.size, awaits_closing_quote: is_open }
}

// How much of the file may have to arrive before an item can be delivered. A record waits for its
// line break, and for one more byte unless that ends with LF. So does a row of the wrong width, a
// comment or a preamble. Another stretch waits for the row after it, and for long enough to judge
// any quote up to there. A piece of a UTF-16 file waits for one byte.
pub spec fn due_size(file: [u8], item: Segment, syntax: Syntax) -> Int {
  if grammar.is_utf16(file) { return item.end + 1 }
  if is_open_ended(item.rejection) {
    return item.end + row_at(file, item.end, syntax).size + syntax.max_field_size + 2
  }

  ends_with_line_feed = 0 <= item.start < item.end <= file.size and file[item.end - 1] == '\n'
  if ends_with_line_feed { item.end } else { item.end + 1 }
}

// Says whether a row from `start` up to `end` is plainly good. It has no stray quote, it's as wide
// as the table, and nothing in it could be the end of a broken field.
pub spec fn Reading.has_good_row(self, file: [u8], start: Int, end: Int) -> Bool {
  decreases file.size - start

  if not 0 <= start < min(end, file.size) { return false }
  row = row_at(file, start, @syntax)
  is_good =
    not row.is_comment and row.fault is none and row.width == @columns and not row.has_lone_quote
  is_good or @has_good_row(file, start + row.size, end)
}

// The size of the longest row from `start` on, with its line break.
pub spec fn longest_row(file: [u8], start: Int, syntax: Syntax) -> Int {
  claim result >= 0
  decreases file.size - start

  if not 0 <= start < file.size { return 0 }
  size = row_at(file, start, syntax).size
  max(size, longest_row(file, start + size, syntax))
}

// The row that begins at `at`.
pub spec fn row_at(file: [u8], at: Int, syntax: Syntax) -> Shape {
  grammar.shape_of(file[min(max(at, 0), file.size)..], at == 0, syntax)
}

spec fn reason_of(fault: Fault) -> Reason {
  match fault {
    :never_closed => :never_closed
    :too_long => :too_long
    :text_after_quote => :text_after_quote
  }
}

// Says whether item number `n` is a stretch that begins with a damaged row, or continues one.
pub spec fn Reading.is_from_stray(self, file: [u8], n: Int) -> Bool {
  decreases n

  item = @nth(file, n)
  if n <= 0 or item.rejection is none { return false }
  row_at(file, item.start, @syntax).fault is not none
    or (item.rejection == :continued and @is_from_stray(file, n - 1))
}
