// Measures how consistent a sample's rows are under one syntax.

import ./rows { Row }
import ./samples { Sample, Unsettled }
import ./syntax { Separator, Syntax }

// Blank lines and comments aren't counted anywhere.
pub data Score {
  syntax: Syntax,
  // From 0 to 100.
  points: F64 = 0.0,
  // The number of fields that earned the points, and how many of the rows have it.
  columns: Size = 1,
  fitting_rows: Size = 0,
  rows: Size = 0,
  damaged_rows: Size = 0,
  // The undamaged rows that have a properly quoted field.
  quoted_rows: Size = 0,
  // How many of those have each separator inside such a field, and whether any has a line break.
  rows_by_quoted_separator: [Size; 3] = [0; 3],
  has_quoted_line_break: Bool = false,
  // Whether any row has a properly quoted field, damaged or not.
  has_quoted_field: Bool = false,
  // The rows with an unquoted field that begins with a double quote.
  loose_quote_rows: Size = 0,
  // The rows with a field such as `"Hi" she said`.
  quotation_rows: Size = 0,
  // With names, where the header begins, and where the first row of its width below it does.
  header_at: Size? = none,
  table_row_at: Size? = none,
}

pub fn Score.consistency(self) -> F64 { F64(@fitting_rows) / F64(@rows) }
pub fn Score.ragged_rows(self) -> Int { @rows - @fitting_rows }
pub fn Score.is_flawless(self) -> Bool { @damaged_rows == 0 and @ragged_rows() == 0 }

pub fn Score.rows_quoting(self, separator: Separator) -> Size {
  @rows_by_quoted_separator[Int(separator)]
}

// No row is counted twice, so none of the counts can overflow.
spec fn Score.are_counts_in_bounds(self) -> Bool {
  @damaged_rows <= @rows
    and @loose_quote_rows <= @rows
    and @quotation_rows <= @rows
    and @quoted_rows <= @rows
    and every count in @rows_by_quoted_separator { count <= @quoted_rows }
}

// The first row is usually a header, whose names are free of the data's decimal commas and lists.
// It's worth more than tidiness, so that a column of values such as a;b can't outvote it.
const consistency_points = 60.0
const first_row_points = 25.0
const tidiness_points = 15.0

// How many rows have one width, and how many of those are tidy.
type Tally { rows: Size = 0, tidy_rows: Size = 0 }

// If a header's offset is given, nothing above it is scored, and only its width earns points.
pub fn score(sample: Sample, syntax: Syntax, header_at: Size? = none) -> Score fails Unsettled {
  claim if sample.ending is not :open { succeeds }
  claim if succeeds { result.syntax == syntax }
  claim terminates

  var found = Score { syntax, header_at }, by_width = Map<Size, Tally>(), row = Row()
  var at: Size = header_at else 0
  if at > 0 { row.restart() }
  while sample.has_row_at(at) {
    invariant found.rows <= at and found.are_counts_in_bounds()
    invariant every _, tally in by_width { tally.rows <= at and tally.tidy_rows <= at }
    decreases sample.bytes.size - at

    size = scan_to_score(edit row, sample, at, syntax, has_other_rows: found.rows > 0) else break
    if not row.is_blank() and not row.is_comment() {
      input = sample.bytes[at..]
      found.track_header(at, row.fields.size)
      found.add_row(row, input)
      by_width.get_or_insert(row.fields.size, Tally {}).add_row(row, input)
    }

    at += size
    row.restart()
  }

  award_points(edit found, by_width, has_header: header_at is not none)
  found
}

// Returns the size of the row at `at`, or none if it's left out. A row that's cut short looks
// ragged or damaged under the very syntax that keeps it whole. So it's only scored if there's
// nothing else to go by, and then as if the file ended there.
inline fn scan_to_score(
  edit row: Row,
  sample: Sample,
  at: Size,
  syntax: Syntax,
  has_other_rows: Bool,
) -> Size? fails Unsettled {
  proved require at <= sample.bytes.size and row.fits(0)

  if sample.scan(edit row, at, syntax) is some(size) { return size }
  if has_other_rows and not row.has_every_field() { return none }
  row.scan(sample.bytes[at..], true, syntax)
}

// With names, the first row that's scored is the header. This keeps its width, and then where the
// next row of that width begins.
inline fn Score.track_header(edit self, at: Size, width: Size) {
  if @header_at is none or @table_row_at is not none { return }
  if @rows == 0 { @columns = width } else if width == @columns { @table_row_at = at }
}

inline fn Score.add_row(edit self, row: Row, input: [u8]) {
  proved require every field in row.fields { field.start <= field.end <= input.size }
  proved require @rows < 1 << 48 and @are_counts_in_bounds()
  claim @rows == old @rows + 1 and @are_counts_in_bounds()
  claim never panics

  @rows += 1
  @damaged_rows += Int(row.fault is not none)
  @loose_quote_rows += Int(has_loose_quote(row, input))
  @quotation_rows += Int(has_quotation(row, input))
  if not row.fields.any(field => field.is_quoted) { return }
  @has_quoted_field = true
  if row.fault is not none { return }

  is_in_quotes = bytes_in_quotes(row, input)
  @quoted_rows += 1
  if is_in_quotes['\r'] or is_in_quotes['\n'] { @has_quoted_line_break = true }
  for separator in Separator.all {
    @rows_by_quoted_separator[Int(separator)] += Int(is_in_quotes[separator.byte])
  }
}

inline fn Tally.add_row(edit self, row: Row, input: [u8]) {
  proved require every field in row.fields { field.start <= field.end <= input.size }
  proved require @rows < 1 << 48 and @tidy_rows < 1 << 48

  @rows += 1
  @tidy_rows += Int(is_tidy(row, input))
}

// Says of each byte whether one of the row's quoted fields has it. Most fields are short, so one
// pass is far quicker than a search for each byte that matters.
fn bytes_in_quotes(row: Row, input: [u8]) -> [Bool; 256] {
  proved require every field in row.fields { field.start <= field.end <= input.size }
  claim never panics

  var is_in_quotes = [false; 256]
  for field in row.fields {
    if not field.is_quoted { continue }
    for byte in input[field.start..field.end] { is_in_quotes[byte] = true }
  }

  is_in_quotes
}

// Picks the width that earns the most. `by_width` begins with the first row's.
fn award_points(edit found: Score, by_width: Map<Size, Tally>, has_header: Bool) {
  first_width = by_width.keys().first() else return

  // A separator that never appears makes rows that are perfectly consistent. So one column is only
  // the answer if the first row and most of the others have no separator.
  unsplit_rows = by_width.get(1)?.rows else 0
  is_one_column = first_width == 1 and unsplit_rows * 2 > found.rows

  for width, tally in by_width {
    can_earn = if has_header { width == first_width } else { (width == 1) == is_one_column }
    if not can_earn { continue }
    bonus = if width == first_width { first_row_points } else { 0.0 }

    // The total is a whole number, and it's divided just once, so equal scores round alike and tie.
    total = F64(tally.rows) * consistency_points
      + F64(tally.tidy_rows) * tidiness_points
      + F64(found.rows) * bonus
    points = total / F64(found.rows)
    if points > found.points {
      found = Score { ..found, points, columns: width, fitting_rows: tally.rows }
    }
  }
}

fn has_loose_quote(row: Row, input: [u8]) -> Bool {
  proved require every field in row.fields { field.start <= field.end <= input.size }
  claim never panics

  row.fields.any(field => not field.is_quoted and input[field.start..field.end].first() == '"')
}

fn has_quotation(row: Row, input: [u8]) -> Bool {
  proved require every field in row.fields { field.start <= field.end <= input.size }
  claim never panics

  row.fields.any(field => {
    text = input[field.start..field.end]
    not field.is_quoted and text.first() == '"' and text[1..].has('"') and text.last() != '"'
  })
}

// A row is tidy if it has no stray quote, and nothing that another syntax would explain better.
fn is_tidy(row: Row, input: [u8]) -> Bool {
  proved require every field in row.fields { field.start <= field.end <= input.size }
  claim never panics

  row.fault is none
    and row.fields.all(field => field.is_quoted or is_plain_value(input[field.start..field.end]))
}

const semicolon_or_tab = ascii_set(";\t")

fn is_plain_value(text: [u8]) -> Bool {
  if text.first() == '"' or text.last() == '"' { return false }
  if text.find_in(semicolon_or_tab) is not none { return false }

  // A comma belongs in a value if it's a number's only one, or if it's followed by a space.
  (before, rest) = text.cut(',')
  after = rest else return true
  if is_digit(before.last()) and is_digit(after.first()) { return not after.has(',') }
  after.split(',').all(part => part.first() == ' ')
}

fn is_digit(byte: u8?) -> Bool { byte is some(b) and b.is_digit() }
