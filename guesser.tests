// A slow, plain choice of a whole file's dialect, written from the words of NOTES.md and
// README.md. Like model.tests, it calls none of the library's code. Its shares are exact fractions.

import ./dialects { Dialect, Layout }
import ./items { Heading }
import ./model { Cell, Line }
import ./syntax { Quoting, Separator }

// The sample's rows that aren't blank or comments, as one separator and one kind of quoting read
// them. With names, they begin at the header, and the reading can't be chosen without one.
type Reading { separator: Separator, quoting: Quoting, rows: List<Line>, heading: Heading }

type Opening {
  bytes: List<u8>,
  may_go_on: Bool,
  sample_size: Int,
  limit: Int,
  names: List<List<u8>>,
  has_comments: Bool,
}

table separator_byte(separator: Separator) -> u8 {
  :comma     => ','
  :semicolon => ';'
  :tab       => '\t'
}

table quote_and_escape(quoting: Quoting) -> (u8?, u8?) {
  :double           => ('"', '"')
  :double_backslash => ('"', '\\')
  :single           => ('\'', '\'')
  :single_backslash => ('\'', '\\')
  :unquoted         => (none, none)
}

pub fn rules_of(dialect: Dialect, limit: Int, heading: Heading = :unnamed) -> model.Rules {
  (quote, escape) = quote_and_escape(dialect.quoting)
  separator = separator_byte(dialect.separator)
  model.Rules { separator, quote, escape, limit, columns: dialect.columns, heading }
}

fn Opening.rules(self, separator: Separator, quoting: Quoting) -> model.Rules {
  rules = rules_of(Dialect { separator, quoting, columns: 0 }, @limit)
  model.Rules { ..rules, has_comments: @has_comments }
}

fn folded(text: [u8]) -> List<u8> {
  var bytes = text.map(byte => if byte is 'A'..='Z' { byte + 32 } else { byte })
  while bytes.last() == ' ' { _ = bytes.pop() }
  while bytes.first() == ' ' { _ = bytes.remove(0) }
  bytes
}

fn is_named(cell: Cell, name: [u8]) -> Bool { folded(cell.value) == folded(name) }

fn Opening.is_cut(self, cell: Cell) -> Bool {
  @may_go_on and (cell.end == @bytes.size or cell.is_still_open)
}

fn Opening.is_header(self, row: Line) -> Bool {
  not is_damaged(row)
    and not row.cells.any(cell => @is_cut(cell))
    and @names.all(name => row.cells.count(cell => is_named(cell, name)) == 1)
}

fn Opening.has_name(self, name: [u8], separator: Separator, quoting: Quoting) -> Bool {
  rules = @rules(separator, quoting)
  var start = 0
  while start < @sample_size and start < @bytes.size {
    row = model.line_at(@bytes, start, rules)
    for cell in row.cells {
      if @is_cut(cell) { return false }
      if is_named(cell, name) { return true }
    }

    start = row.end
  }

  false
}

fn Opening.read_as(self, separator: Separator, quoting: Quoting) -> Reading {
  rules = @rules(separator, quoting)
  var rows = List<Line>(), start = 0
  var heading: Heading = if @names.is_empty() { :unnamed } else { :absent }
  while start < @sample_size and start < @bytes.size {
    row = model.line_at(@bytes, start, rules)
    if row.is_comment {
      start = row.end
      continue
    }

    is_cut_short = row.cells.any(cell => @is_cut(cell))
    if is_cut_short and (heading is not :unnamed or not rows.is_empty()) { break }
    if heading is :absent and @is_header(row) { heading = :at(start) }
    start = row.end
    if heading is not :absent and not model.is_blank(row) { rows.push(row) }
  }

  needs_quoted_field =
    heading is :at(_) and quoting is not :double and @read_as(separator, :double).is_out()
  if needs_quoted_field and not has_quoted_field(rows[0]) { heading = :absent }
  Reading { separator, quoting, rows, heading }
}

fn Reading.is_out(self) -> Bool { @heading is :absent }

fn is_damaged(row: Line) -> Bool { row.cells.any(cell => cell.stray is not none) }
fn has_quoted_field(row: Line) -> Bool { row.cells.any(cell => cell.is_quoted) }

fn is_quotation(cell: Cell) -> Bool {
  not cell.is_quoted
    and cell.value.starts_with(`"`)
    and not cell.value.ends_with(`"`)
    and cell.value.count(byte => byte == '"') >= 2
}

fn is_tidy(cell: Cell) -> Bool {
  if cell.is_quoted { return true }
  text = cell.value
  if cell.stray is not none or text.starts_with(`"`) or text.ends_with(`"`) { return false }
  if text.has(';') or text.has('\t') { return false }

  commas = List.filled_by(text.size, at => at).filter(at => text[at] == ',')
  is_decimal = commas is [at]
    and 0 < at < text.size - 1
    and text[at - 1].is_digit()
    and text[at + 1].is_digit()
  is_decimal or commas.all(at => text.get(at + 1) == ' ')
}

fn Reading.count_of_width(self, width: Int) -> Int { @rows.count(row => row.cells.size == width) }
fn Reading.damaged(self) -> Int { @rows.count(is_damaged) }

fn Reading.quoted(self) -> Int {
  @rows.count(row => has_quoted_field(row) and not is_damaged(row))
}

// How many undamaged rows have the byte inside a quoted field.
fn Reading.quoting_byte(self, byte: u8) -> Int {
  @rows.count(row => {
    not is_damaged(row) and row.cells.any(cell => cell.is_quoted and cell.value.has(byte))
  })
}

// The points that a width earns, times the number of rows.
fn Reading.earned(self, width: Int) -> Int {
  tidy = @rows.count(row => row.cells.size == width and row.cells.all(is_tidy))
  first = if @rows.first()?.cells.size == width { @rows.size } else { 0 }
  60 * @count_of_width(width) + 25 * first + 15 * tidy
}

fn Reading.columns(self) -> Int {
  widths = @rows.map(row => row.cells.size)
  if @heading is :at(_) { return widths[0] }
  if widths.first() == 1 and @count_of_width(1) * 2 > @rows.size { return 1 }

  var best = 1
  for width in widths.filter(width => width > 1) {
    if best == 1 or @earned(width) > @earned(best) { best = width }
  }

  best
}

// Each of these is positive if `a` has more than `b`, and 0 if they tie.
fn lead_in_points(a: Reading, b: Reading) -> Int {
  a.earned(a.columns()) * max(b.rows.size, 1) - b.earned(b.columns()) * max(a.rows.size, 1)
}

fn lead_in_consistency(a: Reading, b: Reading) -> Int {
  a.count_of_width(a.columns()) * max(b.rows.size, 1)
    - b.count_of_width(b.columns()) * max(a.rows.size, 1)
}

fn with_best_escape(doubled: Reading, escaped: Reading) -> Reading {
  if escaped.is_out() { return doubled }
  if doubled.is_out() { return escaped }
  has_flaw = doubled.damaged() > 0 or doubled.count_of_width(doubled.columns()) < doubled.rows.size
  repaired = doubled.damaged() - escaped.damaged()
  lead = lead_in_points(escaped, doubled)
  width = escaped.columns()
  is_perfect = escaped.rows.all(row => not is_damaged(row) and row.cells.size == width)
  mends = (repaired > 0 and (lead >= 0 or is_perfect))
    or (has_flaw and repaired == 0 and lead > 0 and not swallows(escaped, doubled))
  if mends { escaped } else { doubled }
}

fn swallows(rival: Reading, usual: Reading) -> Bool {
  lost = usual.count_of_width(usual.columns()) - rival.count_of_width(rival.columns())
  mended = usual.rows.size - rival.rows.size - lost
  (rival.columns() == usual.columns() or rival.rows.size == 1) and lost > mended + rival.quoted()
}

fn Opening.read_with(self, separator: Separator) -> Reading {
  double = with_best_escape(@read_as(separator, :double), @read_as(separator, :double_backslash))
  single = with_best_escape(@read_as(separator, :single), @read_as(separator, :single_backslash))
  if double.is_out() { return single }
  loose = single.rows.count(row => {
    row.cells.any(cell => not cell.is_quoted and cell.value.starts_with(`"`))
  })

  keeps_a_field_whole =
    [separator_byte(separator), '\r', '\n'].any(byte => single.quoting_byte(byte) > 0)
  are_single = (single.quoted() > double.quoted() or single.quoted() > loose)
    and single.quoted() > single.damaged()
    and lead_in_points(single, double) >= 0
    and (lead_in_consistency(single, double) > 0
      or single.damaged() < double.damaged()
      or single.quoted() * 2 >= single.rows.size)
    and (single.quoted() * 2 >= single.rows.size or keeps_a_field_whole)
    and ((single.quoted() >= 2 and single.quoted() * 2 >= single.rows.size)
      or not swallows(single, double))
  if are_single and not single.is_out() { return single }

  quotations = double.rows.count(row => row.cells.any(is_quotation))
  are_text =
    not double.rows.any(has_quoted_field) and quotations >= 3 and quotations > double.rows.size / 4
  unquoted = @read_as(separator, :unquoted)
  if are_text and not unquoted.is_out() { unquoted } else { double }
}

// Says whether `earlier` has a header, and a row of its width that begins by the header of `later`.
fn has_row_by(earlier: Reading, later: Reading) -> Bool {
  :at(first) = earlier.heading else return false
  :at(second) = later.heading else return false
  earlier.rows.any(row => first < row.start <= second and row.cells.size == earlier.columns())
}

fn would_split(reading: Reading, other: Reading) -> Bool {
  inside = other.quoting_byte(separator_byte(reading.separator))
  other.separator != reading.separator
    and reading.quoted() == 0
    and quote_and_escape(other.quoting).0 == '"'
    and inside > other.rows.size - inside
}

fn beats(a: Reading, b: Reading) -> Bool {
  leads = [
    Int(b.is_out()) - Int(a.is_out()),
    Int(a.columns() > 1) - Int(b.columns() > 1),
    lead_in_points(a, b),
    Int(a.quoting == :double) - Int(b.quoting == :double),
    a.quoted() - b.quoted(),
    Int(a.columns() > 1) * (Int(a.separator == :tab) - Int(b.separator == :tab)),
    a.columns() - b.columns(),
  ]

  leads.first_where(lead => lead != 0) is some(lead) and lead > 0
}

pub fn guess_plainly(
  file: [u8],
  sample_size: Int,
  limit: Int,
  names: [List<u8>] = [],
  has_comments: Bool = false,
) -> Layout {
  if model.is_utf16(file) { return guess_plainly([], sample_size, limit, names) }

  window = 2 * sample_size + limit + 1
  opening = Opening {
    bytes: file.first_items(window),
    may_go_on: file.size >= window,
    sample_size,
    limit,
    names,
    has_comments,
  }

  readings = [Separator.comma, :semicolon, :tab].map(separator => opening.read_with(separator))
  early = readings.filter(reading => not readings.any(other => has_row_by(other, reading)))
  left = early.filter(reading => not early.any(other => would_split(reading, other)))
  var best = left[0]
  for rival in left[1..] {
    if beats(rival, best) { best = rival }
  }

  if best.is_out() {
    missing = names.filter(name => {
      not Separator.all.any(separator => {
        Quoting.all.any(quoting => opening.has_name(name, separator, quoting))
      })
    })

    unnamed = guess_plainly(file, sample_size, limit, [], has_comments)
    return Layout { ..unnamed, heading: :absent, missing }
  }

  Layout {
    dialect: Dialect { separator: best.separator, quoting: best.quoting, columns: best.columns() },
    heading: best.heading,
    positions: names.filter_map(
      name => best.rows[0].cells.find_where(cell => is_named(cell, name))
    ),
  }
}
