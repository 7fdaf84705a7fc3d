// Chooses the dialect that suits a sample best.

import ./grammar
import ./scores { Sample, Score }
import ./syntax { Quoting, Separator, Syntax, has_utf16_mark }

// `columns` is how many fields the sample's rows typically have. A record may have more or fewer.
pub data Dialect { separator: Separator, quoting: Quoting, columns: Size }

// The dialect of a file that has no rows to score.
pub const empty_dialect = Dialect { separator: :comma, quoting: :double, columns: 1 }

// Returns none if a row of the sample needs more bytes under any of the candidates.
pub fn choose(sample: Sample, max_field_size: Size) -> Dialect? {
  claim if grammar.is_utf16(sample.bytes) { result == empty_dialect }

  if has_utf16_mark(sample.bytes) { return empty_dialect }
  var best = try best_quoting(sample, :comma, max_field_size)
  for separator in [Separator.semicolon, Separator.tab] {
    rival = try best_quoting(sample, separator, max_field_size)
    if rank(rival) > rank(best) { best = rival }
  }

  Dialect { separator: best.syntax.separator, quoting: best.syntax.quoting, columns: best.columns }
}

// A table beats a single column, and then the points decide. The rest breaks ties, which are mostly
// in files with no header. Values hold tabs far less often than commas or semicolons.
fn rank(score: Score) -> (Bool, F64, Bool, Size, Bool, Size) {
  is_table = score.columns > 1
  is_usual_quoting = score.syntax.quoting == :double
  has_tabs = is_table and score.syntax.separator == :tab
  (is_table, score.points, is_usual_quoting, score.quoted_rows, has_tabs, score.columns)
}

// Double quotes are kept unless the sample speaks against them. A sample often has no quotes at
// all, and any other choice would split the first quoted field that came after it.
fn best_quoting(sample: Sample, separator: Separator, max_field_size: Size) -> Score? {
  base = Syntax { separator, quoting: :double, max_field_size }
  double = try best_escape(sample, base, :double_backslash)
  single = try best_escape(sample, Syntax { ..base, quoting: :single }, :single_backslash)
  if prefers_single_quotes(single, double) { return single }
  if are_quotes_text(double) {
    return scores.score(sample, Syntax { ..base, quoting: :unquoted })
  }

  double
}

// Backslashes are escapes only if that mends some rows. Without them, `\"` may damage its row, or
// close its field early and leave the row too wide.
fn best_escape(sample: Sample, doubling: Syntax, quoting: Quoting) -> Score? {
  doubled = try scores.score(sample, doubling)
  if doubled.damaged_rows == 0 and doubled.ragged_rows() == 0 { return doubled }
  escaped = try scores.score(sample, Syntax { ..doubling, quoting })
  if escaped.damaged_rows > doubled.damaged_rows or escaped.points < doubled.points {
    return doubled
  }

  mends_rows = escaped.damaged_rows < doubled.damaged_rows
    or (escaped.points > doubled.points and not swallows_rows(escaped, doubled))
  if mends_rows { escaped } else { doubled }
}

// Apostrophes pair up by chance, so single quotes have to mend some rows or be in most of them.
fn prefers_single_quotes(single: Score, double: Score) -> Bool {
  mends_rows =
    single.consistency() > double.consistency() or single.damaged_rows < double.damaged_rows
  is_in_most_rows = single.quoted_rows * 2 >= single.rows
  is_habit = is_in_most_rows and single.quoted_rows > 1

  // Double quotes that are inside a single-quoted field are only part of its value.
  double_quoted_rows = min(double.quoted_rows, single.loose_quote_rows)
  single.quoted_rows > max(double_quoted_rows, single.damaged_rows)
    and single.points >= double.points
    and (mends_rows or is_in_most_rows)
    and (is_habit or not swallows_rows(single, double))
}

// Quotes that pair up by chance hide any ragged rows between them, which looks like mending. But
// they take far more good rows out of the table.
fn swallows_rows(rival: Score, usual: Score) -> Bool {
  swallowed = usual.fitting_rows - rival.fitting_rows
  mended = usual.ragged_rows() - rival.ragged_rows()
  finds_other_table = rival.columns != usual.columns and rival.rows > 1
  not finds_other_table and swallowed > mended + rival.quoted_rows
}

// Quotes that never close are damage, however many there are. But if fields often begin with a
// quotation and none is wrapped in quotes, the file's writer doesn't quote.
fn are_quotes_text(double: Score) -> Bool {
  not double.has_quoted_field
    and double.quotation_rows >= 3
    and double.quotation_rows * 4 > double.rows
}
