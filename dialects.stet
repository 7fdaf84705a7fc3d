// Chooses the dialect that suits a sample best.

import ./grammar
import ./headers
import ./items { Heading }
import ./options { Options }
import ./samples { Ending, Sample, Unsettled }
import ./scores { Score }
import ./segments { Reading }
import ./syntax { Quoting, Separator, Syntax, has_utf16_mark }

// `columns` is the header's width, if names found one. Otherwise it's how many fields the sample's
// rows typically have, and a record may have more or fewer.
pub data Dialect { separator: Separator, quoting: Quoting, columns: Size }

// The dialect of a file that has no rows to score.
pub const empty_dialect = Dialect { separator: :comma, quoting: :double, columns: 1 }

// All that a sample settles about its file.
pub data Layout {
  dialect: Dialect,
  heading: Heading,
  // Which of the header's fields has each name, if there's a header.
  positions: List<Size> = [],
  // The names that no row of the sample has.
  missing: List<List<u8>> = [],
}

pub spec fn Layout.syntax(self, options: Options) -> Syntax {
  Syntax {
    separator: @dialect.separator,
    quoting: @dialect.quoting,
    max_field_size: options.max_field_size,
    has_comments: options.comments,
  }
}

pub spec fn Layout.reading(self, options: Options) -> Reading {
  Reading { columns: @dialect.columns, heading: @heading, syntax: @syntax(options) }
}

// Says whether the header, if there is one, is in the bytes that have arrived, and has the names
// however the file goes on.
pub spec fn Layout.suits(self, arrived: [u8], is_last: Bool, options: Options) -> Bool {
  names = options.names
  (@heading is :unnamed) == (names.size == 0)
    and if @heading is :at(offset) {
      offset < arrived.size
        and @positions.size == names.size
        and not grammar.is_utf16(arrived)
        and every file: [u8] {
          if grammar.may_become(arrived, is_last, file) {
            headers.is_header(file, offset, @dialect.columns, @positions, names, @syntax(options))
          }
        }
    }
}

// What each candidate is tried on.
type Contest { sample: Sample, options: read Options }

// Returns the layout of a file that begins with `bytes`, or none if a row of its sample needs more
// bytes under any of the candidates.
pub fn choose(bytes: [u8], ending: Ending, options: Options) -> Layout? {
  claim if ending is not :open { result is not none }
  claim if grammar.is_utf16(bytes) { result?.dialect == empty_dialect }
  claim if result is some(layout) { layout.suits(bytes, ending is :end_of_file, options) }
  claim never panics
  claim terminates

  lay_out(Sample { bytes, size: options.sample_size, ending }, options) catch _ { return none }
}

fn lay_out(sample: Sample, options: Options) -> Layout fails Unsettled {
  names = options.names
  heading: Heading = if names.is_empty() { :unnamed } else { :absent }
  if has_utf16_mark(sample.bytes) {
    return Layout { dialect: empty_dialect, heading, missing: names }
  }

  if not names.is_empty() and best_of_all(Contest { sample, options }) is some(best) {
    header = headers.find(sample, best.syntax, names) else panic("it was scored from its header")
    return Layout {
      dialect: dialect_from(best.syntax, header.width),
      heading: :at(header.offset),
      positions: header.positions,
    }
  }

  unnamed = Options { ..options, names: [] }
  best = best_of_all(Contest { sample, options: unnamed }) else panic("every candidate counts")
  missing = if names.is_empty() { [] } else { headers.missing(sample, options) }
  Layout { dialect: dialect_from(best.syntax, best.columns), heading, missing }
}

fn dialect_from(syntax: Syntax, columns: Size) -> Dialect {
  Dialect { separator: syntax.separator, quoting: syntax.quoting, columns }
}

// Without names there's always a winner, and with them a winner has a header.
spec fn Contest.may_give(self, winner: Score?) -> Bool {
  names = @options.names
  score = winner else return names.size > 0
  score.syntax.max_field_size == @options.max_field_size
    and score.syntax.has_comments == @options.comments
    and (names.size == 0 or headers.find(@sample, score.syntax, names) returns some(_))
}

// Returns none if the candidate doesn't count. With names, that takes a header.
fn Contest.score(self, separator: Separator, quoting: Quoting) -> Score? fails Unsettled {
  claim if succeeds { @may_give(result) } else { @sample.ending is :open }

  syntax = @options.syntax(separator, quoting)
  if @options.names.is_empty() { return scores.score(@sample, syntax) }

  // Otherwise any quoting that ignores a header's stray, or the quotes around it, would find it.
  header = try headers.find(@sample, syntax, @options.names)
  if quoting is not :double and not header.has_quoted_field {
    _ = try headers.find(@sample, @options.syntax(separator, :double), @options.names)
  }

  scores.score(@sample, syntax, header.offset)
}

// Like `best_quoting` and `best_escape`, this returns none if none of its candidates counts.
fn best_of_all(contest: Contest) -> Score? fails Unsettled {
  claim if succeeds { contest.may_give(result) } else { contest.sample.ending is :open }

  winner_of([
    best_quoting(contest, :comma),
    best_quoting(contest, :semicolon),
    best_quoting(contest, :tab),
  ])
}

// Each separator's score with its own quoting, or none if it can't be chosen.
type Finalists = [Score?; 3]

fn winner_of(finalists: Finalists) -> Score? {
  // The rules never leave a file with no separator, or with no header where one was found.
  claim (result is none) == finalists.all(finalist => finalist is none)
  claim result is none or any finalist in finalists { identical(finalist, result) }

  // Whatever its points, the winner drops no finalist's rows, and without names it splits no
  // fields.
  claim every finalist in finalists {
    if result is some(winner) and finalist is some(other) {
      not drops_rows_of(winner, other)
        and if other.header_at is none { not splits_fields_of(winner, other) }
    }
  }

  in_time = rule_out(finalists, drops_rows_of)
  var best: Score? = none
  for finalist in rule_out(in_time, splits_fields_of) {
    rival = finalist else continue
    if best is some(leader) and rank(rival) <= rank(leader) { continue }
    best = rival
  }

  best
}

// Leaves the finalists that harm none of the others.
fn rule_out(finalists: Finalists, harms: fn(Score, Score) -> Bool) -> Finalists {
  var left = finalists
  for at, finalist in finalists {
    score = finalist else continue
    if finalists.any(rival => rival is some(other) and harms(score, other)) { left[at] = none }
  }

  left
}

// A late header has few rows to get wrong, so points can't keep it from making a table a preamble.
fn drops_rows_of(score: Score, other: Score) -> Bool {
  header_at = score.header_at else return false
  other.header_at is some(earlier)
    and other.table_row_at is some(row_at)
    and earlier < row_at <= header_at
}

// A separator that's inside most rows' quotes can cut them very evenly, and so earn more points.
fn splits_fields_of(score: Score, other: Score) -> Bool {
  score.quoted_rows == 0
    and other.quoted_rows > 0
    and other.syntax.quoting is :double | :double_backslash
    and other.rows_quoting(score.syntax.separator) * 2 > other.rows
}

// A table beats a single column, and then the points decide. The rest breaks ties, which are mostly
// in files with no header. Values hold tabs far less often than commas or semicolons.
fn rank(score: Score) -> (Bool, F64, Bool, Size, Bool, Size) {
  is_table = score.columns > 1
  is_usual_quoting = score.syntax.quoting == :double
  has_tabs = is_table and score.syntax.separator == :tab
  (is_table, score.points, is_usual_quoting, score.quoted_rows, has_tabs, score.columns)
}

// Double quotes are kept unless the sample speaks against them. A sample often has no quotes at
// all, and any other choice would split the first quoted field that came after it.
fn best_quoting(contest: Contest, separator: Separator) -> Score? fails Unsettled {
  single = best_escape(contest, separator, :single, :single_backslash)
  double = best_escape(contest, separator, :double, :double_backslash) else return single
  if single is some(rival) and prefers_single_quotes(rival, double) { return single }
  if are_quotes_text(double) { return contest.score(separator, :unquoted) else double }
  double
}

// Backslashes are escapes only if that mends some rows. Without them, `\"` may damage its row, or
// close its field early and leave the row too wide.
fn best_escape(
  contest: Contest,
  separator: Separator,
  doubling: Quoting,
  escaping: Quoting,
) -> Score? fails Unsettled {
  doubled = contest.score(separator, doubling) else return contest.score(separator, escaping)
  if doubled.is_flawless() { return doubled }
  escaped = contest.score(separator, escaping) else return doubled

  // Doubling can win on points by merging untidy rows.
  if escaped.is_flawless() and doubled.damaged_rows > 0 { return escaped }
  if escaped.damaged_rows > doubled.damaged_rows or escaped.points < doubled.points {
    return doubled
  }

  mends_rows = escaped.damaged_rows < doubled.damaged_rows
    or (escaped.points > doubled.points and not swallows_rows(escaped, doubled))
  if mends_rows { escaped } else { doubled }
}

// Apostrophes pair up by chance, so single quotes have to be in half of the rows, or mend some and
// keep a field whole. Merely ignoring a stray double quote would look like mending.
fn prefers_single_quotes(single: Score, double: Score) -> Bool {
  mends_rows =
    single.consistency() > double.consistency() or single.damaged_rows < double.damaged_rows
  keeps_a_field_whole =
    single.rows_quoting(single.syntax.separator) > 0 or single.has_quoted_line_break
  is_in_half_of_rows = single.quoted_rows * 2 >= single.rows
  is_in_several_rows = single.quoted_rows > 1

  // Double quotes that are inside a single-quoted field are only part of its value.
  double_quoted_rows = min(double.quoted_rows, single.loose_quote_rows)
  single.quoted_rows > max(double_quoted_rows, single.damaged_rows)
    and single.points >= double.points
    and (is_in_half_of_rows or (mends_rows and keeps_a_field_whole))
    and ((is_in_half_of_rows and is_in_several_rows) or not swallows_rows(single, double))
}

// Quotes that pair up by chance hide any ragged rows between them, which looks like mending. But
// they take far more good rows out of the table.
fn swallows_rows(rival: Score, usual: Score) -> Bool {
  swallowed = usual.fitting_rows - rival.fitting_rows
  mended = usual.ragged_rows() - rival.ragged_rows()
  finds_other_table = rival.columns != usual.columns and rival.rows > 1
  not finds_other_table and swallowed > mended + rival.quoted_rows
}

// Quotes that never close are damage, however many there are. But if fields often begin with a
// quotation and none is wrapped in quotes, the file's writer doesn't quote.
fn are_quotes_text(double: Score) -> Bool {
  not double.has_quoted_field
    and double.quotation_rows >= 3
    and double.quotation_rows * 4 > double.rows
}
