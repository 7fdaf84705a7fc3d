// Why counting bytes, and giving up early, finds just the records that the rule calls doubtful.

part of doubts

import ../grammar

spec fn record_of(raw: [u8], fields: [Field], likeness: Likeness) -> Record {
  Record {
    raw,
    fields,
    separator: likeness.separator.byte,
    columns: likeness.columns,
    allows_wider_lines: likeness.allows_wider_lines,
  }
}

pub spec fn are_in_order(fields: [Field]) -> Bool {
  every later in 0..fields.size {
    every earlier in 0..later { fields[earlier].end < fields[later].start }
  }
}

proof fn ends_line(raw: [u8], start: Int, end: Int) {
  require 0 <= start <= end <= raw.size
  require every at in start..end { raw[at] is not '\r' | '\n' }
  require end == raw.size or raw[end] is '\r' | '\n'
  claim grammar.line_end(raw, start) == end
  decreases end - start

  if start < end { ends_line(raw, start + 1, end) }
}

// Each line that looks like a row uses up separators.
proof fn rows_need_separators(record: Record, start: Int, per_row: Int) {
  require start >= 0, per_row == max(record.columns, 2) - 1, record.separator is not '\r' | '\n'
  claim record.rows_from(start) * per_row <= record.separators(start, record.raw.size)
  decreases record.raw.size - start

  if start < record.raw.size {
    end = grammar.line_end(record.raw, start)
    rows_need_separators(record, end + 1, per_row)
  }
}

proof fn splits_separators(record: Record, start: Int, end: Int) {
  require 0 <= start <= end <= record.raw.size
  require end == record.raw.size or record.raw[end] != record.separator
  claim record.separators(start, end) + record.separators(end + 1, record.raw.size)
    == record.separators(start, record.raw.size)
}

// Fields that end before a line or after it aren't on it.
proof fn ignores_other_fields(record: Record, start: Int, end: Int, from: Int, to: Int) {
  require 0 <= from <= to <= record.fields.size
  require every i in from..to { record.fields[i].end > end or record.fields[i].end < start }
  require every field in record.fields { field.start <= field.end }
  claim record.quoted_separators(start, end, to) == record.quoted_separators(start, end, from)
  decreases to - from

  if from < to { ignores_other_fields(record, start, end, from, to - 1) }
}

// How many lines that aren't empty begin from `at` on.
spec fn line_starts(raw: [u8], at: Int) -> Int {
  decreases raw.size - at

  if not 0 <= at < raw.size { return 0 }
  is_start = raw[at] is not '\r' | '\n' and (at == 0 or raw[at - 1] is '\r' | '\n')
  Int(is_start) + line_starts(raw, at + 1)
}

proof fn counts_line_starts(record: Record, start: Int) {
  require start == 0
    or start > record.raw.size
    or (start > 0 and record.raw[start - 1] is '\r' | '\n')
  claim record.lines_from(start) == line_starts(record.raw, start)
  decreases record.raw.size - start

  if start < record.raw.size {
    skips_line(record.raw, start)
    counts_line_starts(record, grammar.line_end(record.raw, start) + 1)
  }
}

proof fn skips_line(raw: [u8], at: Int) {
  require 0 <= at < raw.size

  spec end = grammar.line_end(raw, at)
  claim line_starts(raw, at + 1) == line_starts(raw, end + 1)

  decreases raw.size - at

  if at + 1 < raw.size { skips_line(raw, at + 1) }
}
