// What follows from the way that a file is cut into items.

part of segments

pub proof fn spares_good_rows(file: [u8], reading: Reading, n: Int) {
  require not grammar.is_utf16(file), reading.heading is not :absent

  spec item = reading.nth(file, n)
  claim if item.rejection is some(reason) and reason is not :preamble {
    not reading.has_good_row(file, item.start, item.end)
  }

  if n > 0 {
    takes_no_good_row(file, reading, start_of_next(file, reading.nth(file, n - 1), reading.syntax))
  }
}

proof fn takes_no_good_row(file: [u8], reading: Reading, stretch: Segment) {
  require stretch.heading is not :absent, stretch.columns == reading.columns
  claim not reading.has_good_row(file, stretch.end, extended(file, stretch, reading.syntax).end)
  decreases file.size - stretch.end

  if 0 <= stretch.end < file.size {
    takes_no_good_row(file, reading, with_row(stretch, row_at(file, stretch.end, reading.syntax)))
  }
}

// However long the file is, an item is due within two rows and two size limits of its start.
pub proof fn is_due_soon(file: [u8], reading: Reading, n: Int) {
  spec syntax = reading.syntax

  require n >= 0, not grammar.is_utf16(file)
  require if reading.heading is :at(header_at) {
    grammar.are_whole_rows(file, header_at, true, syntax)
  }

  spec item = reading.nth(file, n)
  spec longest = longest_row(file, 0, syntax)
  claim longest_row(file, item.end, syntax) <= longest
  claim if item.rejection != :preamble {
    due_size(file, item, syntax) - item.start <= 2 * (longest + syntax.max_field_size + 1)
  }

  decreases n

  if reading.heading is :at(header_at) { skips_whole_rows(file, header_at, syntax) }
  if n > 0 {
    is_due_soon(file, reading, n - 1)
    stays_short(file, start_of_next(file, reading.nth(file, n - 1), syntax), longest, syntax)
  }
}

proof fn stays_short(file: [u8], stretch: Segment, longest: Int, syntax: Syntax) {
  require longest_row(file, stretch.end, syntax) <= longest
  require stretch.end - stretch.start <= syntax.max_field_size + longest

  spec whole = extended(file, stretch, syntax)
  claim longest_row(file, whole.end, syntax) <= longest
  claim whole.end - whole.start <= syntax.max_field_size + longest

  decreases file.size - stretch.end

  if 0 <= stretch.end < file.size and stretch.end - stretch.start <= syntax.max_field_size {
    stays_short(file, with_row(stretch, row_at(file, stretch.end, syntax)), longest, syntax)
  }
}

proof fn skips_whole_rows(file: [u8], size: Int, syntax: Syntax) {
  require grammar.are_whole_rows(file, size, true, syntax)
  claim 0 <= size <= file.size and longest_row(file, size, syntax) <= longest_row(file, 0, syntax)
  decreases size

  prove every before in 0..size {
    if grammar.are_whole_rows(file, before, true, syntax) {
      longest_row(file, before, syntax) <= longest_row(file, 0, syntax)
        and row_at(file, before, syntax).size
          == grammar.row_size(file[before..], before == 0, syntax)
    }
  } by {
    skips_whole_rows(file, before, syntax)
  }
}

// Below a header, or with no names, a stretch that isn't a comment or one row of another width is
// there because of a stray.
pub proof fn blames_a_stray(file: [u8], reading: Reading, n: Int) {
  require not grammar.is_utf16(file), reading.heading is not :absent
  claim if is_open_ended(reading.nth(file, n).rejection) { reading.is_from_stray(file, n) }
  decreases n

  if n > 0 { blames_a_stray(file, reading, n - 1) }
}

pub proof fn has_one_preamble(file: [u8], reading: Reading, n: Int, header_at: Size) {
  require not grammar.is_utf16(file)
  require reading.heading == :at(header_at), header_at < file.size

  spec item = reading.nth(file, n)
  claim if n > 0 {
    item.end >= header_at
      and (item.rejection == :preamble) == (item.start < header_at)
      and if item.start < header_at { item.start == 0 and item.end == header_at }
  }

  // No recovery is under way when the header comes.
  claim if item.end == header_at { not is_open_ended(item.rejection) }

  decreases n

  if n > 0 { has_one_preamble(file, reading, n - 1, header_at) }
}

pub proof fn keeps_the_header(file: [u8], reading: Reading, n: Int, header_at: Size) {
  spec row = row_at(file, header_at, reading.syntax)

  require not grammar.is_utf16(file)
  require reading.heading == :at(header_at), header_at < file.size
  require row.fault is none, row.width == reading.columns, not row.is_comment

  spec item = reading.nth(file, n)
  claim if item.start == header_at { item.rejection is none }

  // The item before it is the preamble, if any, so the header can't be taken for debris.
  if n > 0 { has_one_preamble(file, reading, n - 1, header_at) }
}

// An item that begins with a comment is that line alone, unless it's part of something larger.
pub proof fn sets_comments_aside(file: [u8], reading: Reading, n: Int) {
  require n > 0, not grammar.is_utf16(file)

  spec item = reading.nth(file, n)
  spec rest = file[item.start..]
  claim if item.rejection is not some(:preamble | :no_header | :continued) {
    (item.rejection == :comment) == grammar.is_comment(rest, item.start == 0, reading.syntax)
  }

  claim if item.rejection == :comment {
    item.end - item.start == grammar.after_line_break(rest, grammar.line_end(rest, 0))
  }
}
