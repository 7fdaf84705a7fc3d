// What follows from the way that a file is cut into items.

part of segments

pub proof fn spares_good_rows(file: [u8], n: Int, columns: Int, syntax: Syntax) {
  require not grammar.is_utf16(file)

  spec item = nth(file, n, columns, syntax)
  claim if item.rejection is not none {
    not has_good_row(file, item.start, item.end, columns, syntax)
  }

  if n > 0 {
    last = nth(file, n - 1, columns, syntax)
    takes_no_good_row(file, first_row(file, last, syntax), syntax)
  }
}

proof fn takes_no_good_row(file: [u8], stretch: Segment, syntax: Syntax) {
  claim not has_good_row(
    file,
    stretch.end,
    extended(file, stretch, syntax).end,
    stretch.columns,
    syntax,
  )
  decreases file.size - stretch.end

  if 0 <= stretch.end < file.size {
    takes_no_good_row(file, with_row(stretch, row_at(file, stretch.end, syntax)), syntax)
  }
}

// However long the file is, an item is due within two rows and two size limits of its start.
pub proof fn is_due_soon(file: [u8], n: Int, columns: Int, syntax: Syntax) {
  require n >= 0, not grammar.is_utf16(file)

  spec item = nth(file, n, columns, syntax)
  spec longest = longest_row(file, 0, syntax)
  claim longest_row(file, item.end, syntax) <= longest
  claim due_size(file, item, syntax) - item.start <= 2 * (longest + syntax.max_field_size + 1)

  decreases n

  if n > 0 {
    is_due_soon(file, n - 1, columns, syntax)
    first = first_row(file, nth(file, n - 1, columns, syntax), syntax)
    stays_short(file, first, longest, syntax)
  }
}

proof fn stays_short(file: [u8], stretch: Segment, longest: Int, syntax: Syntax) {
  require longest_row(file, stretch.end, syntax) <= longest
  require stretch.end - stretch.start <= syntax.max_field_size + longest

  spec whole = extended(file, stretch, syntax)
  claim longest_row(file, whole.end, syntax) <= longest
  claim whole.end - whole.start <= syntax.max_field_size + longest

  decreases file.size - stretch.end

  if 0 <= stretch.end < file.size and stretch.end - stretch.start <= syntax.max_field_size {
    stays_short(file, with_row(stretch, row_at(file, stretch.end, syntax)), longest, syntax)
  }
}
