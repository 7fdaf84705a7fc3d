// What follows from the way that a file is cut into items.

part of segments

pub proof fn spares_good_rows(file: [u8], n: Int, columns: Int, syntax: Syntax) {
  spec item = nth(file, n, columns, syntax)
  claim if item.rejection is not none {
    not has_good_row(file, item.start, item.end, columns, syntax)
  }

  if n > 0 {
    last = nth(file, n - 1, columns, syntax)
    takes_no_good_row(file, first_row(file, last, syntax), syntax)
  }
}

proof fn takes_no_good_row(file: [u8], stretch: Segment, syntax: Syntax) {
  claim not has_good_row(
    file,
    stretch.end,
    extended(file, stretch, syntax).end,
    stretch.columns,
    syntax,
  )
  decreases file.size - stretch.end

  if 0 <= stretch.end < file.size {
    takes_no_good_row(file, with_row(stretch, row_at(file, stretch.end, syntax)), syntax)
  }
}
