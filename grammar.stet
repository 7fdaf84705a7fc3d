// What a file means, said plainly and of the whole file at once. The claims elsewhere compare the
// streaming code with this, so it shares no code with them. None of it is compiled.

import ./syntax { Quoting, Syntax }

// Says whether the whole file could turn out to be `file`, given what has arrived.
pub spec fn may_become(arrived: [u8], is_last: Bool, file: [u8]) -> Bool {
  arrived.is_prefix_of(file) and if is_last { file.size == arrived.size }
}

// A field can end before a separator or a line break, or with the file.
pub spec fn can_end_field(file: [u8], at: Int, syntax: Syntax) -> Bool {
  at == file.size
    or (0 <= at < file.size and (file[at] == syntax.separator.byte or file[at] is '\r' | '\n'))
}

// Where the first quote from `at` on that isn't escaped is, or the file's size if there's none.
pub spec fn closing_quote(file: [u8], at: Int, quoting: Quoting) -> Int {
  claim min(at, file.size) <= result <= file.size
  decreases file.size - at

  if not 0 <= at < file.size { return file.size }
  is_escape = file[at] == quoting.escape
    and at + 1 < file.size
    and (file[at + 1] == quoting.quote or file[at + 1] == quoting.escape)
  if is_escape { return closing_quote(file, at + 2, quoting) }
  if file[at] == quoting.quote { at } else { closing_quote(file, at + 1, quoting) }
}

pub spec fn opens_quote(file: [u8], at: Int, syntax: Syntax) -> Bool {
  0 <= at < file.size and file[at] == syntax.quoting.quote
}

// Says whether the field that begins at `start` is properly quoted, and within the size limit.
pub spec fn is_properly_quoted(file: [u8], start: Int, syntax: Syntax) -> Bool {
  close = closing_quote(file, start + 1, syntax.quoting)
  opens_quote(file, start, syntax)
    and close < file.size
    and close - start - 1 <= syntax.max_field_size
    and can_end_field(file, close + 1, syntax)
}
