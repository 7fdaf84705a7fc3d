// What a caller can set. The options are passed on whole, so that none can be left behind.

import ./names { Names }
import ./syntax { Quoting, Separator, Syntax }

// The bounds are far beyond any machine's memory, and keep sums of sizes from overflowing.
pub type SampleSize = Int where 1 <= it <= 1 << 48
pub type FieldSize = Int where 0 <= it <= 1 << 48

pub data Options {
  // The rows that begin in this many bytes at the start of the file decide its dialect.
  sample_size: SampleSize = 64 << 10,
  // The most bytes that may be between a field's quotes. A quote that's open for longer is a stray.
  max_field_size: FieldSize = 1 << 20,
  // The columns that the caller needs. If there are any, the table begins at the row that has them.
  names: Names = [],
  // Whether a line that begins with `#` is a comment, unless it's inside a properly quoted field.
  comments: Bool = false,
}

pub fn Options.syntax(self, separator: Separator, quoting: Quoting) -> Syntax {
  Syntax { separator, quoting, max_field_size: @max_field_size, has_comments: @comments }
}
