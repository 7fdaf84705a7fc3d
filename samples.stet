// The bytes that a file's dialect and header are chosen from, and how their rows are scanned.

import ./rows { Row }
import ./syntax { Syntax }

// The opening of a file. The rows that begin in its first `size` bytes are scored, and the bytes
// after those are there to finish them.
pub data Sample { bytes: [u8], size: Size, ending: Ending }

// Why a sample's bytes stop where they do.
pub type Ending =
  // More can be given if they're needed.
  | open
  // The file may go on, but no more will be given.
  | cut_off
  | end_of_file

// One of the sample's rows needs more bytes.
pub data Unsettled {}

pub fn Sample.has_row_at(self, at: Size) -> Bool { at < min(@size, @bytes.size) }

// Scans the row that begins at `at`, and returns its size. That's none if the sample is cut off
// before the row's end is known.
pub inline fn Sample.scan(self, edit row: Row, at: Size, syntax: Syntax) -> Size? fails Unsettled {
  proved require at <= @bytes.size and row.fits(0)

  size = row.scan(@bytes[at..], @ending is :end_of_file, syntax)
  if size is none and @ending is :open { fail Unsettled {} }
  size
}
