// Searches a sample for the row that has the caller's names.

import ./names { Names, matches }
import ./rows { Field, Row }
import ./scores { Sample }
import ./splitter
import ./syntax { Syntax }

pub data Header {
  offset: Size,
  width: Size,
  // Which of its fields has each name, in the names' order.
  positions: List<Size>,
  has_quoted_field: Bool,
}

// One of the sample's rows needs more bytes.
pub data Unsettled {}

// Returns the first row of the sample that's whole, is undamaged and has each name just once.
pub fn find(sample: Sample, syntax: Syntax, wanted: Names) -> Header? fails Unsettled {
  claim if sample.ending is not :open { succeeds }
  claim terminates

  var row = Row(), text = List<u8>(), values = List<Field>(), at: Size = 0
  while at < min(sample.size, sample.bytes.size) {
    invariant row.fits(0)
    decreases sample.bytes.size - at

    input = sample.bytes[at..]
    size = row.scan(input, sample.ending is :end_of_file, syntax)
    if size is none and sample.ending is :open { fail Unsettled {} }
    if row.has_every_field() and row.fault is none {
      splitter.unescape_all(input, row.fields, syntax.quoting, edit text, edit values)
      if positions_of(wanted, text, values) is some(positions) {
        has_quoted_field = row.fields.any(field => field.is_quoted)
        return Header { offset: at, width: values.size, positions, has_quoted_field }
      }
    }

    at += try size
    row.restart()
  }

  none
}

// Returns none unless exactly one value matches each name.
fn positions_of(wanted: Names, text: [u8], values: [Field]) -> List<Size>? {
  proved require every value in values { value.start <= value.end <= text.size }

  var positions = List<Size>()
  for name in wanted {
    at = try values.find_where(value => matches(text[value.start..value.end], name))
    if values[at + 1..].any(value => matches(text[value.start..value.end], name)) { return none }
    positions.push(at)
  }

  positions
}
