// Searches a sample for the row that has the caller's names.

import ./names { Names, key_of, matches }
import ./rows { Field, Row }
import ./scores { Sample }
import ./splitter
import ./syntax { Quoting, Separator, Syntax }

pub data Header {
  offset: Size,
  width: Size,
  // Which of its fields has each name, in the names' order.
  positions: List<Size>,
  has_quoted_field: Bool,
}

// One of the sample's rows needs more bytes.
pub data Unsettled {}

// Returns the first row of the sample that's whole, is undamaged and has each name just once.
pub fn find(sample: Sample, syntax: Syntax, wanted: Names) -> Header? fails Unsettled {
  claim if sample.ending is not :open { succeeds }
  claim terminates

  var row = Row(), text = List<u8>(), values = List<Field>(), at: Size = 0
  while at < min(sample.size, sample.bytes.size) {
    invariant row.fits(0)
    decreases sample.bytes.size - at

    input = sample.bytes[at..]
    size = row.scan(input, sample.ending is :end_of_file, syntax)
    if size is none and sample.ending is :open { fail Unsettled {} }
    if row.has_every_field() and row.fault is none {
      splitter.unescape_all(input, row.fields, syntax.quoting, edit text, edit values)
      if positions_of(wanted, text, values) is some(positions) {
        has_quoted_field = row.fields.any(field => field.is_quoted)
        return Header { offset: at, width: values.size, positions, has_quoted_field }
      }
    }

    at += try size
    row.restart()
  }

  none
}

// Returns none unless exactly one value matches each name.
fn positions_of(wanted: Names, text: [u8], values: [Field]) -> List<Size>? {
  proved require every value in values { value.start <= value.end <= text.size }

  var positions = List<Size>()
  for name in wanted {
    at = try values.find_where(value => matches(text[value.start..value.end], name))
    if values[at + 1..].any(value => matches(text[value.start..value.end], name)) { return none }
    positions.push(at)
  }

  positions
}

// Returns the names that no row of the sample has under any syntax, in their own order.
pub fn missing(sample: Sample, max_field_size: Size, wanted: Names) -> List<List<u8>>
    fails Unsettled {
  claim if sample.ending is not :open { succeeds }

  var unseen = Set.of(wanted.map(name => key_of(name)))
  for separator in Separator.all {
    for quoting in Quoting.all {
      cross_off(edit unseen, sample, Syntax { separator, quoting, max_field_size })
    }
  }

  wanted.filter(name => unseen.has(key_of(name)))
}

// Removes the key of each value in the sample's rows, including those that are damaged. A row
// that's cut short only has the fields that end before the cut.
fn cross_off(edit unseen: Set<List<u8>>, sample: Sample, syntax: Syntax) fails Unsettled {
  claim if sample.ending is not :open { succeeds }
  claim terminates

  var row = Row(), text = List<u8>(), values = List<Field>(), at: Size = 0
  while at < min(sample.size, sample.bytes.size) {
    invariant row.fits(0)
    decreases sample.bytes.size - at

    input = sample.bytes[at..]
    size = row.scan(input, sample.ending is :end_of_file, syntax)
    if size is none and sample.ending is :open { fail Unsettled {} }
    splitter.unescape_all(input, row.fields, syntax.quoting, edit text, edit values)
    for value in values { _ = unseen.swap_remove(key_of(text[value.start..value.end])) }
    at += size else return
    row.restart()
  }
}
