// Searches a sample for the row that has the caller's names.

part proofs/headers

import ./escapes
import ./faithful
import ./grammar { may_become }
import ./items { Field, Item }
import ./names { Names, folded, key_of, matches }
import ./options { Options }
import ./rows { Row }
import ./samples { Sample, Unsettled }
import ./splitter
import ./syntax { Quoting, Separator, Syntax }

pub data Header {
  offset: Size,
  width: Size,
  // Which of its fields has each name, in the names' order.
  positions: List<Size>,
  has_quoted_field: Bool,
}

// Says whether an undamaged row of `width` fields begins at `offset`, in which each name matches
// the value at its position, and no other.
pub spec fn is_header(
  file: [u8],
  offset: Int,
  width: Int,
  positions: [Size],
  wanted: [List<u8>],
  syntax: Syntax,
) -> Bool {
  if not 0 <= offset < file.size { return false }
  rest = file[offset..]
  grammar.are_whole_rows(file, offset, true, syntax)
    and not grammar.is_damaged(rest, offset == 0, syntax)
    and grammar.field_count(rest, grammar.first_field_start(rest, offset == 0), syntax) == width
    and any written: [Field] {
      grammar.are_all_fields(written, rest, offset == 0, syntax)
        and are_named(
          written.map(field => faithful.value_of(field, rest, syntax.quoting)),
          positions,
          wanted,
        )
    }
}

// Says whether each name matches the value at its position, and no other.
pub spec fn are_named(values: [[u8]], positions: [Size], wanted: [List<u8>]) -> Bool {
  positions.size == wanted.size and every number, name in wanted {
    positions[number] < values.size
      and every at, value in values { (folded(value) == folded(name)) == (at == positions[number]) }
  }
}

// Returns the first row of the sample that's whole, is undamaged and has each name just once.
pub fn find(sample: Sample, syntax: Syntax, wanted: Names) -> Header? fails Unsettled {
  claim if sample.ending is not :open { succeeds }
  claim never panics
  claim terminates
  claim if succeeds and result is some(header) {
    header.offset < sample.bytes.size and header.positions.size == wanted.size
  }

  claim every file: [u8] {
    if succeeds
        and result is some(header)
        and may_become(sample.bytes, sample.ending is :end_of_file, file) {
      is_header(file, header.offset, header.width, header.positions, wanted, syntax)
    }
  }

  var row = Row(), text = List<u8>(), values = List<Field>(), at: Size = 0
  while sample.has_row_at(at) {
    invariant row.fits(0) and row.begins_file == (at == 0) and at <= sample.bytes.size
    invariant every rest: [u8] { row.agrees_with(rest, syntax) }
    invariant splitter.has_rows_above(at, sample.bytes, sample.ending is :end_of_file, syntax)
    decreases sample.bytes.size - at

    input = sample.bytes[at..]
    size = sample.scan(edit row, at, syntax)
    if row.has_every_field() and row.fault is none {
      escapes.unescape_all(input, row.fields, syntax.quoting, edit text, edit values)
      if positions_of(wanted, text, values) is some(positions) {
        prove every file: [u8] {
          if may_become(sample.bytes, sample.ending is :end_of_file, file) {
            is_header(file, at, values.size, positions, wanted, syntax)
          }
        } by {
          is_found(row, input, text, values, file, at, positions, wanted, syntax)
        }

        has_quoted_field = row.fields.any(field => field.is_quoted)
        return Header { offset: at, width: values.size, positions, has_quoted_field }
      }
    }

    at += try size
    row.restart()
  }

  none
}

// Returns none unless exactly one value matches each name.
fn positions_of(wanted: Names, text: [u8], values: [Field]) -> List<Size>? {
  proved require every value in values { value.start <= value.end <= text.size }
  claim if result is some(positions) {
    are_named(faithful.texts_of(values, text), positions, wanted)
  }

  var positions = List<Size>()
  for number, name in wanted {
    invariant are_named(faithful.texts_of(values, text), positions, wanted[..number])

    at = try values.find_where(value => matches(text[value.start..value.end], name))
    if values[at + 1..].any(value => matches(text[value.start..value.end], name)) { return none }
    positions.push(at)
  }

  positions
}

// Returns the names that no row of the sample has under any syntax, in their own order.
pub fn missing(sample: Sample, options: Options) -> List<List<u8>> fails Unsettled {
  claim if sample.ending is not :open { succeeds }

  var unseen = Set.of(options.names.map(name => key_of(name)))
  for separator in Separator.all {
    for quoting in Quoting.all {
      cross_off(edit unseen, sample, options.syntax(separator, quoting))
    }
  }

  options.names.filter(name => unseen.has(key_of(name)))
}

// Removes the key of each value in the sample's rows, including those that are damaged. A row
// that's cut short only has the fields that end before the cut.
fn cross_off(edit unseen: Set<List<u8>>, sample: Sample, syntax: Syntax) fails Unsettled {
  claim if sample.ending is not :open { succeeds }
  claim terminates

  var row = Row(), text = List<u8>(), values = List<Field>(), at: Size = 0
  while sample.has_row_at(at) {
    decreases sample.bytes.size - at

    input = sample.bytes[at..]
    size = sample.scan(edit row, at, syntax)
    escapes.unescape_all(input, row.fields, syntax.quoting, edit text, edit values)
    for value in values { _ = unseen.swap_remove(key_of(text[value.start..value.end])) }
    at += size else return
    row.restart()
  }
}
