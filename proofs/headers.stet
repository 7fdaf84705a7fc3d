// Why the row that's found is a header, and stays one when it's delivered.

part of headers

proof fn is_found(
  row: Row,
  input: [u8],
  text: [u8],
  values: [Field],
  file: [u8],
  offset: Int,
  positions: [Size],
  wanted: [List<u8>],
  syntax: Syntax,
) {
  require 0 <= offset < file.size, input.is_prefix_of(file[offset..])
  require grammar.are_whole_rows(file, offset, true, syntax), row.begins_file == (offset == 0)
  require row.agrees_with(file[offset..], syntax), row.has_every_field(), row.fault is none
  require faithful.are_values_of(values, text, row.fields, input, syntax.quoting)
  require are_named(faithful.texts_of(values, text), positions, wanted)
  claim is_header(file, offset, values.size, positions, wanted, syntax)

  rest = file[offset..]
  grammar.counts_fields(row.fields, 0, rest, offset == 0, syntax)
  has_same_values(values, text, row.fields, input, rest, syntax.quoting)
}

proof fn has_same_values(
  values: [Field],
  text: [u8],
  written: [Field],
  raw: [u8],
  rest: [u8],
  quoting: Quoting,
) {
  require faithful.are_values_of(values, text, written, raw, quoting), raw.is_prefix_of(rest)
  claim faithful.texts_of(values, text)
    == written.map(field => faithful.value_of(field, rest, quoting))
}

// A record at the header's offset has the names where they were found.
pub proof fn has_names(
  item: Item,
  file: [u8],
  width: Int,
  positions: [Size],
  wanted: [List<u8>],
  syntax: Syntax,
) {
  require is_header(file, item.offset, width, positions, wanted, syntax), item.rejection is none
  require faithful.is_faithful(item, file[item.offset..], width, item.offset, syntax),
    item.raw.is_prefix_of(file[item.offset..])
  claim are_named(faithful.texts_of(item.fields, item.text), positions, wanted)

  rest = file[item.offset..]
  prove every first: [Field] {
    every second: [Field] {
      if grammar.are_all_fields(first, rest, item.offset == 0, syntax)
          and grammar.are_all_fields(second, rest, item.offset == 0, syntax) {
        first == second
      }
    }
  } by {
    grammar.fields_are_unique(first, second, rest, item.offset == 0, syntax)
  }

  prove every written: [Field] {
    if faithful.are_values_of(item.fields, item.text, written, item.raw, syntax.quoting) {
      faithful.texts_of(item.fields, item.text)
        == written.map(field => faithful.value_of(field, rest, syntax.quoting))
    }
  }
}
