// What makes an item true to its file. Like grammar.stet, it's what the claims compare the code
// with, so it calls none of that code, and none of it is compiled.

part proofs/faithful

import ./grammar
import ./items { Field, Item, Reason }
import ./marks
import ./segments { Reading, Segment }
import ./syntax { Quoting, Syntax }

// Says whether the item is what the grammar finds at the start of `rest`. A record is one undamaged
// row. A stretch is whole rows, of which the first is damaged if its reason is a stray quote.
pub spec fn is_faithful(
  item: Item,
  rest: [u8],
  columns: Int,
  table_start: Int,
  syntax: Syntax,
) -> Bool {
  begins_file = item.offset == 0
  if item.rejection is some(reason) {
    return is_stretch(item)
      and grammar.are_whole_rows(rest, item.raw.size, begins_file, syntax)
      and (not is_a_stray(reason) or grammar.is_damaged(rest, begins_file, syntax))
  }

  item.raw.size == grammar.row_size(rest, begins_file, syntax)
    and not grammar.is_damaged(rest, begins_file, syntax)
    and any written: [Field] {
      grammar.are_all_fields(written, rest, begins_file, syntax)
        and are_values_of(item.fields, item.text, written, item.raw, syntax.quoting)
        and item.is_doubtful
          == marks.Record {
            raw: item.raw,
            fields: written,
            separator: syntax.separator.byte,
            columns,
            allows_wider_lines: item.offset == table_start,
          }.is_doubtful()
    }
}

// The same, of an item at its offset in a whole file.
pub spec fn is_faithful_in(item: Item, file: [u8], reading: Reading) -> Bool {
  Reading { columns, heading, syntax } = reading
  table_start = marks.table_start(file, heading, syntax)
  item.offset <= file.size and is_faithful(item, file[item.offset..], columns, table_start, syntax)
}

pub spec fn is_a_stray(reason: Reason?) -> Bool {
  reason is some(:never_closed | :too_long | :text_after_quote)
}

pub spec fn needs_names(reason: Reason?) -> Bool {
  reason is some(:preamble | :wrong_width | :blank | :no_header)
}

pub spec fn is_stretch(item: Item) -> Bool {
  item.rejection is not none and item.fields.size == 0 and not item.is_doubtful
}

// Says whether the item begins and ends where the segment does, and has its reason or none.
pub spec fn is_segment(item: Item, segment: Segment) -> Bool {
  item.offset == segment.start
    and item.offset + item.raw.size == segment.end
    and item.rejection == segment.rejection
}

// Says whether a caller would see no difference between two items.
pub spec fn are_the_same(item: Item, other: Item) -> Bool {
  item.offset == other.offset
    and item.line == other.line
    and item.raw == other.raw
    and item.rejection == other.rejection
    and item.is_doubtful == other.is_doubtful
    and item.is_header == other.is_header
    and have_same_values(item, other)
}

pub spec fn have_same_values(item: Item, other: Item) -> Bool {
  item.fields.size == other.fields.size and every i, field in item.fields {
    field.is_quoted == other.fields[i].is_quoted
      and text_of(field, item.text) == text_of(other.fields[i], other.text)
  }
}

// Says whether `fields` and `text` hold the values of the fields that are `written` in `raw`.
pub spec fn are_values_of(
  fields: [Field],
  text: [u8],
  written: [Field],
  raw: [u8],
  quoting: Quoting,
) -> Bool {
  fields.size == written.size and every i, field in fields {
    field.is_quoted == written[i].is_quoted
      and field.start <= field.end <= text.size
      and written[i].start <= written[i].end <= raw.size
      and text[field.start..field.end] == value_of(written[i], raw, quoting)
  }
}

spec fn text_of(field: Field, text: [u8]) -> [u8] {
  if field.start <= field.end <= text.size { text[field.start..field.end] } else { [] }
}

pub spec fn texts_of(fields: [Field], text: [u8]) -> [[u8]] {
  fields.map(field => text_of(field, text))
}

pub spec fn value_of(field: Field, raw: [u8], quoting: Quoting) -> [u8] {
  if not field.start <= field.end <= raw.size { return [] }
  text = raw[field.start..field.end]
  if field.is_quoted { grammar.unescaped(text, quoting) } else { text }
}
