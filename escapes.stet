// Turns a row's fields, as they're written, into their values.

import ./faithful { are_values_of, value_of }
import ./items { Field }
import ./quotes
import ./syntax { Quoting }

// If this is false, the row's own bytes can be lent as its values.
pub fn any_escapes(raw: [u8], fields: [Field], quoting: Quoting) -> Bool {
  proved require every field in fields { field.start <= field.end <= raw.size }
  claim if not result { are_values_of(fields, raw, fields, raw, quoting) }

  prove every field in fields {
    if (every byte in raw[field.start..field.end] { byte != quoting.escape }) {
      value_of(field, raw, quoting) == raw[field.start..field.end]
    }
  } by {
    quotes.keeps_text(raw[field.start..field.end], field.end - field.start, quoting)
  }

  escape = quoting.escape else return false
  fields.any(field => field.is_quoted and raw[field.start..field.end].has(escape))
}

// Replaces `text` and `values` with the values of the fields that are written in `raw`.
pub fn unescape_all(
  raw: [u8],
  fields: [Field],
  quoting: Quoting,
  edit text: List<u8>,
  edit values: List<Field>,
) {
  proved require every field in fields { field.start <= field.end <= raw.size }
  claim are_values_of(values, text, fields, raw, quoting)

  text.clear()
  values.clear()
  for field in fields {
    start = text.size
    written = raw[field.start..field.end]
    if field.is_quoted {
      quotes.unescape(written, quoting, edit text)
    } else {
      text.extend(written)
    }

    values.push(Field { start, end: text.size, is_quoted: field.is_quoted })
  }
}
