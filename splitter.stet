// Cuts a stream whose syntax is known into records and rejected stretches.

import ./quotes
import ./rows { Field, Row }
import ./syntax { Syntax }

// Why a stretch was set aside.
pub type Reason =
  | never_closed      // A quote was still open at the end of the file.
  | too_long          // A quote wasn't closed within the size limit.
  | text_after_quote  // A closing quote wasn't followed by a separator or a line break.

// A record or a rejected stretch. It borrows from the reader, until the reader's next change.
pub data Item {
  // How many bytes of the file come before it.
  offset: Size,
  // The line that it begins on, counting from 1.
  line: Size,
  // Its bytes as they are in the file, with the final line break.
  raw: [u8],
  // This is none for a record.
  rejection: Reason?,
  // Where each of a record's values is in `text`. A rejected stretch has none.
  fields: [Field],
  text: [u8],
}

// Returns a field's value, without its quotes and escapes.
pub fn Item.value(self, index: Size) -> [u8] {
  field = @fields[index]
  @text[field.start..field.end]
}

// What the Splitter has found at the front of its buffer.
type Found { size: Size, line_breaks: Size, rejection: Reason?, has_escapes: Bool = false }

pub type Splitter {
  syntax: Syntax,
  // The bytes before `start` are spent. `offset` and `line` say where it is in the file.
  buffer: List<u8>,
  start: Size = 0,
  offset: Size = 0,
  line: Size = 1,
  is_finished: Bool = false,
  row: Row = Row(),
  current: Found? = none,
  // The values of the last record that had escapes. Other records lend their own bytes.
  unescaped_text: List<u8> = [],
  unescaped_fields: List<Field> = [],
}

// Begins with the bytes that have already arrived.
pub fn Splitter.new(syntax: Syntax, take opening: List<u8>) -> Splitter {
  Splitter { syntax, buffer: opening }
}

pub fn Splitter.push(edit self, chunk: [u8]) {
  require not @is_finished

  // Waiting until half of the buffer is spent keeps the time that's spent moving bytes linear.
  if @start >= @buffer.size - @start {
    @buffer.remove_range(0, @start)
    @start = 0
  }

  @buffer.extend(chunk)
}

pub fn Splitter.finish(edit self) { @is_finished = true }

// Moves to the next item. Returns false if that takes more input, or if the file has ended.
pub fn Splitter.advance(edit self) -> Bool {
  @drop_current()
  if @start == @buffer.size { return false }

  size = @row.scan(@buffer[@start..], @is_finished, @syntax) else return false
  if @row.fault is some(fault) { @reject(size, reason_for(fault)) } else { @accept(size) }
  true
}

// Returns the item that `advance` last moved to, or none if it returned false.
pub fn Splitter.item(self) -> Item? {
  found = try @current
  raw = @buffer[@start..@start + found.size]
  item = Item {
    offset: @offset,
    line: @line,
    raw,
    rejection: found.rejection,
    fields: [],
    text: [],
  }

  if found.rejection is not none { return item }
  if found.has_escapes {
    return Item { ..item, fields: @unescaped_fields, text: @unescaped_text }
  }

  Item { ..item, fields: @row.fields, text: raw }
}

fn Splitter.drop_current(edit self) {
  found = @current.take() else return
  @start += found.size
  @offset += found.size
  @line += found.line_breaks
  @row.restart()
}

table reason_for(fault: quotes.Fault) -> Reason {
  :never_closed     => :never_closed
  :too_long         => :too_long
  :text_after_quote => :text_after_quote
}

fn Splitter.reject(edit self, size: Size, reason: Reason) {
  line_breaks = count_line_breaks(@buffer[@start..@start + size])
  @current = Found { size, line_breaks, rejection: reason }
}

// Makes the row the current item.
fn Splitter.accept(edit self, size: Size) {
  if not @row.fields.any(field => field.is_quoted) {
    @current = Found { size, line_breaks: 1, rejection: none }
    return
  }

  raw = @buffer[@start..@start + size]
  has_escapes = any_escapes(raw, @row.fields, @syntax.quoting)
  if has_escapes {
    unescape_all(raw, @row.fields, @syntax.quoting, edit @unescaped_text, edit @unescaped_fields)
  }

  @current = Found { size, line_breaks: count_line_breaks(raw), rejection: none, has_escapes }
}

fn count_line_breaks(raw: [u8]) -> Size {
  var count: Size = 0
  for at, byte in raw {
    count += Int(byte == '\n' or (byte == '\r' and raw.get(at + 1) != '\n'))
  }

  count
}

fn any_escapes(raw: [u8], fields: [Field], quoting: syntax.Quoting) -> Bool {
  escape = quoting.escape else return false
  fields.any(field => field.is_quoted and raw[field.start..field.end].has(escape))
}

fn unescape_all(
  raw: [u8],
  fields: [Field],
  quoting: syntax.Quoting,
  edit text: List<u8>,
  edit values: List<Field>,
) {
  text.clear()
  values.clear()
  for field in fields {
    start = text.size
    written = raw[field.start..field.end]
    if field.is_quoted {
      quotes.unescape(written, quoting, edit text)
    } else {
      text.extend(written)
    }

    values.push(Field { start, end: text.size, is_quoted: field.is_quoted })
  }
}
