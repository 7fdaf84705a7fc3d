// Cuts a stream whose syntax is known into records and rejected stretches.

part proofs/splitter

import ./doubts { Likeness }
import ./escapes { any_escapes, unescape_all }
import ./faithful { are_values_of, is_a_stray, needs_names }
import ./grammar { may_become }
import ./items { Field, Heading, Item, Reason }
import ./marks
import ./proofs/lines
import ./rows { Row }
import ./segments { Segment }
import ./syntax { Fault, Quoting, Syntax, has_utf16_mark }

// What the Splitter has found at the front of its buffer.
type Found {
  size: Size,
  line_breaks: Size,
  rejection: Reason?,
  is_doubtful: Bool = false,
  has_escapes: Bool = false,
}

// The search for a plausible row, after one that had a stray quote. In a file with no header, it
// begins at once and never ends.
type Recovery {
  reason: Reason,
  // Whether the quote that was meant to close the broken field may be still to come.
  awaits_closing_quote: Bool,
}

pub type Splitter {
  pub readonly syntax: Syntax,
  // A UTF-16 file is only cut into pieces. No row of it is scanned, and it has no recovery.
  pub readonly is_utf16: Bool,
  pub readonly heading: Heading,
  // A plausible row has as many fields as the sample's rows or the latest record had. Below a
  // header, those are the same.
  pub readonly columns: Size,
  latest_columns: Size,
  // The bytes before `start` are spent. `offset` and `line` say where it is in the file.
  buffer: List<u8>,
  start: Size = 0,
  offset: Size = 0,
  line: Size = 1,
  // Where the blank lines and comments at the top of the file end, as far as it has been read.
  empty_rows_end: Int = 0,
  pub readonly is_finished: Bool = false,
  recovery: Recovery? = none,
  // How many bytes from `start` on have been set aside and not yet delivered. The row follows them.
  set_aside: Size = 0,
  row: Row = Row(),
  current: Found? = none,
  pub readonly was_last_rejected: ProofOnly<Bool> = proof_only(false),
  // The values of the last record that had escapes. Other records lend their own bytes.
  unescaped_text: List<u8> = [],
  unescaped_fields: List<Field> = [],
}
  claim @is_in_bounds()
  claim if @recovery?.reason == :continued { @was_last_rejected }
  claim if @is_utf16 and @delivered_size() > 0 { @was_last_rejected }
  claim if @is_in_bounds() and not @is_utf16 { @is_heading_kept() }
  claim if @is_in_bounds() and not @is_utf16 { @is_row_right() }
  claim if @is_in_bounds() and not @is_utf16 { @is_front_right() }
  claim if @is_in_bounds() { @are_values_right() }
  claim if @is_in_bounds() { @are_line_breaks_right() }
  claim if @is_in_bounds() { @is_mark_right() }

// Begins with the bytes that have already arrived. A UTF-16 mark is only looked for in those.
pub fn Splitter.new(
  syntax: Syntax,
  columns: Size,
  take arrived: List<u8>,
  heading: Heading = :unnamed,
  is_finished: Bool = false,
) -> Splitter {
  proved require if heading is :at(header_at) {
    has_rows_above(header_at, arrived, is_finished, syntax)
  }

  claim result.undelivered() == arrived and result.delivered_size() == 0
  claim result.is_utf16 == grammar.is_utf16(arrived)

  is_utf16 = has_utf16_mark(arrived)
  Splitter {
    syntax,
    is_utf16,
    heading,
    columns,
    latest_columns: columns,
    buffer: arrived,
    is_finished,
  }
}

pub fn Splitter.push(edit self, chunk: [u8]) {
  require not @is_finished
  claim @undelivered() == old @undelivered() + chunk
  claim @delivered_size() == old @delivered_size()
  claim @held() == old @held() + chunk
  claim @stored_size() <= 2 * old @held().size + chunk.size

  // Waiting until half of the buffer is spent keeps the time that's spent moving bytes linear.
  if @start >= @buffer.size - @start {
    @buffer.remove_range(0, @start)
    @start = 0
  }

  @buffer.extend(chunk)
}

pub fn Splitter.finish(edit self) { @is_finished = true }

// Moves to the next item. Returns false if that takes more input, or if the file has ended.
pub fn Splitter.advance(edit self) -> Bool {
  claim result == (@current is not none)
  claim @held() == old @undelivered() and @offset == old @delivered_size()
  claim if @current?.rejection == :continued { old @was_last_rejected }
  claim @was_last_rejected
    == if @current is some(found) { found.rejection is not none } else { old @was_last_rejected }
  claim @stored_size() == old @stored_size()
  claim if @heading is :at(header_at) and not @is_utf16 { @delivered_size() >= header_at }
  claim if @is_finished and not result { @undelivered().size == 0 }
  claim if @is_utf16 and not result { @undelivered().size <= max(@syntax.max_field_size, 2) }
  claim terminates

  // **Any chunks.** However the file goes on, the item is the one that's due, or that's still due.
  claim every file: [u8] {
    if (old self).is_reading(file) {
      @is_reading(file)
        and (old self).upcoming(file) == if result { @front() } else { @upcoming(file) }
    }
  }

  claim every file: [u8] {
    if (old self).is_reading(file) and (old self).is_line_right(file) { @is_line_right(file) }
  }

  claim every file: [u8] {
    if (old self).is_reading(file) and (old self).are_empty_rows_right(file) {
      @are_empty_rows_right(file)
    }
  }

  // **No delay.** It only waits for bytes that the next item may need.
  claim every file: [u8] {
    if not result and @is_reading(file) {
      @delivered_size() + @undelivered().size < segments.due_size(file, @upcoming(file), @syntax)
    }
  } by {
    if not @is_utf16 { may_wait(self, file) }
  }

  @drop_current()
  if @is_utf16 { return @cut_piece() }
  if @heading is :at(header_at) and @offset < header_at {
    @reject_alone(header_at, :preamble)
    prove @has_moved_on_from(old self)  // Saying so at each exit keeps the proof's search short.
    return true
  }

  loop {
    invariant @is_in_bounds() and @is_row_right() and @is_front_right()
    invariant @current is none and @is_heading_kept()
    invariant if @heading is :at(header_at) { @offset >= header_at }
    invariant every file: [u8] {
      if (old self).is_reading(file) {
        @is_reading(file) and @upcoming(file) == (old self).upcoming(file)
      }
    }

    invariant every file: [u8] {
      if (old self).is_reading(file) and (old self).are_empty_rows_right(file) {
        @are_empty_rows_right(file)
      }
    }

    decreases @buffer.size - @start - @set_aside

    row_start = @start + @set_aside
    has_more = row_start < @buffer.size

    // A long stretch is delivered in pieces, so that it needn't all be held.
    if @set_aside > @syntax.max_field_size or (@set_aside > 0 and @is_finished and not has_more) {
      @reject()
      prove @has_moved_on_from(old self)
      return true
    }

    if not has_more { return false }
    size = @row.scan(@buffer[row_start..], @is_finished, @syntax) else return false
    is_debris = @heading is :absent or (@row.fault is none and @is_debris(@buffer[row_start..]))
    proof knows_row(self, size)
    proof knows_empty_row(self, size)

    if @set_aside > 0 and not is_debris {
      @reject()  // The row stays scanned, for the next call.
      prove @has_moved_on_from(old self)
      return true
    }

    if @row.is_comment() and not is_debris {
      @pass_empty_row(size)
      @reject_alone(size, :comment)
      prove @has_moved_on_from(old self)
      return true
    }

    if @row.fault is none and not is_debris {
      if @heading is :unnamed or @row.fields.size == @columns {
        @accept(size)
        prove @has_moved_on_from(old self)
      } else {
        @reject_alone(size, if @buffer[row_start] is '\r' | '\n' { :blank } else { :wrong_width })
        prove @has_moved_on_from(old self)
      }

      return true
    }

    @set_row_aside(size)
  }
}

// Returns the item that `advance` last moved to, or none if it returned false.
pub fn Splitter.item(self) -> Item? {
  claim (result is none) == (@current is none)
  claim if result is some(item) {
    item.raw.size > 0
      and item.raw + @undelivered() == @held()
      and item.offset == @offset
      and item.line == @line
      and item.rejection == @current?.rejection
      and faithful.is_segment(item, @front())
      and item.is_header == (item.rejection is none and @heading == :at(item.offset))
  }

  claim if result is some(item) and @is_utf16 { faithful.is_stretch(item) }
  claim if @heading is :unnamed { not needs_names(result?.rejection) }
  claim if result is some(item) and item.rejection is none and @heading is not :unnamed {
    @heading is :at(header_at) and item.offset >= header_at and item.fields.size == @columns
  }

  claim every rest: [u8] {
    if result is some(item) and not @is_utf16 and may_become(@held(), @is_finished, rest) {
      faithful.is_faithful(item, rest, @columns, @table_start(), @syntax)
    }
  }

  claim never panics

  found = try @current
  raw = @buffer[@start..@start + found.size]
  item = Item {
    offset: @offset,
    line: @line,
    raw,
    rejection: found.rejection,
    is_doubtful: found.is_doubtful,
    is_header: found.rejection is none and @heading == :at(@offset),
    fields: [],
    text: [],
  }

  if found.rejection is not none { return item }
  if found.has_escapes {
    return Item { ..item, fields: @unescaped_fields, text: @unescaped_text }
  }

  Item { ..item, fields: @row.fields, text: raw }
}

fn Splitter.drop_current(edit self) {
  claim every file: [u8] {
    if (old self).is_reading(file) and (old self).is_line_right(file) { @is_line_right(file) }
  }

  found = @current.take() else return
  @start += found.size
  @offset = Size.of(@offset + found.size) else file_is_too_large()
  @line = Size.of(@line + found.line_breaks) else file_is_too_large()
  if found.rejection is none { @row.restart() }
}

pub fn file_is_too_large() -> never { panic("the file has more than 2^56 bytes") }

// Makes the next piece of a UTF-16 file the current item, or returns false if it isn't all here.
// Such a file may have no line breaks, so pieces go by size, and the first holds the whole mark.
fn Splitter.cut_piece(edit self) -> Bool {
  proved require @is_utf16 and @current is none

  rest = @buffer[@start..]
  size = min(rest.size, max(@syntax.max_field_size, 2))

  // The byte after the piece says whether it ends in the middle of a CR LF.
  if size == 0 or (size == rest.size and not @is_finished) { return false }
  ends_mid_break = rest[size - 1..].starts_with("\r\n")
  line_breaks = count_line_breaks(rest[..size]) - Int(ends_mid_break)
  @was_last_rejected = proof_only(true)
  @current = Found { size, line_breaks, rejection: if @offset == 0 { :utf16 } else { :continued } }
  true
}

// Says whether a row with no stray quote of its own looks like more of an earlier broken field. A
// comment never ends a recovery.
fn Splitter.is_debris(self, raw: [u8]) -> Bool {
  proved require every field in @row.fields { field.start <= field.end <= raw.size }

  recovery = @recovery else return false
  width = @row.fields.size
  if @row.is_comment() or (width != @columns and width != @latest_columns) { return true }
  recovery.awaits_closing_quote and @row.has_closing_quote_alone(raw, @syntax.quoting)
}

fn Splitter.set_row_aside(edit self, size: Size) {
  proved require not @is_utf16 and @current is none and @has_whole_row(size)
  proved require @heading is :absent or @row.fault is not none or @recovery is not none
  proved require @heading is :absent or @row.fault is none or @set_aside == 0
  proved require if @heading is :at(header_at) { @offset >= header_at }

  was_open = @recovery is some(earlier) and earlier.awaits_closing_quote
  is_open = @row.leaves_field_open(@buffer[@start + @set_aside..], was_open, @syntax.quoting)
  if @heading is :absent {
    reason = @recovery?.reason else Reason.no_header
    @recovery = Recovery { reason, awaits_closing_quote: is_open }
  } else if @row.fault is some(fault) {
    @recovery = Recovery { reason: reason_for(fault), awaits_closing_quote: is_open }
  } else if edit @recovery is some(recovery) {
    // A field closes only once. Otherwise a column of sizes, such as 5", would never recover.
    recovery.awaits_closing_quote = is_open
  }

  @set_aside += size
  @row.restart()
}

table reason_for(fault: Fault) -> Reason {
  :never_closed     => :never_closed
  :too_long         => :too_long
  :text_after_quote => :text_after_quote
}

// Makes what has been set aside the current item.
fn Splitter.reject(edit self) {
  proved require @current is none and @set_aside > 0

  edit recovery = @recovery else panic("bytes are only set aside during a recovery")
  @was_last_rejected = proof_only(true)
  size = replace(edit @set_aside, 0)
  line_breaks = count_line_breaks(@buffer[@start..@start + size])
  @current = Found { size, line_breaks, rejection: replace(edit recovery.reason, :continued) }
}

// Makes the first `size` bytes the current item, as a stretch that no recovery follows.
fn Splitter.reject_alone(edit self, size: Size, reason: Reason) {
  proved require not @is_utf16 and @current is none and @set_aside == 0
  proved require not segments.is_open_ended(reason)
  proved require (@heading is :unnamed and reason is :comment)
    or (@heading is :at(header_at) and @offset + size >= header_at)
  proved require 0 < size <= @held().size and every rest: [u8] {
    if may_become(@held(), @is_finished, rest) {
      grammar.are_whole_rows(rest, size, @offset == 0, @syntax)
    }
  }

  @recovery = none
  @was_last_rejected = proof_only(true)
  @row.restart()
  line_breaks = count_line_breaks(@buffer[@start..@start + size])
  @current = Found { size, line_breaks, rejection: reason }
}

// Makes the row the current item.
fn Splitter.accept(edit self, size: Size) {
  proved require not @is_utf16
    and @current is none
    and @set_aside == 0
    and @row.fault is none
    and not @row.is_comment()
    and @has_whole_row(size)
  proved require @heading is :unnamed
    or (@heading is :at(header_at) and @offset >= header_at and @row.fields.size == @columns)

  proof counts_lines_alone(self, size)
  @recovery = none
  @was_last_rejected = proof_only(false)
  if @row.fields.size > 1 { @latest_columns = @row.fields.size }  // A blank line says nothing.
  if @row.is_blank() { @pass_empty_row(size) }
  if not @row.fields.any(field => field.is_quoted) {
    proof is_one_line(self, size)
    proof lines.needs_line_breaks(@record(size), 0)
    @current = Found { size, line_breaks: 1, rejection: none }
    return
  }

  raw = @buffer[@start..@start + size]
  has_escapes = any_escapes(raw, @row.fields, @syntax.quoting)
  if has_escapes {
    unescape_all(raw, @row.fields, @syntax.quoting, edit @unescaped_text, edit @unescaped_fields)
  }

  line_breaks = count_line_breaks(raw)
  allows_wider_lines = @offset == @table_start()
  likeness = Likeness { separator: @syntax.separator, columns: @columns, allows_wider_lines }
  has_lines = line_breaks > Int(raw[size - 1] is '\r' | '\n')
  proof lines.needs_line_breaks(@record(size), 0)
  proof has_fields_in_order(self, size)
  is_doubtful = has_lines and doubts.is_doubtful(raw, @row.fields, likeness)
  @current = Found { size, line_breaks, rejection: none, is_doubtful, has_escapes }
}

// Moves `empty_rows_end` past the row, which is blank or a comment, if only such rows came before.
fn Splitter.pass_empty_row(edit self, size: Size) {
  proved require @current is none

  if @offset == @empty_rows_end { @empty_rows_end = @offset + size }
}

// Where the table begins, if it has been reached.
pub fn Splitter.table_start(self) -> Int {
  if @heading is :at(header_at) { header_at } else { @empty_rows_end }
}

fn count_line_breaks(raw: [u8]) -> Size {
  claim result == grammar.line_breaks(raw, raw.size)

  var count: Size = 0
  for at, byte in raw {
    count += Int(byte == '\n' or (byte == '\r' and raw.get(at + 1) != '\n'))
  }

  count
}
