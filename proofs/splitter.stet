// What holds of a Splitter between calls.

part of splitter

spec fn Splitter.current_size(self) -> Int {
  if @current is some(found) { found.size } else { 0 }
}

// The bytes that the current item and all later ones are made from.
spec fn Splitter.held(self) -> [u8] { @buffer[min(@start, @buffer.size)..] }

// The bytes that have been pushed, and haven't been in an item yet.
pub spec fn Splitter.undelivered(self) -> [u8] {
  @buffer[min(@start + @current_size(), @buffer.size)..]
}

pub spec fn Splitter.stored_size(self) -> Int { @buffer.size }

pub spec fn Splitter.delivered_size(self) -> Int { @offset + @current_size() }

// How many bytes are in the stretch that's being gathered or delivered. The row comes next.
spec fn Splitter.stretch_size(self) -> Int {
  if @current is some(found) and found.rejection is not none { found.size } else { @set_aside }
}

spec fn Splitter.stretch_reason(self) -> Reason? {
  if @current is some(found) { found.rejection } else { @recovery?.reason }
}

spec fn Splitter.is_in_bounds(self) -> Bool {
  @start + @current_size() + @set_aside <= @buffer.size
    and (if @current is some(found) { found.size > 0 and @set_aside == 0 })
    and if @is_utf16 { @has_only_pieces() } else { @is_row_in_step() }
}

spec fn Splitter.has_only_pieces(self) -> Bool {
  @set_aside == 0
    and @recovery is none
    and if @current is some(found) { found.rejection is some(:utf16 | :continued) }
}

spec fn Splitter.is_row_in_step(self) -> Bool {
  (if @current is some(found) {
    segments.is_open_ended(found.rejection) == (@recovery is not none)
  })
    and (if @recovery is some(recovery) { segments.is_open_ended(recovery.reason) })
    and (if @set_aside > 0 { @recovery is not none })
    and (if @set_aside == 0 and @recovery is some(recovery) { recovery.reason is :continued })
    and @row.fits(@buffer.size - @start - @stretch_size())
    and @row.begins_file == (@offset + @stretch_size() == 0)
}

// Says whether the bytes before `header_at` have arrived, and are whole rows.
pub spec fn has_rows_above(header_at: Int, arrived: [u8], is_last: Bool, syntax: Syntax) -> Bool {
  header_at <= arrived.size and every file: [u8] {
    if may_become(arrived, is_last, file) { grammar.are_whole_rows(file, header_at, true, syntax) }
  }
}

// With names, a record is below the preamble and as wide as the header. With no header, there's
// none.
spec fn Splitter.is_heading_kept(self) -> Bool {
  has_record = @current is some(found) and found.rejection is none
  match @heading {
    :unnamed => not needs_names(@current?.rejection) and not needs_names(@recovery?.reason)
    :absent => not has_record and (@recovery is none) == (@offset + @stretch_size() == 0)
    :at(header_at) => (if has_record { @offset >= header_at and @row.fields.size == @columns })
      and if @delivered_size() < header_at {
        @offset == 0
          and @current is none
          and @recovery is none
          and has_rows_above(header_at, @held(), @is_finished, @syntax)
      }
  }
}

spec fn Splitter.row_input(self) -> [u8] { @buffer[min(@start + @stretch_size(), @buffer.size)..] }

spec fn Splitter.is_row_right(self) -> Bool {
  every rest: [u8] {
    if may_become(@row_input(), @is_finished, rest) { @row.agrees_with(rest, @syntax) }
  }
}

spec fn Splitter.has_whole_row(self, size: Int) -> Bool {
  0 < size <= @row_input().size
    and (every field in @row.fields { field.start <= field.end <= size })
    and every rest: [u8] {
      if may_become(@row_input(), @is_finished, rest) { @row.is_row_of(rest, size, @syntax) }
    }
}

// The front of the buffer is a record, a stretch, or nothing yet.
spec fn Splitter.is_front_right(self) -> Bool {
  if @current is some(found) and found.rejection is none {
    return @row.fault is none and not @row.is_comment() and @has_whole_row(found.size)
  }

  every rest: [u8] {
    if may_become(@held(), @is_finished, rest) and @stretch_size() > 0 {
      grammar.are_whole_rows(rest, @stretch_size(), @offset == 0, @syntax)
        and (not is_a_stray(@stretch_reason()) or grammar.is_damaged(rest, @offset == 0, @syntax))
    }
  }
}

spec fn Splitter.are_values_right(self) -> Bool {
  found = @current else return true
  if found.rejection is not none or found.size > @held().size { return true }
  raw = @held()[..found.size]
  if found.has_escapes {
    are_values_of(@unescaped_fields, @unescaped_text, @row.fields, raw, @syntax.quoting)
  } else {
    are_values_of(@row.fields, raw, @row.fields, raw, @syntax.quoting)
  }
}

// The row that has been scanned, if it's at the front of the buffer and `size` bytes long.
spec fn Splitter.record(self, size: Int) -> marks.Record {
  marks.Record {
    raw: @held()[..min(max(size, 0), @held().size)],
    fields: @row.fields,
    separator: @syntax.separator.byte,
    columns: @columns,
    allows_wider_lines: @offset == @table_start(),
  }
}

spec fn Splitter.is_mark_right(self) -> Bool {
  found = @current else return true
  found.is_doubtful == (found.rejection is none and @record(found.size).is_doubtful())
}

proof fn has_fields_in_order(splitter: Splitter, size: Int) {
  require splitter.current is none, splitter.set_aside == 0, splitter.has_whole_row(size)
  claim doubts.are_in_order(splitter.row.fields)
}

// Says whether the bytes that are held could be those of `file`, at their offset.
pub spec fn Splitter.is_reading(self, file: [u8]) -> Bool {
  @is_utf16 == grammar.is_utf16(file)
    and @offset <= file.size
    and may_become(@held(), @is_finished, file[@offset..])
}

// The current item, or else as much of a stretch as has been set aside.
pub spec fn Splitter.front(self) -> Segment {
  Segment {
    start: @offset,
    end: @offset + @current_size() + @set_aside,
    rejection: @stretch_reason(),
    heading: @heading,
    columns: @columns,
    latest_columns: @latest_columns,
    awaits_closing_quote: @recovery is some(recovery) and recovery.awaits_closing_quote,
  }
}

// The item that's due next, if the file is `file`.
pub spec fn Splitter.upcoming(self, file: [u8]) -> Segment {
  if @set_aside > 0 {
    segments.extended(file, @front(), @syntax)
  } else {
    segments.next(file, @front(), @syntax)
  }
}

// Says whether the current item is the one that was due.
spec fn Splitter.has_moved_on_from(self, before: Splitter) -> Bool {
  every file: [u8] {
    if before.is_reading(file) { before.upcoming(file) == @front() }
  }
}

// The shape of the row that has been scanned, which is `size` bytes long.
spec fn Splitter.row_shape(self, size: Int) -> grammar.Shape {
  grammar.Shape {
    size,
    is_comment: @row.is_comment(),
    width: @row.fields.size,
    fault: @row.fault,
    has_lone_quote: @row.has_lone_quote(@row_input(), @syntax.quoting),
    opens_field: @row.is_open_after(0, @row_input(), false, @syntax.quoting),
    keeps_field_open: @row.is_open_after(0, @row_input(), true, @syntax.quoting),
  }
}

proof fn knows_row(splitter: Splitter, size: Int) {
  require splitter.current is none, splitter.has_whole_row(size), not splitter.is_utf16

  spec at = splitter.front().end
  claim every file: [u8] {
    if splitter.is_reading(file) {
      at < file.size and segments.row_at(file, at, splitter.syntax) == splitter.row_shape(size)
    }
  } by {
    rows.has_shape(splitter.row, size, splitter.row_input(), file[at..], splitter.syntax)
  }
}

// No line number is asked for after the file's last item, so that one's count may be anything.
spec fn Splitter.are_line_breaks_right(self) -> Bool {
  found = @current else return true
  every rest: [u8] {
    if may_become(@held(), @is_finished, rest) and found.size < rest.size {
      found.line_breaks == grammar.line_breaks(rest, found.size)
    }
  }
}

pub spec fn Splitter.is_line_right(self, file: [u8]) -> Bool {
  if @offset < file.size { @line == 1 + grammar.line_breaks(file, @offset) }
}

// Without names, only blank lines and comments come before `empty_rows_end`, and it's only still
// moving if nothing else has been read.
pub spec fn Splitter.are_empty_rows_right(self, file: [u8]) -> Bool {
  if @heading is not :unnamed or @is_utf16 { return true }
  end = grammar.skip_empty_rows(file, 0, @syntax)
  if @empty_rows_end < @front().end { return @empty_rows_end == end }
  @empty_rows_end == @front().end
    and @recovery is none
    and grammar.skip_empty_rows(file, @empty_rows_end, @syntax) == end
}

// The row that has been scanned is skipped just if it's blank or a comment, as a damaged one isn't.
proof fn knows_empty_row(splitter: Splitter, size: Int) {
  require splitter.current is none, splitter.has_whole_row(size), not splitter.is_utf16

  spec at = splitter.front().end
  spec is_empty = splitter.row.is_blank() or splitter.row.is_comment()
  claim every file: [u8] {
    if splitter.is_reading(file) {
      (if is_empty { splitter.row.fault is none })
        and grammar.skip_empty_rows(file, at, splitter.syntax)
          == if is_empty { grammar.skip_empty_rows(file, at + size, splitter.syntax) } else { at }
    }
  }
}

// A row never ends between a CR and its LF, so its lines can be counted without the bytes after it.
proof fn counts_lines_alone(splitter: Splitter, size: Int) {
  require splitter.current is none, splitter.set_aside == 0, splitter.has_whole_row(size)

  spec raw = splitter.buffer[splitter.start..splitter.start + size]
  claim every rest: [u8] {
    if may_become(splitter.held(), splitter.is_finished, rest) {
      grammar.line_breaks(raw, size) == grammar.line_breaks(rest, size)
    }
  }
}

proof fn is_one_line(splitter: Splitter, size: Int) {
  require splitter.current is none, splitter.set_aside == 0, splitter.has_whole_row(size)
  require not splitter.row.is_comment(), every field in splitter.row.fields { not field.is_quoted }
  claim every rest: [u8] {
    if may_become(splitter.held(), splitter.is_finished, rest) { lines.is_one_line(rest, size) }
  } by {
    lines.plain_row_is_one_line(
      splitter.row.fields,
      rest,
      size,
      splitter.offset == 0,
      splitter.syntax,
    )
  }
}

proof fn may_wait(splitter: Splitter, file: [u8]) {
  require splitter.current is none, splitter.is_reading(file), not splitter.is_utf16
  require if splitter.heading is :at(header_at) { splitter.offset >= header_at }

  spec at = splitter.front().end

  require splitter.row_input().size == 0
    or splitter.row_input().size < grammar.settling_size(file[at..], at == 0, splitter.syntax)

  claim at + splitter.row_input().size
    < segments.due_size(file, splitter.upcoming(file), splitter.syntax)
}
