// Reads a delimited file that arrives in chunks, without being told its separator or quoting.

must only panic explicitly

import ./dialects { Layout }
import ./faithful
import ./grammar { may_become }
import ./headers
import ./items
import ./marks
import ./names { folded }
import ./options
import ./sampler { Sampler, layout_of }
import ./segments { Reading }
import ./splitter { Splitter }

pub type Options = options.Options
pub type Dialect = dialects.Dialect
pub type Item = items.Item

// A chunk was pushed after `finish`.
pub type Misuse = already_finished

type Stage = sampling(Sampler) | streaming(Layout, Splitter)

spec data Count { items: Int }

// Reads one file. Push each chunk, and call `finish` after the last. After each of those calls,
// call `advance` and `item` for as long as `advance` returns true.
pub type Reader {
  stage: Stage,
  options: Options,
  pushed: ProofOnly<List<u8>> = proof_only([]),
  delivered: ProofOnly<Count> = proof_only(Count { items: 0 }),
}
  claim if @stage is :sampling(sampler) {
    sampler.is_waiting()
      and sampler.bytes == @pushed
      and sampler.options == @options
      and @delivered.items == 0
  }

  claim if @stage is :streaming(layout, splitter) {
    splitter.syntax == layout.syntax(@options)
      and splitter.columns == layout.dialect.columns
      and splitter.heading == layout.heading
      and layout.suits(@pushed, splitter.is_finished, @options)
      and splitter.is_utf16 == grammar.is_utf16(@pushed)
      and (@pushed.size >= 2 or splitter.is_finished)
      and splitter.delivered_size() <= @pushed.size
      and splitter.undelivered() == @pushed[splitter.delivered_size()..]
  }

  // **Any chunks.** The layout is the whole file's, however it's cut and however it goes on.
  claim every file: [u8] {
    if @layout() is not none and may_become(@pushed, @is_finished(), file) {
      @layout() == layout_of(file, @options)
    }
  }

  // **UTF-16.** Such a file has the dialect of an empty one.
  claim if grammar.is_utf16(@pushed) and @layout() is some(layout) {
    layout.dialect == Dialect { separator: :comma, quoting: :double, columns: 1 }
  }

  // The Splitter is as far through the whole file's items as the count says.
  claim @delivered.items >= 0
  claim every file: [u8] {
    if @stage is :streaming(layout, splitter) and may_become(@pushed, splitter.is_finished, file) {
      reading = layout.reading(@options)
      splitter.is_reading(file)
        and splitter.is_line_right(file)
        and splitter.are_empty_rows_right(file)
        and splitter.upcoming(file) == reading.nth(file, @delivered.items + 1)
        and if splitter.item() is not none {
          splitter.front() == reading.nth(file, @delivered.items)
        }
    }
  }

  claim every method {
    @options == old @options and if old @layout() is not none { @layout() == old @layout() }
  }

spec fn Reader.layout(self) -> Layout? {
  if @stage is :streaming(layout, _) { layout } else { none }
}

// How the whole file is read, if it turns out to be `file`. That's none until the dialect is known,
// and if the bytes that have been pushed rule that file out.
spec fn Reader.reading(self, file: [u8]) -> Reading? {
  layout = try @layout()
  if may_become(@pushed, @is_finished(), file) { layout.reading(@options) } else { none }
}

// The same, but none for a UTF-16 file too, since that isn't read as rows.
spec fn Reader.row_reading(self, file: [u8]) -> Reading? {
  if grammar.is_utf16(file) { none } else { @reading(file) }
}

spec fn Reader.is_finished(self) -> Bool {
  @stage is :streaming(_, splitter) and splitter.is_finished
}

// How many bytes have been in the items so far.
spec fn Reader.delivered_size(self) -> Int {
  if @stage is :streaming(_, splitter) { splitter.delivered_size() } else { 0 }
}

// How many bytes have been pushed, and haven't been in an item yet.
spec fn Reader.backlog(self) -> Int { @pushed.size - @delivered_size() }

// How many of the file's bytes are in memory, including spent ones.
spec fn Reader.stored_size(self) -> Int {
  match @stage {
    :sampling(sampler) => sampler.bytes.size
    :streaming(_, splitter) => splitter.stored_size()
  }
}

spec fn Reader.was_last_rejected(self) -> Bool {
  @stage is :streaming(_, splitter) and splitter.was_last_rejected
}

// **Any chunks.** Two readers that are given the same file never disagree about its dialect, its
// header or the names that it lacks.
pub proof fn chunk_sizes_are_ignored(a: Reader, b: Reader, file: [u8]) {
  require a.options == b.options
  require may_become(a.pushed, a.is_finished(), file), may_become(b.pushed, b.is_finished(), file)
  require a.dialect() is not none, b.dialect() is not none
  claim a.dialect() == b.dialect() and a.layout() == b.layout()
  claim a.has_header() == b.has_header() and a.missing() == b.missing()
}

// **Any chunks.** Nor do they disagree about any part of its nth item.
pub proof fn items_are_the_same(a: Reader, b: Reader, file: [u8]) {
  require a.options == b.options, a.delivered == b.delivered
  require may_become(a.pushed, a.is_finished(), file), may_become(b.pushed, b.is_finished(), file)
  claim if a.item() is some(first) and b.item() is some(second) {
    faithful.are_the_same(first, second)
  }

  if a.item() is some(first) and b.item() is some(second) and a.reading(file) is some(reading) {
    chunk_sizes_are_ignored(a, b, file)
    prove first.offset == second.offset and first.raw == second.raw
    if not grammar.is_utf16(file) {
      Reading { columns, heading, syntax } = reading
      table_start = marks.table_start(file, heading, syntax)
      faithful.has_one_meaning(first, second, file[first.offset..], columns, table_start, syntax)
    }
  }
}

// **Names.** The header is a record, and `column` gives its one field that matches each name.
pub proof fn columns_have_their_names(reader: Reader, file: [u8], name: [u8]) {
  require may_become(reader.pushed, reader.is_finished(), file)
  claim if reader.item() is some(item) and reader.layout()?.heading == :at(item.offset) {
    item.is_header
      and if reader.column(name) is some(column) {
        values = faithful.texts_of(item.fields, item.text)
        column < values.size
          and every at, value in values { (folded(value) == folded(name)) == (at == column) }
      }
  }

  if reader.item() is some(item)
      and reader.layout() is some(layout)
      and layout.heading == :at(item.offset)
      and reader.reading(file) is some(reading) {
    Reading { columns, syntax, .. } = reading
    wanted = reader.options.names
    prove headers.is_header(file, item.offset, columns, layout.positions, wanted, syntax)
    segments.keeps_the_header(file, reading, reader.delivered.items, item.offset)
    prove item.rejection is none
    headers.has_names(item, file, columns, layout.positions, wanted, syntax)
  }
}

export fn default_options() -> Options { Options {} }

export fn Reader.new(options: Options) -> Reader {
  claim result.options == options and result.pushed.size == 0 and not result.is_finished()
  claim result.dialect() is none and result.delivered.items == 0

  Reader { stage: :sampling(Sampler(options)), options }
}

// Copies in the file's next bytes, of which there may be any number.
export fn Reader.push(edit self, chunk: [u8]) fails Misuse {
  claim fails == old @is_finished()
  claim if fails { identical(self, old self) } else { @pushed == old @pushed + chunk }
  claim @delivered_size() == old @delivered_size()
    and @was_last_rejected() == old @was_last_rejected()
  claim @is_finished() == old @is_finished() and @delivered == old @delivered
  claim never panics
  claim terminates

  // **Memory.** Spent bytes don't pile up. `advance` says how large the backlog can be.
  claim if succeeds and old @item() is none { @stored_size() <= 2 * old @backlog() + chunk.size }

  if @stage is :streaming(_, splitter) and splitter.is_finished { fail :already_finished }
  @pushed = proof_only(@pushed + chunk)
  match edit @stage {
    :sampling(sampler) => {
      layout = sampler.push(chunk) else return
      @stage = start_streaming(edit sampler, layout, is_finished: false)
    }
    :streaming(_, splitter) => splitter.push(chunk)
  }
}

// Says that the file has ended. Calling it again does nothing.
export fn Reader.finish(edit self) {
  claim @is_finished() and @dialect() is not none and @pushed == old @pushed
  claim @delivered == old @delivered and @stored_size() == old @stored_size()
  claim @delivered_size() == old @delivered_size()
    and @was_last_rejected() == old @was_last_rejected()
  claim never panics
  claim terminates

  if edit @stage is :sampling(sampler) {
    @stage = start_streaming(edit sampler, sampler.finish(), is_finished: true)
  }

  if edit @stage is :streaming(_, splitter) { splitter.finish() }
}

fn start_streaming(edit sampler: Sampler, take layout: Layout, is_finished: Bool) -> Stage {
  proved require layout.suits(sampler.bytes, is_finished, sampler.options)

  dialect = layout.dialect
  syntax = sampler.options.syntax(dialect.separator, dialect.quoting)
  splitter = Splitter(syntax, dialect.columns, sampler.take_bytes(), layout.heading, is_finished)
  :streaming(layout, splitter)
}

// Returns none until the sample is complete or the file has ended. After that it never changes.
export fn Reader.dialect(self) -> Dialect? {
  claim result == @layout()?.dialect

  if @stage is :streaming(layout, _) { layout.dialect } else { none }
}

// Says whether the names found a header. It's false until the dialect is known.
export fn Reader.has_header(self) -> Bool {
  claim never panics

  @stage is :streaming(layout, _) and layout.heading is :at(_)
}

// Returns the names that no row of the sample has, in the options' order. There are none until the
// dialect is known.
export fn Reader.missing(self) -> [List<u8>] {
  claim never panics

  if @stage is :streaming(layout, _) { layout.missing } else { [] }
}

// Returns which of each record's fields is under `name`. That's none unless there's a header, and
// `name` matches one of the options' names.
export fn Reader.column(self, name: [u8]) -> Size? {
  claim (result is not none)
    == (@has_header() and any known in @options.names { folded(known) == folded(name) })
  claim if result is some(at) {
    @layout() is some(layout) and any number, known in @options.names {
      folded(known) == folded(name) and at == layout.positions[number]
    }
  }

  claim never panics

  :streaming(layout, _) = @stage else return none
  number = try @options.names.find_where(known => names.matches(known, name))
  if layout.heading is :at(_) { layout.positions[number] } else { none }
}

// Moves to the next record or rejected stretch. Returns false if that takes more input, or, after
// `finish`, if the whole file has been delivered.
export fn Reader.advance(edit self) -> Bool {
  claim result == (@item() is not none)
  claim @pushed == old @pushed and @is_finished() == old @is_finished()
  claim never panics except [splitter.file_is_too_large]
  claim terminates

  // **Every byte.** Each item has the bytes that follow the last one's, until none are left.
  claim if @item() is some(item) {
    item.offset == old @delivered_size()
      and item.offset < @delivered_size() <= @pushed.size
      and item.raw == @pushed[item.offset..@delivered_size()]
  } else {
    @delivered_size() == old @delivered_size()
      and if @is_finished() { @delivered_size() == @pushed.size }
  }

  // **Whole fields.** However the file goes on, the item's rows and fields are the grammar's.
  // **Marks.** It's doubtful just if it's a record that the rule in marks.stet calls so.
  claim every file: [u8] {
    if @item() is some(item) and @row_reading(file) is some(reading) {
      faithful.is_faithful_in(item, file, reading)
    }
  }

  // **Any chunks.** However the file goes on, the item is the next of those that all of it has.
  claim @delivered.items == old @delivered.items + Int(result)
  claim every file: [u8] {
    if @item() is some(item) and @reading(file) is some(reading) {
      faithful.is_segment(item, reading.nth(file, @delivered.items))
        and item.line == 1 + grammar.line_breaks(file, item.offset)
    }
  }

  // **UTF-16.** No part of such a file is ever a record, and at most one piece is left waiting.
  claim if grammar.is_utf16(@pushed) and @item() is some(item) { faithful.is_stretch(item) }
  claim if grammar.is_utf16(@pushed) and not result and @dialect() is not none {
    @backlog() <= max(@options.max_field_size, 2)
  }

  // **Recovery.** No plainly good row is ever rejected, whatever came before it, unless it's above
  // the header or there's none.
  claim every file: [u8] {
    if @item() is some(item)
        and item.rejection is some(reason)
        and reason is not :preamble
        and @row_reading(file) is some(reading)
        and reading.heading is not :absent {
      not reading.has_good_row(file, item.offset, @delivered_size())
    }
  } by {
    if @reading(file) is some(reading) {
      segments.spares_good_rows(file, reading, @delivered.items)
    }
  }

  // **Names.** A record is the header or is below it, and has its width.
  claim if @options.names.size > 0 and @item() is some(item) and item.rejection is none {
    @layout() is some(layout)
      and layout.heading is :at(header_at)
      and item.offset >= header_at
      and item.is_header == (item.offset == header_at)
      and item.fields.size == layout.dialect.columns
  }

  // **Names.** What's above the header is one stretch, so no item runs on into the header.
  claim every file: [u8] {
    if @item() is some(item)
        and @reading(file) is some(reading)
        and reading.heading is :at(header_at) {
      (item.rejection == :preamble) == (item.offset < header_at)
        and if item.offset < header_at { item.offset == 0 and item.raw.size == header_at }
    }
  } by {
    if @reading(file) is some(reading) and reading.heading is :at(header_at) {
      segments.has_one_preamble(file, reading, @delivered.items, header_at)
    }
  }

  // **Names.** Below the header, a stretch is one comment or row of another width, or is a stray's.
  claim every file: [u8] {
    if @item() is some(item)
        and item.rejection is not none
        and @row_reading(file) is some(reading)
        and reading.heading is :at(header_at)
        and item.offset >= header_at {
      row = segments.row_at(file, item.offset, reading.syntax)
      (row.size == item.raw.size and (row.is_comment or row.width != reading.columns))
        or reading.is_from_stray(file, @delivered.items)
    }
  } by {
    if @reading(file) is some(reading) { segments.blames_a_stray(file, reading, @delivered.items) }
  }

  // **Comments.** A record never begins with `#` if they're on, and there are none if they're off.
  // Each is a stretch of its own, unless it's in a stray's, a preamble or a file with no header.
  // It ends at its first line break, so no quote in it reaches the rows below.
  claim every file: [u8] {
    if @item() is some(item) and @row_reading(file) is not none {
      rest = file[min(item.offset, file.size)..]
      has_hash = rest.starts_with("#") or (item.offset == 0 and rest.starts_with("\u{FEFF}#"))
      (if item.rejection is not some(:preamble | :no_header | :continued) {
        (item.rejection == :comment) == (@options.comments and has_hash)
      })
        and if item.rejection == :comment {
          item.raw.size == grammar.after_line_break(rest, grammar.line_end(rest, 0))
        }
    }
  } by {
    if @reading(file) is some(reading) {
      segments.sets_comments_aside(file, reading, @delivered.items)
    }
  }

  // **Comments.** One never starts a recovery, since only a stray's stretch is continued.
  claim every file: [u8] {
    if @item()?.rejection == :continued
        and @row_reading(file) is some(reading)
        and reading.heading is not :absent {
      reading.is_from_stray(file, @delivered.items)
    }
  } by {
    if @reading(file) is some(reading) { segments.blames_a_stray(file, reading, @delivered.items) }
  }

  // **No delay.** It only waits for bytes that the sample or the next item may need.
  claim if @dialect() is none {
    @pushed.size <= 2 * @options.sample_size + @options.max_field_size
  }

  claim every file: [u8] {
    if not result and @reading(file) is some(reading) {
      @pushed.size
        < segments.due_size(file, reading.nth(file, @delivered.items + 1), reading.syntax)
    }
  }

  // **Memory.** What's left waiting depends on the file's longest row, and not on its length.
  claim @stored_size() == old @stored_size()
  claim every file: [u8] {
    if not result and @reading(file) is some(reading) {
      longest = segments.longest_row(file, 0, reading.syntax)
      @backlog() <= 2 * (longest + @options.max_field_size) + 1
    }
  } by {
    if @row_reading(file) is some(reading) {
      segments.is_due_soon(file, reading, @delivered.items + 1)
    }
  }

  // Only a stretch is ever continued, so without names or comments an undamaged file has no
  // stretches.
  claim if @options.names.size == 0 { not faithful.needs_names(@item()?.rejection) }
  claim if @item()?.rejection == :continued { old @was_last_rejected() }
  claim @was_last_rejected()
    == if @item() is some(item) { item.rejection is not none } else { old @was_last_rejected() }

  has_item = if edit @stage is :streaming(_, splitter) { splitter.advance() } else { false }
  @delivered = proof_only(Count { items: @delivered.items + Int(has_item) })
  has_item
}

// Returns what the latest `advance` moved to, or none if it returned false.
export fn Reader.item(self) -> Item? {
  claim never panics

  if @stage is :streaming(_, splitter) { splitter.item() } else { none }
}
