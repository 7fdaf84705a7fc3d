import random
import ./helpers { Kept, chunks_of, describe, keep }
import ./items { Reason }
import ./model
import ./outcomes { Outcome, drain, expect_plain_outcome, read_both_ways, read_in_chunks }
import ./writer { Style, Table }

test "a small file is read under its own dialect" {
  Outcome { dialect, items, .. } = read_in_chunks("id;note\n1;\"a;\nb\"\n2;\"oops\n3;1,5\n")
  expect dialect == Dialect { separator: :semicolon, quoting: :double, columns: 2 }
  expect describe(items) == ["id|note", "1|a;\nb", "never_closed: 2;\"oops\n", "3|1,5"]
}

test "an empty file has no items" { expect read_in_chunks("").items.is_empty() }

test "nothing is delivered until the sample is in, and then records stream" {
  var reader = Reader(Options { sample_size: 4 }), items = List<Kept>()
  reader.push("a\tb\n1\t2")
  expect reader.dialect() is none and not reader.advance() and reader.item() is none
  reader.push("\n3")
  expect reader.dialect()?.separator == :tab
  drain(edit reader, edit items)
  expect describe(items) == ["a|b", "1|2"]
}

test "the chunks don't change how soon the dialect and each item come" (seed: u64) {
  var rng = random.new(seed)
  file = helpers.noisy_file(edit rng)
  options = Options { sample_size: 1 + rng.below(20), max_field_size: rng.below(30) }

  var reader = Reader(options), items = List<Kept>(), size = 0
  for chunk in chunks_of(file, helpers.chunk_sizes(edit rng)) {
    reader.push(chunk)
    drain(edit reader, edit items)
    size += chunk.size

    var at_once = Reader(options), its_items = List<Kept>()
    at_once.push(file[..size])
    drain(edit at_once, edit its_items)
    expect reader.dialect() == at_once.dialect() and items == its_items
  }
}

test "rows after the sample don't change the dialect" {
  file = "a;b\n" + "1,2,3\n".repeat(20)
  expect read_in_chunks(file, Options { sample_size: 4 }).dialect.separator == :semicolon
}

test "a quoted field after a sample with no quotes stays whole" {
  items = read_in_chunks("a,b\n1,2\n3,\"x,\ny\"\n", Options { sample_size: 4 }).items
  expect describe(items) == ["a|b", "1|2", "3|x,\ny"]
}

test "quoting that first appears after the sample is missed, and its fields are split" {
  found = read_both_ways("a,b\n1,2\n3,'x,y'\n4,\"p\\\",q\"\n", Options { sample_size: 4 })
  expect found.dialect == Dialect { separator: :comma, quoting: :double, columns: 2 }
  expect describe(found.items) == ["a|b", "1|2", "3|'x|y'", `4|p\|q"`]
}

test "the sample grows to take in a quoted field that's as long as the limit" {
  value = "a,b,c\n".repeat(50)
  options = Options { sample_size: each(3, 20), max_field_size: value.size }
  expect describe(read_in_chunks("1;\"{value}\"\n2;x\n", options).items) == ["1|{value}", "2|x"]
}

test "a first row that outlasts the largest window is scored as far as it goes" {
  var reader = Reader(Options { sample_size: 4, max_field_size: 4 })
  reader.push("a;".repeat(7))
  expect reader.dialect()?.separator == :semicolon
}

test "the largest window is twice the sample, a field and one byte" {
  // The last of its 13 bytes is the only one that speaks for a separator.
  var reader = Reader(Options { sample_size: 4, max_field_size: 4 })
  reader.push("a".repeat(12))
  expect reader.dialect() is none
  reader.push(";" + each("", "\t\t"))
  expect reader.dialect()?.separator == :semicolon
}

test "a chunk is refused after the end, and changes nothing" {
  var reader = Reader(Options {}), items = List<Kept>()
  reader.push("a,b")
  reader.finish()
  reader.finish()
  expect reader.push("c") fails :already_finished
  drain(edit reader, edit items)
  expect describe(items) == ["a|b"]
}

test "chunk sizes change neither the dialect nor the items, and no byte is lost" (seed: u64) {
  var rng = random.new(seed)
  file = helpers.noisy_file(edit rng)
  options = Options { sample_size: 1 + rng.below(40), max_field_size: rng.below(60) }
  whole = read_in_chunks(file, options)
  expect read_in_chunks(file, options, helpers.chunk_sizes(edit rng)) == whole
  expect read_in_chunks(file, options, List.filled(file.size, u8(1))) == whole
  expect whole.items.flat_map(item => item.raw) == file
}

test "a reader may be drained late or in part" (seed: u64) {
  var rng = random.new(seed)
  file = helpers.noisy_file(edit rng)
  options = Options { sample_size: 4, max_field_size: 20 }

  var reader = Reader(options), items = List<Kept>()
  for chunk in chunks_of(file, helpers.chunk_sizes(edit rng)) {
    has_item = rng.below(3) == 0 and reader.advance()
    reader.push(chunk)
    if has_item { items.push(keep(try reader.item())) }
  }

  reader.finish()
  drain(edit reader, edit items)
  expect items == read_in_chunks(file, options).items
}

test "any values that are written in double quotes are read back" (seed: u64) {
  var rng = random.new(seed)
  separator = [",", ";", "\t"][rng.below(3)]
  width = 2 + rng.below(3)
  rows =
    List.filled_by(1 + rng.below(4), _ => List.filled_by(width, _ => helpers.noisy_file(edit rng)))

  var file = List<u8>()
  for row in rows {
    file.extend(row.map(value => concat([`"`, value.replace(`"`, `""`), `"`])).join(separator))
    file.extend(["\n", "\r\n", "\r"][rng.below(3)])
  }

  items = read_in_chunks(file, Options { sample_size: 1 + rng.below(2000) }).items
  expect items.map(item => item.values) == rows
}

test "a close contest between dialects ends as the plain scoring ends it" (seed: u64) {
  var rng = random.new(seed)
  for _ in 0..100 {
    expect_plain_outcome(helpers.close_table(edit rng), Options {}, [])
  }
}

test "any file, with any options and chunks, is read as the plain versions read it" (seed: u64) {
  var rng = random.new(seed)
  for file in [helpers.noisy_file(edit rng), helpers.close_table(edit rng)] {
    for _ in 0..20 {
      options = Options {
        sample_size: 1 + rng.below(1 << rng.below(7)),
        max_field_size: rng.below(20),
      }

      expect_plain_outcome(file, options, helpers.chunk_sizes(edit rng))
    }
  }
}

fn values_of(items: [Kept]) -> Table {
  items.map(item => item.values.map(value => value.utf8_lossy()))
}

test "loose apostrophes cost an ordinary table none of its rows" (seed: u64) {
  var rng = random.new(seed)
  for _ in 0..20 {
    rows = writer.table_with_apostrophes(edit rng)
    style = Style { separator: writer.any_separator(edit rng), quote: `"`, escape: `"` }
    Outcome { dialect, items, .. } = read_in_chunks(writer.write(rows, style))
    expect dialect.quoting == :double
    expect values_of(items) == rows
  }
}

const heroes = "id,title,qty\n1,'Heroes',2\n2,\"Low,3\n"

test "a value in apostrophes doesn't let a stray quote through" {
  found = read_both_ways(heroes + "3,Lodger,4\n4,Tonight,5\n", Options {})
  expect found.dialect == Dialect { separator: :comma, quoting: :double, columns: 3 }
  expect describe(found.items)
    == ["id|title|qty", "1|'Heroes'|2", "never_closed: 2,\"Low,3\n", "3|Lodger|4", "4|Tonight|5"]
}

test "a value in apostrophes doesn't get a quoted field split, long after a stray" {
  file = heroes + "3,Lodger,4\n".repeat(7000) + "4,\"Hours, live\",5\n"
  expect describe(read_both_ways(file, Options {}).items)
    == ["id|title|qty", "1|'Heroes'|2", "text_after_quote: 2,\"Low,3\n"]
      + List<Text>.filled(7000, "3|Lodger|4")
      + ["4|Hours, live|5"]
}

test "a table with some values in apostrophes loses its strays' rows, and no more" (seed: u64) {
  var rng = random.new(seed)
  for _ in 0..20 {
    style = Style { separator: writer.any_separator(edit rng), quote: `"`, escape: `"` }
    width = 2 + rng.below(3)
    wrapped: List<Text> = ["'Heroes'", "'N/A'", "''", "'it''s'", "'a b'"]
    others: List<Text> = ["x", "x", "x", "a{style.separator} b", "a\nb", `"Low`]

    var rows: List<List<Text>> = [writer.header(width)]
    var file = writer.write(rows, style)
    var broken = List<Text>()
    for at in 0..2 + rng.below(12) {
      values = if at % 2 == 1 and rng.below(3) > 0 { wrapped } else { others }
      var row = List<Text>.filled(width, "x")
      row[rng.below(width)] = values[rng.below(values.size)]
      if row.has(`"Low`) {
        broken.push(row.join(style.separator) + "\n")
        file.add(broken[broken.size - 1])
      } else {
        rows.push(row)
        file.add(writer.write([row], style))
      }
    }

    items = read_in_chunks(file).items
    expect values_of(items.filter(item => item.rejection is none)) == rows
    expect items.filter(item => item.rejection is not none).map(item => item.raw.utf8_lossy())
      == broken
  }
}

test "a quoted table isn't split inside its quotes because its rows end with a separator" {
  count = each(3, 1000)
  file = "\"item\";\"price, EUR\"\n" + "\"bolt\";\"1,50\";\n".repeat(count)
  found = read_both_ways(file, Options {})
  expect found.dialect == Dialect { separator: :semicolon, quoting: :double, columns: 3 }
  expect describe(found.items) == ["item|price, EUR"] + List<Text>.filled(count, "bolt|1,50|")
}

test "a quoted table isn't split inside its quotes because of its title" {
  file = "Sales, May\n\"item\";\"price\"\n" + "\"bolt\";\"1,50\"\n".repeat(3)
  found = read_both_ways(file, Options {})
  expect found.dialect == Dialect { separator: :semicolon, quoting: :double, columns: 2 }
  expect describe(found.items) == ["Sales, May", "item|price"] + List<Text>.filled(3, "bolt|1,50")
}

test "a table with backslashes and no header isn't split inside its quotes" {
  found = read_both_ways("Leeds\t3,995,746\t\"a 5\\\" pipe, long\"\n".repeat(1000), Options {})
  expect found.dialect == Dialect { separator: :tab, quoting: :double_backslash, columns: 3 }
  expect describe(found.items) == List<Text>.filled(1000, `Leeds|3,995,746|a 5" pipe, long`)
}

test "a separator that's in no quoted field can beat one that finds quoted fields" {
  found = read_both_ways("id\tcall, full\n" + "1\tf(1,\"a\",2)\n".repeat(3), Options {})
  expect found.dialect == Dialect { separator: :tab, quoting: :double, columns: 2 }
}

test "a separator that most rows have in double quotes splits none of them" (seed: u64) {
  var rng = random.new(seed)
  for _ in 0..20 {
    separator = writer.any_separator(edit rng)
    escape = [`"`, "\\"][rng.below(2)]
    quotes_table = rng.below(2) == 0
    rows = writer.table_with_lists(edit rng, writer.other_separator(separator, edit rng))

    // A title in quotes would be a quoted field under every separator, which lets them all off.
    lines = rows.map(row => {
      quotes_everything = quotes_table and row.size > 1
      writer.write([row], Style { separator, quote: `"`, escape, quotes_everything })
    })

    expect values_of(read_in_chunks(lines.join("")).items) == rows
  }
}

test "backslashes that leave no flaw are escapes, though doubling would score better" {
  file = "column 0,column 1,column 2\nx,x,x\n'\t',\"\n\",\",\\\"\"\n'\t',x,'\t'\n\"\n\",'\t',x\n"
  found = read_both_ways(file, Options {})
  expect found.dialect == Dialect { separator: :comma, quoting: :double_backslash, columns: 3 }
  expect describe(found.items)
    == ["column 0|column 1|column 2", "x|x|x", "'\t'|\n|,\"", "'\t'|x|'\t'", "\n|'\t'|x"]
}

test "a table with backslashes is read back if doubling would damage it" (seed: u64) {
  var rng = random.new(seed)
  for _ in 0..20 {
    (separator, width) = (writer.any_separator(edit rng), 2 + rng.below(2))
    untidy = "a{writer.other_separator(separator, edit rng)}b"
    values: List<Text> = [untidy, untidy, "\n", "{separator}\"", "x"]
    rows = [writer.header(width)] + List.filled_by(2 + rng.below(4), _ => {
      List.filled_by(width, _ => values[rng.below(values.size)])
    })

    file = writer.write(rows, Style { separator, quote: `"`, escape: "\\" })
    doubling = model.Rules {
      separator: separator[0],
      quote: '"',
      escape: '"',
      limit: file.size,
      columns: width,
    }

    if model.read_plainly(file, doubling).any(item => item.rejection is not none) {
      expect values_of(read_in_chunks(file).items) == rows
    }
  }
}

// A file may be just as good a table in another dialect, so this asks only for a flawless reading.
// A blank line is no flaw.
fn expect_whole_table(rows: Table, style: Style) {
  items = read_in_chunks(writer.write(rows, style)).items
  expect items.filter(item => item.values.size != rows[0].size and item.raw != "\n".bytes) == []
}

test "single quotes that leave no flaw don't always beat double quotes that leave damage" {
  found = read_both_ways("column 0,column 1\nx,x\n'\\',\n\"',x\n", Options {})
  expect found.dialect == Dialect { separator: :comma, quoting: :double, columns: 2 }
  expect describe(found.items) == ["column 0|column 1", "x|x", `'\'|`, "never_closed: \"',x\n"]
  expect found.items[3].line == 4
}

// Rare tables fail this, about 1 in 200,000, so a long `stet test --for` can. That's a known limit
// of the guess, which README.md gives, and the test above has such a table.
test "a table with a header is never read as ragged or damaged" (seed: u64) {
  var rng = random.new(seed)
  for (quote, escape) in [(`"`, `"`), (`"`, "\\"), ("'", "'"), ("'", "\\")] {
    for _ in 0..50 {
      separator = writer.any_separator(edit rng)
      style = Style { separator, quote, escape, quotes_everything: rng.below(4) == 0 }
      expect_whole_table(writer.awkward_table(edit rng), style)
    }
  }
}

fn marks(items: [Kept]) -> List<Bool> { items.map(item => item.is_doubtful) }

test "rows that a stray swallowed up to an inch mark are one doubtful record" {
  middle = "2,nut,3\n".repeat(each(1, 50_000))
  items = read_in_chunks("id,item,size\n1,\"bolt,2\n{middle}3,pipe,5\"\n4,x,5\n").items
  expect describe(items) == ["id|item|size", "1|bolt,2\n{middle}3,pipe,5", "4|x|5"]
  expect marks(items) == [false, true, false] and items[1].line == 2
}

test "an address isn't doubtful if only half of its lines look like rows" {
  items = read_in_chunks("id,address,zip\n1,\"Flat 2\nHigh St, Leeds\",LS1\n2,x,y\n").items
  expect marks(items) == [false, false, false]
}

test "an empty line, a short one and a quoted separator don't hide swallowed rows" {
  file = "id;item;size\n1;\"a;b\";\"bolt\n2;nut;3\n\n3;x\n4;pipe;5\"\n5;x;5\n"
  expect marks(read_in_chunks(file).items) == [false, true, false]
}

test "lines that are wider than the table make only the first row doubtful" {
  Outcome { dialect, items, .. } = read_in_chunks("id,\"item,size\n1,nut,3\n2,pipe,5\"\n3,x,5\n")
  expect dialect.columns == 2 and marks(items) == [true, false]
  expect marks(read_in_chunks("id,note\n1,\"a,b\nc,d,e\"\n2,x\n").items) == [false, false, false]
}

test "good rows are never merged without a mark, wherever the two quotes are" (seed: u64) {
  var rng = random.new(seed)
  (separator, width) = (writer.any_separator(edit rng), 2 + rng.below(4))
  var rows = [writer.header(width)] + List.filled(2 + rng.below(10), List<Text>.filled(width, "x"))
  first = 1 + rng.below(rows.size - 2)
  last = first + 1 + rng.below(rows.size - first - 1)
  (opening, closing) = (rng.below(width), rng.below(width))
  rows[first][opening] = `"bolt`
  rows[last][closing] = `5"`

  // The sample is just the header, so that the merged record can't skew `columns`.
  file = rows.map(row => row.join(separator)).join(["\n", "\r\n", "\r"][rng.below(3)])
  items = read_in_chunks(file, Options { sample_size: 10 }, helpers.chunk_sizes(edit rng)).items
  expect marks(items) == List.filled_by(rows.size - (last - first), at => at == first)
}

test "records of several lines are marked as the plain reader marks them" (seed: u64) {
  var rng = random.new(seed)
  for _ in 0..20 {
    separator = writer.any_separator(edit rng)
    (quote, escape) = [(`"`, `"`), (`"`, "\\"), ("'", "'"), ("'", "\\")][rng.below(4)]
    rows = writer.table_with_lines(edit rng, separator)
    file = writer.write(rows, Style { separator, quote, escape, quotes_everything: true })
    expect_plain_outcome(
      file.bytes[..file.size - rng.below(2)],
      Options {},
      helpers.chunk_sizes(edit rng),
    )
  }
}

test "two long fields in an early row don't pick the separator" {
  big = "a,b,c\n".repeat(150_000)
  Outcome { dialect, items, .. } = read_in_chunks("id;x;y;z\n1;\"{big}\";\"{big}\";end\n2;p;q;r\n")
  expect dialect == Dialect { separator: :semicolon, quoting: :double, columns: 4 }
  expect describe(items) == ["id|x|y|z", "1|{big}|{big}|end", "2|p|q|r"]
  expect marks(items) == [false, false, false]
}

test "a table with a header is read back, however long an early row is" (seed: u64) {
  var rng = random.new(seed)
  for _ in 0..20 {
    options = Options { sample_size: 80 + rng.below(200), max_field_size: 300 + rng.below(600) }
    style = Style { separator: writer.any_separator(edit rng), quote: `"`, escape: `"` }
    rows = writer.table_with_long_row(edit rng, options.max_field_size)
    items = read_in_chunks(writer.write(rows, style), options, helpers.chunk_sizes(edit rng)).items
    expect values_of(items) == rows
  }
}

test "Excel's Unicode text is set aside whole" {
  file = writer.utf16(each("id\tname\r\n1\tAnn\r\n", ""), each(false, true))
  Outcome { dialect, items, .. } =
    read_in_chunks(file, Options {}, List.filled(each(0, file.size), u8(1)))
  expect dialect == Dialect { separator: :comma, quoting: :double, columns: 1 }
  expect items is [stretch] and stretch.rejection == :utf16
  expect items[0].offset == 0 and items[0].line == 1 and items[0].raw == file
}

test "half of a UTF-16 mark, or one that isn't at the start, is ordinary bytes" {
  (low, high) = (List<u8>.filled(1, 0xFE), List<u8>.filled(1, 0xFF))
  file = each(concat([high, "a,b\n1,2\n"]), concat(["a,b\n", high, low, "1,2\n"]))
  expect read_in_chunks(file).items.map(item => item.values.size) == [2, 2]
}

test "whatever follows a UTF-16 mark is set aside, in pieces that don't grow with it" (seed: u64) {
  var rng = random.new(seed)
  file = writer.utf16("", each(false, true)) + helpers.noisy_file(edit rng)
  options = Options { sample_size: 1 + rng.below(40), max_field_size: rng.below(60) }
  found = read_in_chunks(file, options, helpers.chunk_sizes(edit rng))
  expect found.items.flat_map(item => item.raw) == file
  for at, item in found.items {
    expect item.rejection == if at == 0 { Reason.utf16 } else { Reason.continued }
    expect item.raw.size <= max(options.max_field_size, 2)
  }

  expect found.dialect == read_in_chunks("", options).dialect
  expect read_in_chunks(file, options, List.filled(each(0, file.size), u8(1))) == found
}

test "any two bytes that a UTF-16 mark could have are read as the plain versions read them" (
  seed: u64,
) {
  var rng = random.new(seed)
  opening: List<u8> = [each(0xFE, 0xFF), each(0xFE, 0xFF)]
  options = Options { sample_size: 1 + rng.below(8), max_field_size: rng.below(8) }
  expect_plain_outcome(
    opening + helpers.noisy_file(edit rng),
    options,
    helpers.chunk_sizes(edit rng),
  )
}
