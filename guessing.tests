// Reads whole files, to test which dialect is guessed and what that does to their values.

import random
import ./helpers { Kept, describe }
import ./model
import ./outcomes { Outcome, expect_plain_outcome, read_both_ways, read_in_chunks }
import ./tablesniff { Dialect, Options, Reader }
import ./writer { Style, Table }

test "rows after the sample don't change the dialect" {
  file = "a;b\n" + "1,2,3\n".repeat(20)
  expect read_in_chunks(file, Options { sample_size: 4 }).dialect.separator == :semicolon
}

test "a quoted field after a sample with no quotes stays whole" {
  items = read_in_chunks("a,b\n1,2\n3,\"x,\ny\"\n", Options { sample_size: 4 }).items
  expect describe(items) == ["a|b", "1|2", "3|x,\ny"]
}

test "quoting that first appears after the sample is missed, and its fields are split" {
  found = read_both_ways("a,b\n1,2\n3,'x,y'\n4,\"p\\\",q\"\n", Options { sample_size: 4 })
  expect found.dialect == Dialect { separator: :comma, quoting: :double, columns: 2 }
  expect describe(found.items) == ["a|b", "1|2", "3|'x|y'", `4|p\|q"`]
}

test "the sample grows to take in a quoted field that's as long as the limit" {
  value = "a,b,c\n".repeat(50)
  options = Options { sample_size: each(3, 20), max_field_size: value.size }
  expect describe(read_in_chunks("1;\"{value}\"\n2;x\n", options).items) == ["1|{value}", "2|x"]
}

test "a first row that outlasts the largest window is scored as far as it goes" {
  var reader = Reader(Options { sample_size: 4, max_field_size: 4 })
  reader.push("a;".repeat(7))
  expect reader.dialect()?.separator == :semicolon
}

test "the largest window is twice the sample, a field and one byte" {
  // The last of its 13 bytes is the only one that speaks for a separator.
  var reader = Reader(Options { sample_size: 4, max_field_size: 4 })
  reader.push("a".repeat(12))
  expect reader.dialect() is none
  reader.push(";" + each("", "\t\t"))
  expect reader.dialect()?.separator == :semicolon
}

test "any values that are written in double quotes are read back" (seed: u64) {
  var rng = random.new(seed)
  separator = [",", ";", "\t"][rng.below(3)]
  width = 2 + rng.below(3)
  rows =
    List.filled_by(1 + rng.below(4), _ => List.filled_by(width, _ => helpers.noisy_file(edit rng)))

  var file = List<u8>()
  for row in rows {
    file.extend(row.map(value => concat([`"`, value.replace(`"`, `""`), `"`])).join(separator))
    file.extend(["\n", "\r\n", "\r"][rng.below(3)])
  }

  items = read_in_chunks(file, Options { sample_size: 1 + rng.below(2000) }).items
  expect items.map(item => item.values) == rows
}

test "a close contest between dialects ends as the plain scoring ends it" (seed: u64) {
  var rng = random.new(seed)
  for _ in 0..100 {
    expect_plain_outcome(helpers.close_table(edit rng), Options {}, [])
  }
}

fn values_of(items: [Kept]) -> Table {
  items.map(item => item.values.map(value => value.utf8_lossy()))
}

test "loose apostrophes cost an ordinary table none of its rows" (seed: u64) {
  var rng = random.new(seed)
  for _ in 0..20 {
    rows = writer.table_with_apostrophes(edit rng)
    style = Style { separator: writer.any_separator(edit rng), quote: `"`, escape: `"` }
    Outcome { dialect, items, .. } = read_in_chunks(writer.write(rows, style))
    expect dialect.quoting == :double
    expect values_of(items) == rows
  }
}

const heroes = "id,title,qty\n1,'Heroes',2\n2,\"Low,3\n"

test "a value in apostrophes doesn't let a stray quote through" {
  found = read_both_ways(heroes + "3,Lodger,4\n4,Tonight,5\n", Options {})
  expect found.dialect == Dialect { separator: :comma, quoting: :double, columns: 3 }
  expect describe(found.items)
    == ["id|title|qty", "1|'Heroes'|2", "never_closed: 2,\"Low,3\n", "3|Lodger|4", "4|Tonight|5"]
}

test "a value in apostrophes doesn't get a quoted field split, long after a stray" {
  file = heroes + "3,Lodger,4\n".repeat(7000) + "4,\"Hours, live\",5\n"
  expect describe(read_both_ways(file, Options {}).items)
    == ["id|title|qty", "1|'Heroes'|2", "text_after_quote: 2,\"Low,3\n"]
      + List<Text>.filled(7000, "3|Lodger|4")
      + ["4|Hours, live|5"]
}

test "a table with some values in apostrophes loses its strays' rows, and no more" (seed: u64) {
  var rng = random.new(seed)
  for _ in 0..20 {
    style = Style { separator: writer.any_separator(edit rng), quote: `"`, escape: `"` }
    width = 2 + rng.below(3)
    wrapped: List<Text> = ["'Heroes'", "'N/A'", "''", "'it''s'", "'a b'"]
    others: List<Text> = ["x", "x", "x", "a{style.separator} b", "a\nb", `"Low`]

    var rows: List<List<Text>> = [writer.header(width)]
    var file = writer.write(rows, style)
    var broken = List<Text>()
    for at in 0..2 + rng.below(12) {
      values = if at % 2 == 1 and rng.below(3) > 0 { wrapped } else { others }
      var row = List<Text>.filled(width, "x")
      row[rng.below(width)] = values[rng.below(values.size)]
      if row.has(`"Low`) {
        broken.push(row.join(style.separator) + "\n")
        file.add(broken[broken.size - 1])
      } else {
        rows.push(row)
        file.add(writer.write([row], style))
      }
    }

    items = read_in_chunks(file).items
    expect values_of(items.filter(item => item.rejection is none)) == rows
    expect items.filter(item => item.rejection is not none).map(item => item.raw.utf8_lossy())
      == broken
  }
}

test "a quoted table isn't split inside its quotes because its rows end with a separator" {
  count = each(3, 1000)
  file = "\"item\";\"price, EUR\"\n" + "\"bolt\";\"1,50\";\n".repeat(count)
  found = read_both_ways(file, Options {})
  expect found.dialect == Dialect { separator: :semicolon, quoting: :double, columns: 3 }
  expect describe(found.items) == ["item|price, EUR"] + List<Text>.filled(count, "bolt|1,50|")
}

test "a quoted table isn't split inside its quotes because of its title" {
  file = "Sales, May\n\"item\";\"price\"\n" + "\"bolt\";\"1,50\"\n".repeat(3)
  found = read_both_ways(file, Options {})
  expect found.dialect == Dialect { separator: :semicolon, quoting: :double, columns: 2 }
  expect describe(found.items) == ["Sales, May", "item|price"] + List<Text>.filled(3, "bolt|1,50")
}

test "a table with backslashes and no header isn't split inside its quotes" {
  found = read_both_ways("Leeds\t3,995,746\t\"a 5\\\" pipe, long\"\n".repeat(1000), Options {})
  expect found.dialect == Dialect { separator: :tab, quoting: :double_backslash, columns: 3 }
  expect describe(found.items) == List<Text>.filled(1000, `Leeds|3,995,746|a 5" pipe, long`)
}

test "a separator that's in no quoted field can beat one that finds quoted fields" {
  found = read_both_ways("id\tcall, full\n" + "1\tf(1,\"a\",2)\n".repeat(3), Options {})
  expect found.dialect == Dialect { separator: :tab, quoting: :double, columns: 2 }
}

test "a separator that most rows have in double quotes splits none of them" (seed: u64) {
  var rng = random.new(seed)
  for _ in 0..20 {
    separator = writer.any_separator(edit rng)
    escape = [`"`, "\\"][rng.below(2)]
    quotes_table = rng.below(2) == 0
    rows = writer.table_with_lists(edit rng, writer.other_separator(separator, edit rng))

    // A title in quotes would be a quoted field under every separator, which lets them all off.
    lines = rows.map(row => {
      quotes_everything = quotes_table and row.size > 1
      writer.write([row], Style { separator, quote: `"`, escape, quotes_everything })
    })

    expect values_of(read_in_chunks(lines.join("")).items) == rows
  }
}

test "backslashes that leave no flaw are escapes, though doubling would score better" {
  file = "column 0,column 1,column 2\nx,x,x\n'\t',\"\n\",\",\\\"\"\n'\t',x,'\t'\n\"\n\",'\t',x\n"
  found = read_both_ways(file, Options {})
  expect found.dialect == Dialect { separator: :comma, quoting: :double_backslash, columns: 3 }
  expect describe(found.items)
    == ["column 0|column 1|column 2", "x|x|x", "'\t'|\n|,\"", "'\t'|x|'\t'", "\n|'\t'|x"]
}

test "a table with backslashes is read back if doubling would damage it" (seed: u64) {
  var rng = random.new(seed)
  for _ in 0..20 {
    (separator, width) = (writer.any_separator(edit rng), 2 + rng.below(2))
    untidy = "a{writer.other_separator(separator, edit rng)}b"
    values: List<Text> = [untidy, untidy, "\n", "{separator}\"", "x"]
    rows = [writer.header(width)] + List.filled_by(2 + rng.below(4), _ => {
      List.filled_by(width, _ => values[rng.below(values.size)])
    })

    file = writer.write(rows, Style { separator, quote: `"`, escape: "\\" })
    doubling = model.Rules {
      separator: separator[0],
      quote: '"',
      escape: '"',
      limit: file.size,
      columns: width,
    }

    if model.read_plainly(file, doubling).any(item => item.rejection is not none) {
      expect values_of(read_in_chunks(file).items) == rows
    }
  }
}

// A file may be just as good a table in another dialect, so this asks only for a flawless reading.
// A blank line is no flaw.
fn expect_whole_table(rows: Table, style: Style) {
  items = read_in_chunks(writer.write(rows, style)).items
  expect items.filter(item => item.values.size != rows[0].size and item.raw != "\n".bytes) == []
}

test "single quotes that leave no flaw don't always beat double quotes that leave damage" {
  found = read_both_ways("column 0,column 1\nx,x\n'\\',\n\"',x\n", Options {})
  expect found.dialect == Dialect { separator: :comma, quoting: :double, columns: 2 }
  expect describe(found.items) == ["column 0|column 1", "x|x", `'\'|`, "never_closed: \"',x\n"]
  expect found.items[3].line == 4
}

// Rare tables fail this, about 1 in 200,000, so a long `stet test --for` can. That's a known limit
// of the guess, which README.md gives, and the test above has such a table.
test "a table with a header is never read as ragged or damaged" (seed: u64) {
  var rng = random.new(seed)
  for (quote, escape) in [(`"`, `"`), (`"`, "\\"), ("'", "'"), ("'", "\\")] {
    for _ in 0..50 {
      separator = writer.any_separator(edit rng)
      style = Style { separator, quote, escape, quotes_everything: rng.below(4) == 0 }
      expect_whole_table(writer.awkward_table(edit rng), style)
    }
  }
}

test "two long fields in an early row don't pick the separator" {
  big = "a,b,c\n".repeat(150_000)
  Outcome { dialect, items, .. } = read_in_chunks("id;x;y;z\n1;\"{big}\";\"{big}\";end\n2;p;q;r\n")
  expect dialect == Dialect { separator: :semicolon, quoting: :double, columns: 4 }
  expect describe(items) == ["id|x|y|z", "1|{big}|{big}|end", "2|p|q|r"]
  expect items.map(item => item.is_doubtful) == [false, false, false]
}

test "a table with a header is read back, however long an early row is" (seed: u64) {
  var rng = random.new(seed)
  for _ in 0..20 {
    options = Options { sample_size: 80 + rng.below(200), max_field_size: 300 + rng.below(600) }
    style = Style { separator: writer.any_separator(edit rng), quote: `"`, escape: `"` }
    rows = writer.table_with_long_row(edit rng, options.max_field_size)
    items = read_in_chunks(writer.write(rows, style), options, helpers.chunk_sizes(edit rng)).items
    expect values_of(items) == rows
  }
}
