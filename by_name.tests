// Reads tables by their columns' names, through the calls that C++ makes.

import random
import ./helpers { bytes_of, describe }
import ./items { Reason }
import ./outcomes { Outcome, expect_plain_outcome, read_both_ways, read_in_chunks }
import ./tablesniff { Dialect, Options, Reader }
import ./writer

fn read_by(names: [Str], file: [u8], sample_size: Int = 64 << 10) -> Outcome {
  read_both_ways(file, Options { sample_size, names: bytes_of(names) })
}

// The line and the reason of each stretch.
fn rejections(found: Outcome) -> List<(Int, Reason)> {
  found.items.filter_map(item => (item.line, try item.rejection))
}

const price_list = "ID;Price ;Item\n1;1,50;Bolt\n2;0,20;\"Nut; zinc\"\n"

test "a title is set aside, and doesn't pick the separator" {
  title = each("Sales, May\n\n", "sep=;\n")
  found = read_by(["item", "price"], title + price_list)
  expect found.dialect == Dialect { separator: :semicolon, quoting: :double, columns: 3 }
  expect describe(found.items)
    == ["preamble: {title}", "ID|Price |Item", "1|1,50|Bolt", "2|0,20|Nut; zinc"]
  expect found.items.map(item => item.is_header) == [false, true, false, false]
  expect found.items[1].line == 1 + title.count("\n")
  expect found.rows == [["Item", "Price "], ["Bolt", "1,50"], ["Nut; zinc", "0,20"]]
  expect found.has_header and found.missing.is_empty()
}

test "a byte order mark isn't a preamble" {
  found = read_by(["item", "price", "id"], "\u{FEFF}" + price_list)
  expect describe(found.items) == ["ID|Price |Item", "1|1,50|Bolt", "2|0,20|Nut; zinc"]
  expect found.items[0].is_header and found.rows[2] == ["Nut; zinc", "0,20", "2"]
}

test "rows of another width are set aside, but only with names" {
  file = "id,name,city\n1,Doe, Jo,Leeds\n2,Bo\n\n3,Cy,York\n\n"
  expect describe(read_by(["id", "name"], file).items) == [
    "id|name|city",
    "wrong_width: 1,Doe, Jo,Leeds\n",
    "wrong_width: 2,Bo\n",
    "blank: \n",
    "3|Cy|York",
    "blank: \n",
  ]

  unnamed = read_by([], file)
  expect unnamed.rows.size == 6 and not unnamed.has_header and unnamed.missing.is_empty()
  expect not unnamed.items.any(item => item.is_header)
}

test "a stray in the preamble costs nothing, and one below the header starts a recovery" {
  found = read_by(["size", "id"], "\"Stock list\nid,item,size\n1,\"bolt,2\n2,x\n3,nut,4\n4,y\n")
  expect describe(found.items) == [
    "preamble: \"Stock list\n",
    "id|item|size",
    "never_closed: 1,\"bolt,2\n2,x\n",
    "3|nut|4",
    "wrong_width: 4,y\n",
  ]
  expect found.rows == [["size", "id"], ["4", "3"]]
}

test "merged rows are doubtful if they have the header's width, and set aside if not" {
  found = read_by(
    ["id", "size"],
    "id,item,size\n1,\"bolt,2\n2,pipe 5\",3\n4,\"nut,1\n5,pipe,5\"\n6,x,7\n",
  )
  expect found.items.map(item => (item.line, item.is_doubtful))
    == [(1, false), (2, true), (4, false), (6, false)]
  expect found.items[2].rejection == :wrong_width
  expect found.rows == [["id", "size"], ["1", "3"], ["6", "7"]]
}

test "a table of one column keeps its commas and its blank lines" {
  found = read_by(["price"], "price\n0,50\n\n1,50\n")
  expect found.dialect.columns == 1 and found.rows == [["price"], ["0,50"], [""], ["1,50"]]
}

test "a header in single quotes is found" {
  found = read_by(["item"], "Stock\n'id','item'\n'1','a,b'\n")
  expect found.dialect == Dialect { separator: :comma, quoting: :single, columns: 2 }
  expect found.rows == [["item"], ["a,b"]]
}

test "a file that lacks a name is set aside whole" {
  found = read_by(["id", "price"], "id;item\n1;x\n")
  expect found.dialect == Dialect { separator: :semicolon, quoting: :double, columns: 2 }
  expect describe(found.items) == ["no_header: id;item\n1;x\n"]
  expect not found.has_header and found.missing == ["price"]
}

test "a file can have every name, and no header" {
  file = each("id,price,Price\n1,2,3\n", "id,\"item,price\n1,x,2\n", "\"x\nid,price\ny\"\n")
  found = read_by(["id", "price"], file)
  expect describe(found.items) == ["no_header: {file}"]
  expect not found.has_header and found.missing.is_empty()
}

test "an empty file and a UTF-16 one have no header, and lack every name" {
  empty = read_by(["id", "price"], "")
  expect empty.items.is_empty() and not empty.has_header and empty.missing == ["id", "price"]

  file = writer.utf16("id,price\n", false)
  found = read_by(["id", "price"], file)
  expect found.items is [stretch] and stretch.rejection == :utf16 and stretch.raw == file
  expect Outcome { ..found, items: [] } == empty
}

test "a header beyond the sample isn't found" {
  may = read_by(["id", "price"], "Prices for May\nid,price\n1,2\n", sample_size: 16)
  expect may.items[1].is_header and may.items[1].offset == 15
  june = read_by(["id", "price"], "Prices for June\nid,price\n1,2\n", sample_size: 16)
  expect not june.has_header and june.missing == ["id", "price"]
}

test "a column is known with the dialect, by any text that matches one of the names" {
  var reader = Reader(Options { names: bytes_of(["b", "a"]) })
  reader.push("a,c,b\n")
  expect reader.column("b") is none and not reader.has_header() and reader.missing().is_empty()
  reader.finish()
  expect reader.column(" B") == 2 and reader.column("a") == 0 and reader.column("c") is none
}

test "a list that has a name in it doesn't beat the header above it" {
  count = each(1, 7000)
  file = "id,email,contact\n1,a@x.org,post;email\n2,post;sms\n"
  found = read_by(["email"], file + "3,c@x.org,post;phone\n".repeat(count))
  expect found.dialect == Dialect { separator: :comma, quoting: :double, columns: 3 }
  expect found.items[0].is_header and rejections(found) == [(3, :wrong_width)]
  expect found.rows == [["email"], ["a@x.org"]] + List<List<Text>>.filled(count, ["c@x.org"])
}

test "a footer that has the names doesn't make the table a preamble" {
  count = each(1, 2, 7000)
  file = "id;name;price\n" + "1;bolt;5\n".repeat(count) + "Sorted by id, name, price\n"
  found = read_by(["name", "price"], file)
  expect found.dialect.separator == :semicolon and rejections(found) == [(count + 2, :wrong_width)]
  expect found.rows == [["name", "price"]] + List<List<Text>>.filled(count, ["bolt", "5"])
}

test "an export with another separator that's joined on doesn't make the table a preamble" {
  found = read_by(["id", "name"], "id,name\n" + "1,a\n".repeat(5000) + "id;name\n4;d\n")
  expect found.dialect.separator == :comma and found.rows.size == 5001
  expect rejections(found) == [(5002, :wrong_width), (5003, :wrong_width)]
}

test "a title that has the names wins if another line has its width" {
  title = "Sorted by id, name, price\n"
  found = read_by(["name", "price"], title + "id;name;price\n1;bolt;5\n")
  expect describe(found.items) == ["preamble: {title}", "id|name|price", "1|bolt|5"]

  dated = read_by(["date"], "Date, May\nBranch, Leeds\ndate;sum\n1;2\n")
  expect dated.dialect.separator == :comma
  expect rejections(dated) == [(3, :wrong_width), (4, :wrong_width)]
}

test "a stray in the header makes a preamble of all that's above a repeat of it" {
  found = read_by(["id", "name"], "id,\"name\n1,a\n2,b\nid,name\n3,c\n")
  expect describe(found.items) == ["preamble: id,\"name\n1,a\n2,b\n", "id|name", "3|c"]
  expect found.items[1].is_header and found.items[1].line == 4
}

test "a long file with no header is set aside in pieces" {
  found = read_by(["price"], "id;item\n" + "1;x\n".repeat(300_000))
  expect rejections(found) == [(1, :no_header), (262_145, :continued)]
  expect found.items.map(item => item.raw.size) == [1_048_580, 151_428]
}

// Makes up a row that has the names `id` and `no`, or very nearly does.
fn near_header(edit rng: random.Rng) -> Text {
  ids = ["id", "id", " ID ", `"id"`, "'id'", `"id`]
  others = ["no", "no", "no", "no", `"No"`, "'no'", "x", `"x`, `"a\"b"`, `'a\'b'`, "\"\n\"", "Id"]
  var values = List.filled_by(rng.below(3), _ => others[rng.below(others.size)])
  values.insert(rng.below(values.size + 1), ids[rng.below(ids.size)])
  values.join(writer.any_separator(edit rng)) + ["\n", "\r\n", "\r"][rng.below(3)]
}

fn any_rows(edit rng: random.Rng) -> List<u8> {
  if rng.below(3) == 0 { helpers.noisy_file(edit rng) } else { helpers.close_table(edit rng) }
}

test "any file, with any options and chunks, is read by name as the plain versions read it" (
  seed: u64,
) {
  var rng = random.new(seed)
  for _ in 0..10 {
    var file = any_rows(edit rng)
    file.truncate(rng.below(1 << rng.below(6)))
    for _ in 0..1 + rng.below(2) {
      file.extend(["\n", "\n", ""][rng.below(3)] + near_header(edit rng))
      file.extend(any_rows(edit rng))
    }

    names = bytes_of(["Id", "no "][..1 + rng.below(2)])
    (sample_size, limit) = (1 + rng.below(1 << rng.below(10)), rng.below(20))
    options = Options { sample_size, max_field_size: limit, names }
    expect_plain_outcome(file, options, helpers.chunk_sizes(edit rng))

    noted = helpers.with_notes(file, edit rng)
    options_with_comments = Options { ..options, comments: true }
    expect_plain_outcome(noted, options_with_comments, helpers.chunk_sizes(edit rng))
  }
}

test "a table's values come back under their names, whatever title it has" (seed: u64) {
  var rng = random.new(seed)
  for _ in 0..10 {
    rows = writer.table_with_apostrophes(edit rng).filter(row => row[0] != "short")
    width = rows[0].size
    var order = List.filled_by(width, at => at)
    rng.shuffle(edit order)
    order.truncate(1 + rng.below(width))

    header = List.filled_by(width, at => "name {at}")
    style = writer.Style { separator: writer.any_separator(edit rng), quote: `"`, escape: `"` }
    title = ["", "Sales, May\n", "\"Stock\n\n", "a;b\tc,d\n".repeat(100)][rng.below(4)]
    options = Options { names: order.map(at => copy header[at].bytes) }
    found = read_in_chunks(title + writer.write([header] + rows, style), options)
    expect found.rows == ([header] + rows).map(row => order.map(at => row[at]))
  }
}

test "a header that has a row stays the header, whatever comes below" (seed: u64) {
  var rng = random.new(seed)
  for _ in 0..20 {
    (separator, width) = (writer.any_separator(edit rng), 2 + rng.below(3))
    title = ["", "Sales, May\n", "\n", "a;b\tc,d\n"][rng.below(4)]
    header = ["id", "no", "x", "y"][..width].join(separator) + "\n"
    gap = ["", "\n", "short\n", "#\n"][rng.below(4)].repeat(rng.below(3))

    // Under another separator, this row may be a header itself.
    last = ["1", ["a", "id", "no"].join(writer.other_separator(separator, edit rng))][rng.below(2)]
    row = "1{separator}".repeat(width - 1) + last + "\n"

    var file = concat([title, header, gap, row])
    for _ in 0..rng.below(3) {
      file.extend(concat([any_rows(edit rng), "\n", near_header(edit rng)]))
    }

    file.extend(any_rows(edit rng))
    names = bytes_of(["id", "no"][..1 + rng.below(2)])
    found = read_in_chunks(file, Options { names, comments: rng.below(2) == 0 })
    expect found.items.first_where(item => item.is_header)?.offset == title.size
  }
}
