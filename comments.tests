// Reads files that have comment lines, through the calls that C++ makes.

import random
import ./helpers { bytes_of, describe }
import ./outcomes { Outcome, expect_plain_outcome, read_both_ways, read_in_chunks }
import ./tablesniff { Dialect, Options }
import ./writer

fn read_noted(file: [u8], names: [Str] = [], sample_size: Int = 64 << 10) -> Outcome {
  read_both_ways(file, Options { sample_size, names: bytes_of(names), comments: true })
}

const two_by_semicolons = Dialect { separator: :semicolon, quoting: :double, columns: 2 }

test "comments don't pick the separator, but are rows with the option off" {
  file = "# by x, v1\n# a, b\n# c, d\nt;v\n1;2\n# end"
  found = read_noted(file)
  expect found.dialect == two_by_semicolons
  expect describe(found.items) == [
    "comment: # by x, v1\n",
    "comment: # a, b\n",
    "comment: # c, d\n",
    "t|v",
    "1|2",
    "comment: # end",
  ]
  expect found.items[5].line == 6 and found.items[5].offset == 33

  off = read_both_ways(file, Options {})
  expect off.dialect.separator == :comma
  expect describe(off.items) == ["# by x| v1", "# a| b", "# c| d", "t;v", "1;2", "# end"]
}

test "a quote in a comment swallows nothing, and starts no recovery" {
  last = each("2,5", `2,5"`)
  expect describe(read_noted("id,size\n# old,\"pipe\n1\n{last}\n").items)
    == ["id|size", "comment: # old,\"pipe\n", "1", last.replace(",", "|")]
}

test "only a line's first byte makes it a comment, even if it's as wide as the table" {
  expect describe(read_noted("id,color\n1,#fff\n #2,red\n\"#3\",blue\n#4,green\n").items)
    == ["id|color", "1|#fff", " #2|red", "#3|blue", "comment: #4,green\n"]
}

test "a comment is never the header" {
  found = read_noted("#,id,name\nStock\nid;name\n#1;a\n2;b\n", ["id", "name"])
  expect found.dialect == two_by_semicolons
  expect describe(found.items)
    == ["preamble: #,id,name\nStock\n", "id|name", "comment: #1;a\n", "2|b"]
  expect found.items[1].is_header and found.items[1].line == 3
}

test "comments above the header are a preamble, even if nothing else is" {
  expect describe(read_noted("# x\nid,name\n1,a\n", ["id"]).items)
    == ["preamble: # x\n", "id|name", "1|a"]
}

test "a name that's only in comments is missing" {
  file = "#,id,name\n1,2,a\n"
  found = read_noted(file, ["id", "name"])
  expect describe(found.items) == ["no_header: {file}"]
  expect not found.has_header and found.missing == ["id", "name"]
}

test "a quote in a comment doesn't hide the header" {
  found = read_noted("#,\"x\nid,size\n1,5\"\n", ["size"])
  expect describe(found.items) == ["preamble: #,\"x\n", "id|size", `1|5"`]
}

test "a comment is no record or wrong width in a table of one column" {
  expect describe(read_noted("id\n#1\n#2,3\n\n4\n", each(["id"][..], [])).items)
    == ["id", "comment: #1\n", "comment: #2,3\n", "", "4"]
}

test "a comment doesn't end a recovery" {
  expect describe(read_noted("id,item,size\n1,\"bolt,2\n#2,x,3\n3,nut,4\n# end\n").items)
    == ["id|item|size", "never_closed: 1,\"bolt,2\n#2,x,3\n", "3|nut|4", "comment: # end\n"]
}

test "a byte order mark goes with a comment, but only at the file's start" {
  found = read_noted("\u{FEFF}# x\r\n#\ra;b\r\n")
  expect found.dialect == two_by_semicolons
  expect describe(found.items) == ["comment: \u{FEFF}# x\r\n", "comment: #\r", "a|b"]
  expect found.items[2].line == 3
  expect describe(read_noted("#\n\u{FEFF}#\n").items) == ["comment: #\n", "\u{FEFF}#"]
}

test "a file of nothing but comments has an empty file's dialect" {
  found = read_noted("#a;b;c\n")
  expect found.dialect == Dialect { separator: :comma, quoting: :double, columns: 1 }
  expect describe(found.items) == ["comment: #a;b;c\n"]
}

test "UTF-16 is set aside whole, comments and all" {
  file = writer.utf16("# x\n", each(false, true))
  expect read_noted(file).items is [stretch] and stretch.rejection == :utf16 and stretch.raw == file
}

test "comments use up the sample's bytes" {
  expect read_noted("# x\na;b\n", sample_size: 5).dialect == two_by_semicolons
  expect read_noted("# x\na;b\n", sample_size: 4).dialect == read_noted("").dialect
}

test "a comment that's cut short isn't scored, even if no row before it was" {
  options = Options { sample_size: 4, max_field_size: 4, comments: true }
  expect read_both_ways("#" + "a;".repeat(20), options).dialect == read_noted("").dialect
}

test "a # line in a properly quoted field is kept, even if a stray opened the field" {
  expect describe(read_noted("id,item\n1,\"bolt\n# 5\"\n2,nut\n").items)
    == ["id|item", "1|bolt\n# 5", "2|nut"]
}

test "a quote on a # line can decide the reason of a stray above it" {
  found = read_noted("id,item\n1,\"bolt\n# \"x\"\n2,nut\n")
  expect describe(found.items) == ["id|item", "text_after_quote: 1,\"bolt\n# \"x\"\n", "2|nut"]
  expect found.items.map(item => item.line) == [1, 2, 4]
}

fn doubtful_lines(found: Outcome) -> List<Int> {
  found.items.filter(item => item.is_doubtful).map(item => item.line)
}

test "a comment, a blank line or a preamble doesn't hide the rows that the first one swallowed" {
  merged = "id,\"item,size\n1,bolt,2\n2,pipe,5\"\n"
  noted = read_noted("# x\n" + merged)
  expect noted.items.map(item => item.rejection) == [:comment, none]
  expect doubtful_lines(noted) == [2]
  expect doubtful_lines(read_noted(each("\n", "\u{FEFF}\r\n") + merged)) == [2]

  named = read_noted("Stock\n" + merged, ["id"])
  expect doubtful_lines(named) == [2] and named.items[1].is_header
}

test "# lines inside a record count against its mark" {
  (above, below) = ("id,item\n1,\"bolt\n", "2,pipe 5\"\n3,x\n")
  noted = read_noted(above + "# page 1\n# page 2\n" + below)
  expect describe(noted.items) == ["id|item", "1|bolt\n# page 1\n# page 2\n2,pipe 5", "3|x"]
  expect doubtful_lines(noted) == []
  expect doubtful_lines(read_noted(above + below)) == [2]
}

test "wider lines don't make a record doubtful below the first row, even if that's damaged" {
  first = each("id,note\n", "\"id\"x,note\n")
  expect doubtful_lines(read_noted("# x\n{first}1,\"a,b\nc,d,e\"\n2,x\n")) == []
}

test "any file with # lines is read as the plain versions read it, with the option on or off" (
  seed: u64,
) {
  var rng = random.new(seed)
  for rows in [helpers.noisy_file(edit rng), helpers.close_table(edit rng)] {
    for _ in 0..10 {
      file = helpers.with_notes(rows, edit rng)
      options = Options {
        sample_size: 1 + rng.below(1 << rng.below(10)),
        max_field_size: rng.below(20),
        comments: rng.below(4) > 0,
      }

      expect_plain_outcome(file, options, helpers.chunk_sizes(edit rng))
    }
  }
}

test "whatever comments a table has between its rows, it has the same dialect and values" (
  seed: u64,
) {
  var rng = random.new(seed)
  for _ in 0..10 {
    style = writer.Style { separator: writer.any_separator(edit rng), quote: `"`, escape: `"` }
    rows = writer.table_with_lines(edit rng, style.separator)
    var file = List<u8>(), notes = List<List<u8>>()
    for row in rows {
      for _ in 0..rng.below(3) {
        text = helpers.noisy_file(edit rng).filter(byte => byte is not '\r' | '\n')
        notes.push(concat(["#", text, "\n"]))
        file.extend(notes[notes.size - 1])
      }

      file.extend(writer.write([row], style))
    }

    found = read_in_chunks(file, Options { comments: true }, helpers.chunk_sizes(edit rng))
    bare = read_in_chunks(writer.write(rows, style), Options {})
    expect found.dialect == bare.dialect
    expect found.items.filter(item => item.rejection == :comment).map(item => item.raw) == notes
    expect describe(found.items.filter(item => item.rejection != :comment)) == describe(bare.items)
  }
}

test "opening comments and blank lines never change which records are doubtful" (seed: u64) {
  var rng = random.new(seed)
  for _ in 0..20 {
    style = writer.Style { separator: writer.any_separator(edit rng), quote: `"`, escape: `"` }
    var rows = writer.table_with_lines(edit rng, style.separator)
    names = bytes_of(["id"][..rng.below(2)])
    if not names.is_empty() { rows[0].insert(0, "id") }

    file = ["", "", "\"a\"b\n"][rng.below(3)] + writer.write(rows, style)
    lines = ["\n", "\r\n", "#\n", "# a,b\r", "#,\"a\n"]
    opening = List.filled_by(1 + rng.below(3), _ => lines[rng.below(lines.size)]).join("")
    (mark, options) = (["", "\u{FEFF}"][rng.below(2)], Options { names, comments: true })
    bare = read_in_chunks(mark + file, options)
    found = read_in_chunks(mark + opening + file, options, helpers.chunk_sizes(edit rng))
    expect found.dialect == bare.dialect
    expect doubtful_values(found) == doubtful_values(bare)
  }
}

fn doubtful_values(found: Outcome) -> List<Text> {
  describe(found.items.filter(item => item.is_doubtful))
}
