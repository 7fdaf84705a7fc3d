import random
import ./helpers { Kept, chunks_of, describe, keep }
import ./model

const commas = Syntax {
  separator: :comma,
  quoting: :double,
  max_field_size: 32,
  has_comments: false,
}

fn drain(edit splitter: Splitter, edit items: List<Kept>) {
  while splitter.advance() {
    items.push(keep(splitter.item() else panic("there's an item")))
  }
}

// Splits a file whose rows should have two fields.
fn split(file: [u8], rules: Syntax = commas, chunk_sizes: [u8] = []) -> List<Kept> {
  var splitter = Splitter(rules, 2, []), items = List<Kept>()
  for chunk in chunks_of(file, chunk_sizes) {
    splitter.push(chunk)
    drain(edit splitter, edit items)
  }

  splitter.finish()
  drain(edit splitter, edit items)
  items
}

expect split("").is_empty()
expect describe(split("a,b\n1,2")) == ["a|b", "1|2"]
expect describe(split("a,b\n\n1\n1,2,3\n")) == ["a|b", "", "1", "1|2|3"]
expect describe(split("a,b\n1,\"x\n2,y\n")) == ["a|b", "never_closed: 1,\"x\n", "2|y"]

test "values come without their quotes and escapes" {
  expect describe(split("\"a,\"\"b\"\"\",5\"\" c\n\"d\",e\n")) == [`a,"b"|5"" c`, "d|e"]
  expect describe(split(`'it\'s',a\b`, Syntax { ..commas, quoting: :single_backslash }))
    == [`it's|a\b`]
}

test "an item says where it begins" {
  items = split("a,b\r\n\"x\ny\r\nz\r\",1\r\"2,3\n4,5", chunk_sizes: [4, 7, 1])
  expect items.map(item => (item.offset, item.line)) == [(0, 1), (5, 2), (17, 6), (22, 7)]
}

test "a record is delivered as soon as its line break has arrived" {
  var splitter = Splitter(commas, 2, [])
  splitter.push("a,b")
  expect not splitter.advance() and splitter.item() is none
  splitter.push("\nc")
  expect splitter.advance() and splitter.item()?.raw == "a,b\n".bytes
  expect not splitter.advance() and splitter.item() is none
}

// Returns how many bytes have arrived when each item is delivered, if they come one at a time and
// the file never ends.
fn delivery_times(file: [u8]) -> List<Int> {
  var splitter = Splitter(commas, 2, []), times = List<Int>()
  for at in 0..file.size {
    splitter.push(file[at..at + 1])
    while splitter.advance() { times.push(at + 1) }
  }

  times
}

test "only a CR waits for the byte after it" {
  expect delivery_times("a\nb\r\nc\rd\r") == [2, 5, 8]
}

test "a stretch is delivered as soon as its end is known" {
  // That takes the row after it, or the byte that puts its quote over the limit.
  expect delivery_times("\"a\"b,1\nx\n2,y\n3,z") == [13, 13]
  expect delivery_times("\"a\n" + "2,y\n".repeat(8)) == List.filled(8, 34) + [35]

  // One that's over the limit has no room for more, so it doesn't wait for another row.
  expect delivery_times("\"" + "a".repeat(40) + "\nx") == [42]
}

test "delivered bytes aren't kept" {
  var splitter = Splitter(commas, 2, []), items = List<Kept>()
  for _ in 0..1000 {
    splitter.push("a,b\n1,")
    drain(edit splitter, edit items)
    expect splitter.buffer.size <= 16
  }
}

test "the rows that a stray quote swallowed are recovered" {
  expect describe(split("1,\"x\n2,y\n3,\"z,\"\n")) == ["text_after_quote: 1,\"x\n", "2|y", "3|z,"]

  items = describe(split("1,\"x\n" + "2,y\n".repeat(20)))
  expect items == ["too_long: 1,\"x\n"] + List<Text>.filled(20, "2|y")
}

test "the rest of a broken field is set aside with it" {
  expect describe(split("1,\"one\ntwo\n\na, b, c\n2,y\n3\n"))
    == ["never_closed: 1,\"one\ntwo\n\na, b, c\n", "2|y", "3"]
  expect describe(split("1,\"one\ntwo")) == ["never_closed: 1,\"one\ntwo"]
}

test "a broken field's last line isn't a row, even if it's as wide as one" {
  expect describe(split("1,\"a \"b\" c\nd, e\"\n2,y\n"))
    == ["text_after_quote: 1,\"a \"b\" c\nd, e\"\n", "2|y"]
}

test "a column of inches doesn't stop a recovery" {
  expect describe(split("\"a \"b\" c\",4\"\nd,5\"\n"))
    == ["text_after_quote: \"a \"b\" c\",4\"\n", `d|5"`]
  expect describe(split("\"a\"b,4\nc,5\"\nd,6\"\n"))
    == ["text_after_quote: \"a\"b,4\nc,5\"\n", `d|6"`]
}

test "a recovery follows a file whose rows have changed width" {
  expect describe(split("1,2,3\n\n4,\"5,6\n7,8,9\n"))
    == ["1|2|3", "", "never_closed: 4,\"5,6\n", "7|8|9"]
}

test "a record is doubted by the sample's width, and not by the latest record's" {
  items = split("1,2,3\n4,\"5,6\n7,8,9\"\n1,2,3\n4,\"5\n7,8\"")
  expect items.map(item => item.is_doubtful) == [false, false, false, true]
}

test "a rejected stretch is never doubtful" {
  expect split("\"a\"b,\"c\nd,e\nf,g\"\n") is [stretch]
    and stretch.rejection is not none
    and not stretch.is_doubtful
}

test "each damaged row begins a stretch of its own" {
  expect describe(split("1,\"x\n2,\"y\n3,z\n"))
    == ["text_after_quote: 1,\"x\n", "never_closed: 2,\"y\n", "3|z"]
}

test "a recovery never resumes inside a properly quoted field" {
  expect describe(split("\"x,\"a\nb,c\nd\"\n\"e\nf,g\nh\"\n2,y\n"))
    == ["text_after_quote: \"x,\"a\nb,c\nd\"\n\"e\nf,g\nh\"\n", "2|y"]
}

test "a field that's far over the limit is set aside in pieces" {
  line = "nineteen characters\n"
  items = split("1,\"" + line.repeat(5) + "\"\n2,y\n")
  expect describe(items) == [
    "too_long: 1,\"" + line.repeat(2),
    "continued: " + line.repeat(2),
    "continued: " + line,
    "never_closed: \"\n",
    "2|y",
  ]
  expect items.map(item => item.line) == [1, 3, 5, 6, 7]
}

test "only a quote after a broken field's opening one can close it" {
  // The opening quote is alone on its line, or follows an inch mark or another broken field.
  first = each("1,\"\na \"b\" c\n", "5\",\"a \"b\" c\n", "\"5\" nail\",\"a \"b\" c\n")
  expect describe(split(first + "d, e\"\n2,y\n")) == ["text_after_quote: {first}d, e\"\n", "2|y"]
}

test "a field whose writer didn't escape its quotes is set aside whole, and alone" (seed: u64) {
  var rng = random.new(seed)
  before = ["1", `5"`, `"a,b"`, `""`, `"5" nail"`][rng.below(5)]
  opening = ["a \"b\" c", "\na \"b\" c", "\n\n\"b\" c", "a, b \"c\" d"][rng.below(4)]
  middle = List.filled_by(rng.below(3), _ => ["\n", "e\n", "e, f, g\n"][rng.below(3)]).join("")
  ending = ["h", "h, i", "h, i, j", ""][rng.below(4)]
  broken = "{before},\"{opening}\n{middle}{ending}\"\n"

  items = split(broken + "2,\"y\"\n3,4\"\n")
  expect items.filter(item => item.rejection is not none).flat_map(item => item.raw) == broken.bytes
  expect describe(items.filter(item => item.rejection is none)) == ["2|y", `3|4"`]
}

// Splits a file whose header, if it has one, has two fields.
fn split_under(heading: Heading, file: [u8], rules: Syntax = commas) -> List<Kept> {
  require if heading is :at(header_at) { header_at <= file.size }

  var splitter = Splitter(rules, 2, copy file, heading), items = List<Kept>()
  splitter.finish()
  drain(edit splitter, edit items)
  items
}

test "all that's above the header is one stretch, whatever its size and its strays" {
  title = "\"a\"b\n1,2\n" + "x\n".repeat(each(0, 40))
  items = split_under(:at(title.size), title + "a,b\"\na,b\"\n")
  expect describe(items) == ["preamble: {title}", `a|b"`, `a|b"`]
  expect items.map(item => item.is_header) == [false, true, false]
}

test "a row of another width is a stretch of its own, and starts no recovery" {
  expect describe(split_under(:at(0), "a,b\n1,2,3\n1,2,3\n\r\n\"\"\n \n1,2\"\n")) == [
    "a|b",
    "wrong_width: 1,2,3\n",
    "wrong_width: 1,2,3\n",
    "blank: \r\n",
    "wrong_width: \"\"\n",
    "wrong_width:  \n",
    `1|2"`,
  ]
}

test "below a header, a recovery only ends at a row of its width" {
  expect describe(split_under(:at(0), "a,b\n1,2,3\n4,\"5\n\n6,7,8\n1,2\n"))
    == ["a|b", "wrong_width: 1,2,3\n", "never_closed: 4,\"5\n\n6,7,8\n", "1|2"]
}

test "a file with no header is set aside in pieces of whole rows, which strays don't end" {
  piece = "1,\"a\"b\n" + "2,\"x\ny\"\n".repeat(4)
  expect describe(split_under(:absent, piece + piece + "1,2"))
    == ["no_header: {piece}", "continued: {piece}", "continued: 1,2"]
  expect split_under(:absent, "").is_empty()
}

const with_comments = Syntax { ..commas, has_comments: true }

test "each comment is a stretch of its own, however long, and starts no recovery" {
  long = "#" + "x".repeat(40) + "\n"
  expect describe(split("#a,b\n#,\"c\n1\n{long}2,d\"\n#", with_comments))
    == ["comment: #a,b\n", "comment: #,\"c\n", "1", "comment: {long}", `2|d"`, "comment: #"]
}

test "a comment doesn't change which rows are plausible" {
  expect describe(split("1,2,3\n#,,,\n\"x\n1,2,3,4\n4,5,6\n", with_comments))
    == ["1|2|3", "comment: #,,,\n", "never_closed: \"x\n1,2,3,4\n", "4|5|6"]
}

test "a comment goes with a stray's stretch, and its quotes neither close a field nor open one" {
  broken = "1,\"a \"b\" c\n#d,e\"\nf,g\"\n#,\"h\n"
  expect describe(split(broken + "2,5\"\n#\n", with_comments))
    == ["text_after_quote: {broken}", `2|5"`, "comment: #\n"]
}

test "a comment continues a stray's stretch that had no room for it" {
  broken = "\"" + "a".repeat(40) + "\n"
  expect describe(split(broken + "#a,b\n#\n1,2\n", with_comments))
    == ["too_long: {broken}", "continued: #a,b\n#\n", "1|2"]
}

test "a line of a properly quoted field is never a comment" {
  expect describe(split("1,\"a\n#b\n#c\"\n#d\n", with_comments)) == ["1|a\n#b\n#c", "comment: #d\n"]
}

test "a comment is only a stretch of its own below the header, if one was looked for" {
  file = "#x\na,b\n#1,2\n"
  expect describe(split_under(:at(3), file, with_comments))
    == ["preamble: #x\n", "a|b", "comment: #1,2\n"]
  expect describe(split_under(:absent, file, with_comments)) == ["no_header: {file}"]
}

fn expect_plain_split(file: [u8], rules: Syntax, chunk_sizes: [u8]) {
  plain = model.Rules {
    separator: rules.separator.byte,
    quote: rules.quoting.quote,
    escape: rules.quoting.escape,
    limit: rules.max_field_size,
    columns: 2,
    has_comments: rules.has_comments,
  }

  expect split(file, rules, chunk_sizes) == model.read_plainly(file, plain)
}

test "any file in any chunks, with or without # lines, is split as the plain reader splits it" (
  seed: u64,
) {
  var rng = random.new(seed)
  for separator in syntax.Separator.all {
    for quoting in Quoting.all {
      file = helpers.noisy_file(edit rng)
      rules = Syntax { separator, quoting, max_field_size: rng.below(40), has_comments: false }
      expect_plain_split(file, rules, helpers.chunk_sizes(edit rng))

      noted = helpers.with_notes(file, edit rng)
      has_comments = rng.below(4) > 0
      expect_plain_split(noted, Syntax { ..rules, has_comments }, helpers.chunk_sizes(edit rng))
    }
  }
}
