import ./helpers { Kept, chunks_of, describe, keep }

const commas = Syntax { separator: :comma, quoting: :double, max_field_size: 32 }

fn drain(edit splitter: Splitter, edit items: List<Kept>) {
  while splitter.advance() {
    items.push(keep(splitter.item() else panic("there's an item")))
  }
}

fn split(file: [u8], rules: Syntax = commas, chunk_sizes: [u8] = []) -> List<Kept> {
  var splitter = Splitter(rules, []), items = List<Kept>()
  for chunk in chunks_of(file, chunk_sizes) {
    splitter.push(chunk)
    drain(edit splitter, edit items)
  }

  splitter.finish()
  drain(edit splitter, edit items)
  items
}

expect split("").is_empty()
expect describe(split("a,b\n1,2")) == ["a|b", "1|2"]
expect describe(split("a,b\n\n1\n1,2,3\n")) == ["a|b", "", "1", "1|2|3"]
expect describe(split("a,b\n1,\"x\n2,y\n")) == ["a|b", "never_closed: 1,\"x\n", "2|y"]

test "values come without their quotes and escapes" {
  expect describe(split("\"a,\"\"b\"\"\",5\"\" c\n\"d\",e\n")) == [`a,"b"|5"" c`, "d|e"]
  expect describe(split(`'it\'s',a\b`, Syntax { ..commas, quoting: :single_backslash }))
    == [`it's|a\b`]
}

test "an item says where it begins" {
  items = split("a,b\r\n\"x\ny\r\nz\r\",1\r\"2,3\n4,5", chunk_sizes: [4, 7, 1])
  expect items.map(item => (item.offset, item.line)) == [(0, 1), (5, 2), (17, 6), (22, 7)]
}

test "a record is delivered as soon as its line break has arrived" {
  var splitter = Splitter(commas, [])
  splitter.push("a,b")
  expect not splitter.advance() and splitter.item() is none
  splitter.push("\nc")
  expect splitter.advance() and splitter.item()?.raw == "a,b\n".bytes
  expect not splitter.advance() and splitter.item() is none
}

test "delivered bytes aren't kept" {
  var splitter = Splitter(commas, []), items = List<Kept>()
  for _ in 0..1000 {
    splitter.push("a,b\n1,")
    drain(edit splitter, edit items)
    expect splitter.buffer.size <= 16
  }
}
