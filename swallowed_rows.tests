// Reads whole files, to test which records are marked as doubtful.

import random
import ./helpers { Kept, describe }
import ./outcomes { Outcome, expect_plain_outcome, read_in_chunks }
import ./tablesniff { Options }
import ./writer { Style }

fn marks(items: [Kept]) -> List<Bool> { items.map(item => item.is_doubtful) }

test "rows that a stray swallowed up to an inch mark are one doubtful record" {
  middle = "2,nut,3\n".repeat(each(1, 50_000))
  items = read_in_chunks("id,item,size\n1,\"bolt,2\n{middle}3,pipe,5\"\n4,x,5\n").items
  expect describe(items) == ["id|item|size", "1|bolt,2\n{middle}3,pipe,5", "4|x|5"]
  expect marks(items) == [false, true, false] and items[1].line == 2
}

test "an address isn't doubtful if only half of its lines look like rows" {
  items = read_in_chunks("id,address,zip\n1,\"Flat 2\nHigh St, Leeds\",LS1\n2,x,y\n").items
  expect marks(items) == [false, false, false]
}

test "an empty line, a short one and a quoted separator don't hide swallowed rows" {
  file = "id;item;size\n1;\"a;b\";\"bolt\n2;nut;3\n\n3;x\n4;pipe;5\"\n5;x;5\n"
  expect marks(read_in_chunks(file).items) == [false, true, false]
}

test "lines that are wider than the table make only the first row doubtful" {
  Outcome { dialect, items, .. } = read_in_chunks("id,\"item,size\n1,nut,3\n2,pipe,5\"\n3,x,5\n")
  expect dialect.columns == 2 and marks(items) == [true, false]
  expect marks(read_in_chunks("id,note\n1,\"a,b\nc,d,e\"\n2,x\n").items) == [false, false, false]
}

test "good rows are never merged without a mark, wherever the two quotes are" (seed: u64) {
  var rng = random.new(seed)
  (separator, width) = (writer.any_separator(edit rng), 2 + rng.below(4))
  var rows = [writer.header(width)] + List.filled(2 + rng.below(10), List<Text>.filled(width, "x"))
  first = 1 + rng.below(rows.size - 2)
  last = first + 1 + rng.below(rows.size - first - 1)
  (opening, closing) = (rng.below(width), rng.below(width))
  rows[first][opening] = `"bolt`
  rows[last][closing] = `5"`

  // The sample is just the header, so that the merged record can't skew `columns`.
  file = rows.map(row => row.join(separator)).join(["\n", "\r\n", "\r"][rng.below(3)])
  items = read_in_chunks(file, Options { sample_size: 10 }, helpers.chunk_sizes(edit rng)).items
  expect marks(items) == List.filled_by(rows.size - (last - first), at => at == first)
}

test "records of several lines are marked as the plain reader marks them" (seed: u64) {
  var rng = random.new(seed)
  for _ in 0..20 {
    separator = writer.any_separator(edit rng)
    (quote, escape) = [(`"`, `"`), (`"`, "\\"), ("'", "'"), ("'", "\\")][rng.below(4)]
    rows = writer.table_with_lines(edit rng, separator)
    file = writer.write(rows, Style { separator, quote, escape, quotes_everything: true })
    expect_plain_outcome(
      file.bytes[..file.size - rng.below(2)],
      Options {},
      helpers.chunk_sizes(edit rng),
    )
  }
}
