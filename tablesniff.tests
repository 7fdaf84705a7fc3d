// Tests the reader's calls, and that it makes no difference how a file is cut into chunks.

import random
import ./helpers { Kept, chunks_of, describe, keep }
import ./outcomes { Outcome, drain, expect_plain_outcome, read_in_chunks }

test "a small file is read under its own dialect" {
  Outcome { dialect, items, .. } = read_in_chunks("id;note\n1;\"a;\nb\"\n2;\"oops\n3;1,5\n")
  expect dialect == Dialect { separator: :semicolon, quoting: :double, columns: 2 }
  expect describe(items) == ["id|note", "1|a;\nb", "never_closed: 2;\"oops\n", "3|1,5"]
}

test "an empty file has no items" { expect read_in_chunks("").items.is_empty() }

test "nothing is delivered until the sample is in, and then records stream" {
  var reader = Reader(Options { sample_size: 4 }), items = List<Kept>()
  reader.push("a\tb\n1\t2")
  expect reader.dialect() is none and not reader.advance() and reader.item() is none
  reader.push("\n3")
  expect reader.dialect()?.separator == :tab
  drain(edit reader, edit items)
  expect describe(items) == ["a|b", "1|2"]
}

test "the chunks don't change how soon the dialect and each item come" (seed: u64) {
  var rng = random.new(seed)
  file = helpers.noisy_file(edit rng)
  options = Options { sample_size: 1 + rng.below(20), max_field_size: rng.below(30) }

  var reader = Reader(options), items = List<Kept>(), size = 0
  for chunk in chunks_of(file, helpers.chunk_sizes(edit rng)) {
    reader.push(chunk)
    drain(edit reader, edit items)
    size += chunk.size

    var at_once = Reader(options), its_items = List<Kept>()
    at_once.push(file[..size])
    drain(edit at_once, edit its_items)
    expect reader.dialect() == at_once.dialect() and items == its_items
  }
}

test "a chunk is refused after the end, and changes nothing" {
  var reader = Reader(Options {}), items = List<Kept>()
  reader.push("a,b")
  reader.finish()
  reader.finish()
  expect reader.push("c") fails :already_finished
  drain(edit reader, edit items)
  expect describe(items) == ["a|b"]
}

test "chunk sizes change neither the dialect nor the items, and no byte is lost" (seed: u64) {
  var rng = random.new(seed)
  file = helpers.noisy_file(edit rng)
  options = Options { sample_size: 1 + rng.below(40), max_field_size: rng.below(60) }
  whole = read_in_chunks(file, options)
  expect read_in_chunks(file, options, helpers.chunk_sizes(edit rng)) == whole
  expect read_in_chunks(file, options, List.filled(file.size, u8(1))) == whole
  expect whole.items.flat_map(item => item.raw) == file
}

test "a reader may be drained late or in part" (seed: u64) {
  var rng = random.new(seed)
  file = helpers.noisy_file(edit rng)
  options = Options { sample_size: 4, max_field_size: 20 }

  var reader = Reader(options), items = List<Kept>()
  for chunk in chunks_of(file, helpers.chunk_sizes(edit rng)) {
    has_item = rng.below(3) == 0 and reader.advance()
    reader.push(chunk)
    if has_item { items.push(keep(try reader.item())) }
  }

  reader.finish()
  drain(edit reader, edit items)
  expect items == read_in_chunks(file, options).items
}

test "any file, with any options and chunks, is read as the plain versions read it" (seed: u64) {
  var rng = random.new(seed)
  for file in [helpers.noisy_file(edit rng), helpers.close_table(edit rng)] {
    for _ in 0..20 {
      options = Options {
        sample_size: 1 + rng.below(1 << rng.below(7)),
        max_field_size: rng.below(20),
      }

      expect_plain_outcome(file, options, helpers.chunk_sizes(edit rng))
    }
  }
}
