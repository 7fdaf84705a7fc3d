// Reads files that begin with a UTF-16 byte order mark, or nearly do.

import random
import ./helpers
import ./items { Reason }
import ./outcomes { Outcome, expect_plain_outcome, read_in_chunks }
import ./tablesniff { Dialect, Options }
import ./writer

test "Excel's Unicode text is set aside whole" {
  file = writer.utf16(each("id\tname\r\n1\tAnn\r\n", ""), each(false, true))
  Outcome { dialect, items, .. } =
    read_in_chunks(file, Options {}, List.filled(each(0, file.size), u8(1)))
  expect dialect == Dialect { separator: :comma, quoting: :double, columns: 1 }
  expect items is [stretch] and stretch.rejection == :utf16
  expect items[0].offset == 0 and items[0].line == 1 and items[0].raw == file
}

test "half of a UTF-16 mark, or one that isn't at the start, is ordinary bytes" {
  (low, high) = (List<u8>.filled(1, 0xFE), List<u8>.filled(1, 0xFF))
  file = each(concat([high, "a,b\n1,2\n"]), concat(["a,b\n", high, low, "1,2\n"]))
  expect read_in_chunks(file).items.map(item => item.values.size) == [2, 2]
}

test "whatever follows a UTF-16 mark is set aside, in pieces that don't grow with it" (seed: u64) {
  var rng = random.new(seed)
  file = writer.utf16("", each(false, true)) + helpers.noisy_file(edit rng)
  options = Options { sample_size: 1 + rng.below(40), max_field_size: rng.below(60) }
  found = read_in_chunks(file, options, helpers.chunk_sizes(edit rng))
  expect found.items.flat_map(item => item.raw) == file
  for at, item in found.items {
    expect item.rejection == if at == 0 { Reason.utf16 } else { Reason.continued }
    expect item.raw.size <= max(options.max_field_size, 2)
  }

  expect found.dialect == read_in_chunks("", options).dialect
  expect read_in_chunks(file, options, List.filled(each(0, file.size), u8(1))) == found
}

test "any two bytes that a UTF-16 mark could have are read as the plain versions read them" (
  seed: u64,
) {
  var rng = random.new(seed)
  opening: List<u8> = [each(0xFE, 0xFF), each(0xFE, 0xFF)]
  options = Options { sample_size: 1 + rng.below(8), max_field_size: rng.below(8) }
  expect_plain_outcome(
    opening + helpers.noisy_file(edit rng),
    options,
    helpers.chunk_sizes(edit rng),
  )
}
