// What follows from being faithful to a file.

part of faithful

// The grammar leaves no choice about an item's values or its mark.
pub proof fn has_one_meaning(
  a: Item,
  b: Item,
  rest: [u8],
  columns: Int,
  table_start: Int,
  syntax: Syntax,
) {
  require is_faithful(a, rest, columns, table_start, syntax)
  require is_faithful(b, rest, columns, table_start, syntax)
  require a.offset == b.offset, a.raw == b.raw, a.rejection == b.rejection
  claim have_same_values(a, b) and a.is_doubtful == b.is_doubtful

  prove every first: [Field] {
    every second: [Field] {
      if grammar.are_all_fields(first, rest, a.offset == 0, syntax)
          and grammar.are_all_fields(second, rest, a.offset == 0, syntax) {
        first == second
      }
    }
  } by {
    grammar.fields_are_unique(first, second, rest, a.offset == 0, syntax)
  }
}
