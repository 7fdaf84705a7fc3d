// The grammar leaves no choice about a row's fields.

part of grammar

pub proof fn counts_fields(
  fields: [Field],
  from: Int,
  rest: [u8],
  begins_file: Bool,
  syntax: Syntax,
) {
  require 0 <= from < fields.size, are_all_fields(fields, rest, begins_file, syntax)
  claim field_count(rest, fields[from].written_start(), syntax) == fields.size - from
  decreases fields.size - from

  if from + 1 < fields.size { counts_fields(fields, from + 1, rest, begins_file, syntax) }
}

pub proof fn fields_are_unique(
  a: [Field],
  b: [Field],
  rest: [u8],
  begins_file: Bool,
  syntax: Syntax,
) {
  require are_all_fields(a, rest, begins_file, syntax), are_all_fields(b, rest, begins_file, syntax)
  claim a == b

  counts_fields(a, 0, rest, begins_file, syntax)
  counts_fields(b, 0, rest, begins_file, syntax)
  first_fields_are_unique(a, b, a.size, rest, begins_file, syntax)
}

proof fn first_fields_are_unique(
  a: [Field],
  b: [Field],
  count: Int,
  rest: [u8],
  begins_file: Bool,
  syntax: Syntax,
) {
  require are_first_fields(a, rest, begins_file, syntax),
    are_first_fields(b, rest, begins_file, syntax)
  require 0 <= count <= min(a.size, b.size)
  claim every i in 0..count { a[i] == b[i] }
  decreases count

  if count > 0 {
    first_fields_are_unique(a, b, count - 1, rest, begins_file, syntax)
  }
}
