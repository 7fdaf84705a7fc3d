const commas = Syntax {
  separator: :comma,
  quoting: :double,
  max_field_size: 100,
  has_comments: false,
}

fn whole(file: [u8]) -> Score {
  score(Sample { bytes: file, size: file.size, ending: :end_of_file }, commas)
}

test "rows of one width earn all the points" {
  found = whole("a,b,c\n\n1,\"2\n2\",3\n")
  expect found.points == 100.0 and found.columns == 3
  expect found.rows == 2 and found.quoted_rows == 1 and found.damaged_rows == 0
}

test "a ragged row costs more than a damaged one, and a ragged first row costs most" {
  expect whole("a,b\n1,\"2\n3,4\n5,6\n").points == 96.25
  expect whole("a,b\n1\n3,4\n5,6\n").points == 81.25
  expect whole("a\n1,2\n3,4\n5,6\n").points == 56.25
}

test "a file has one column if its first row and most others do" {
  expect whole("name\nAnn\nDoe, Jo\n").columns == 1
  expect whole("title\na,b\n").columns == 2
  expect whole("a,b\n1\n2\n3\n").columns == 2
  expect whole(each("", "\n\n")) == Score { syntax: commas }
}

test "a row that begins in the sample is read to its end, and later rows aren't read" {
  expect score(Sample { bytes: "a,b\n1,\"2\n", size: 5, ending: :open }, commas) fails Unsettled {}
  found = score(Sample { bytes: "a,b\n1,\"2\n\"\nx\n\"", size: 5, ending: :open }, commas)
  expect found.rows == 2 and found.points == 100.0
}

fn cut_off(bytes: [u8]) -> Score { score(Sample { bytes, size: 5, ending: :cut_off }, commas) }

test "a row that's cut short is left out" {
  expect cut_off("a,b\n" + each("1", "1,2,3", "1,\"2\n3", "1,\"2\"")) == whole("a,b\n")
}

test "a row that's cut short is scored if no row before it was" {
  expect cut_off(each("", "\n\r\n") + "1,2,3") == whole("1,2,3")
}

test "a row isn't cut short if its line break has begun, or if the file ends with it" {
  expect cut_off("a,b\n1" + each("\n", "\r")).rows == 2 and whole("a,b\n1").rows == 2
}

expect is_plain_value(each("", "it's", "1,50", "1.200,50 kr", "Doe, Jo, Dr"))
expect not is_plain_value(each("a,b", "1,2,3", "a, b,c", "a,", "a;b", "a\tb", `"a`, `a"`))
