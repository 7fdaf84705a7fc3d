import ./rows { Row }
import ./syntax { Syntax }

// Judges a record that has commas and double quotes.
fn doubts(raw: [u8], columns: Size = 3, allows_wider_lines: Bool = false) -> Bool {
  commas = Syntax { separator: :comma, quoting: :double, max_field_size: 100, has_comments: false }
  var row = Row()
  expect row.scan(raw, true, commas) == raw.size
  is_doubtful(raw, row.fields, Likeness { separator: :comma, columns, allows_wider_lines })
}

test "over half of the lines have to look like rows" {
  expect doubts("1,\"a,b\n2,c,d\"\n") and not doubts("1,\"a\n2,c,d\"\n")
  expect doubts("1,\"a,b\nx\n2,c,d\"\n") and not doubts("1,\"a,b\nx\nx\n2,c,d\"\n")
  expect not doubts("1,a,\"b\"\n")
}

test "any line break ends a line, and empty lines aren't counted" {
  gap = each("\n", "\r", "\r\n", "\n\n\r\r\n")
  expect doubts("1,\"a,b{gap}2,c,d\"" + each("", "\n", "\r", "\r\n"))
}

test "a line that has only a space or a quote isn't empty" {
  expect not doubts("1,\"a,b\n \n2,c,d\n\"\n")
}

test "a line with too many fields looks like a row only in the first row" {
  expect not doubts("1,\"a,b\n2,c,d,e\"\n")
    and doubts("1,\"a,b\n2,c,d,e\"\n", allows_wider_lines: true)
  expect not doubts("1,\"a,b\n2,c\"\n", allows_wider_lines: true)
}

test "a line with one field never looks like a row" {
  expect not doubts("\"a\nb\"\n", 1, each(false, true))
  expect not doubts("\"a,b\nc,d\"\n", 1) and doubts("\"a,b\nc,d\"\n", 1, true)
}

test "a quoted field that's wholly on a line counts as one" {
  expect doubts("\"a,b\",\"c,d\ne,f\",\"g,h\"\n")
  expect not doubts("\"a,b\",\"c\nd\",\"e,f\"\n")
}

test "a closing quote at the start of a line doesn't open a field on it" {
  expect doubts("1,\"a,b\n\",c,d\"\n")
}
