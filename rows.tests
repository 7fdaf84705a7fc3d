const commas = Syntax {
  separator: :comma,
  quoting: :double,
  max_field_size: 16,
  has_comments: false,
}

// Describes a file's first row, as in `a|<b>` for a plain field and a quoted one.
fn first_row(file: [u8], syntax: Syntax = commas) -> (Text, Size, Fault?) {
  var row = Row()
  size = row.scan(file, true, syntax) else panic("a whole file has a first row")
  texts = row.fields.map(field => {
    text = file[field.start..field.end].utf8_lossy()
    if field.is_quoted { "<{text}>" } else { text }
  })

  (texts.join("|"), size, row.fault)
}

expect first_row("a,b\nc") == ("a|b", 4, none)
expect first_row("a,b\r\nc") == ("a|b", 5, none)
expect first_row("a,b\rc") == ("a|b", 4, none)
expect first_row(",,") == ("||", 2, none)
expect first_row("\n\n") == ("", 1, none)
expect first_row("a,b;c", Syntax { ..commas, separator: :semicolon }) == ("a,b|c", 5, none)

expect first_row("\"a\tb\"", Syntax { ..commas, separator: :tab, quoting: :unquoted })
  == (`"a|b"`, 5, none)

test "a quoted field holds separators and line breaks" {
  expect first_row("\"a,\r\nb\",\"\"\nc") == ("<a,\r\nb>|<>", 11, none)
}

test "a quote that doesn't begin a field is an ordinary byte" {
  expect first_row("5\" nail, \"x\n") == (`5" nail| "x`, 12, none)
}

test "a byte order mark is in the first row, but not in its first field" {
  expect first_row("\u{FEFF}\"a,b\",c\n") == ("<a,b>|c", 11, none)
  expect first_row("\u{FEFF}") == ("", 3, none)
}

test "a damaged row ends at its own line break" {
  expect first_row("1,\"a,b\n2,c,d\n") == (`1|"a|b`, 7, :never_closed)
  expect first_row("1,\"a\n2,\"c\"\n") == (`1|"a`, 5, :text_after_quote)
}

test "the quoted fields on both sides of a stray quote stay whole" {
  expect first_row("\"a\nb\",\"x,\"c\nd\"\ne") == ("<a\nb>|\"x|<c\nd>", 15, :text_after_quote)
}

const with_comments = Syntax { ..commas, has_comments: true }

test "a comment is one line with no fields, whatever quotes and separators it has" {
  comment = each("", "\u{FEFF}") + each("#", "# a,\"b", "#,\"b\"c") + each("\n", "\r\n", "\r")
  expect first_row(comment + "c\",d\n", with_comments) == ("", comment.size, none)
  expect first_row("#a,b", with_comments) == ("", 4, none)
}

test "a # is an ordinary byte unless it begins a row, and comments are on" {
  expect first_row("#a,b\n") == ("#a|b", 5, none)
  expect first_row(" #a,#b\n", with_comments) == (" #a|#b", 7, none)
  expect first_row("\"#a\n#b\",c\n", with_comments) == ("<#a\n#b>|c", 10, none)
}

test "a row that arrives a byte at a time is the same row" (picks: List<u8>, quoting: Quoting) {
  alphabet = "#a,\"\"'\\\r\n\u{FEFF}".bytes
  file = concat([each("", "\u{FEFF}"), picks.map(pick => alphabet[Int(pick) % alphabet.size])])
  rules = Syntax { separator: :comma, quoting, max_field_size: 4, has_comments: each(false, true) }

  var whole = Row(), trickled = Row()
  size = whole.scan(file, true, rules)
  for end in 0..=file.size {
    early = trickled.scan(file[..end], false, rules)
    expect early is none or early == size
  }

  expect trickled.scan(file, true, rules) == size
  expect trickled.fields == whole.fields and trickled.fault == whole.fault
  expect trickled.is_comment() == whole.is_comment()
}
