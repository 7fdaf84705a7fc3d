fn commas(quoting: Quoting = :double, max_field_size: Size = 8) -> Syntax {
  Syntax { separator: :comma, quoting, max_field_size, has_comments: false }
}

fn verdict(file: [u8], quoting: Quoting = :double) -> Verdict {
  judge(file, 0, 1, true, commas(quoting))
}

fn value(text: [u8], quoting: Quoting) -> Text {
  var out = List<u8>()
  unescape(text, quoting, edit out)
  out.utf8_lossy()
}

test "a quote closes before a separator, a line break or the end of the file" {
  expect verdict("\"a,\nb\"" + each("", ",x", "\n", "\r\n")) == :closed(5)
  expect verdict(`""`) == :closed(1)
  expect verdict(`'a"b',`, :single) == :closed(4)
}

test "an escaped quote doesn't close a field" {
  expect verdict(`"a"",b"`) == :closed(6)
  expect verdict(`"a\",b"`, :double_backslash) == :closed(6)
  expect verdict(`"a\\",b"`, :double_backslash) == :closed(4)
  expect verdict(`"a\",b"`) == :closed(3)
}

test "a stray quote has a reason" {
  expect verdict(each(`"`, `"a,b`, `"a""`)) == :stray(:never_closed)
  expect verdict(`"a\`, :double_backslash) == :stray(:never_closed)
  expect verdict(each(`"a"b`, `"a";`, `"a" ,`)) == :stray(:text_after_quote)
  expect verdict(`"a""b"`, :double_backslash) == :stray(:text_after_quote)
}

test "the limit counts the bytes between the quotes, as they're written" {
  expect verdict(each(`"12345678"`, `"123456"""`)) == :closed(9)
  expect verdict(each(`"123456789"`, `"1234567"""`, `"123456789`)) == :stray(:too_long)
  expect verdict(`"12345678`) == :stray(:never_closed)
}

test "a verdict waits for the byte after a quote, but not past the limit" {
  expect judge(`"ab`, 0, 1, false, commas()) == :undecided(3)
  expect judge(`"ab"`, 0, 3, false, commas()) == :undecided(3)
  expect judge(`"ab",`, 0, 3, false, commas()) == :closed(3)
  expect judge(`"123456789`, 0, 1, false, commas()) == :stray(:too_long)
}

test "escapes are taken out of a value" {
  expect value(`say ""hi"" \n`, :double) == `say "hi" \n`
  expect value(`it''s "x"`, :single) == `it's "x"`
  expect value(`\"C:\temp\\\"`, :double_backslash) == `"C:\temp\"`
  expect value(`it\'s`, :single_backslash) == "it's"
}

test "an escape with nothing after it is kept" {
  expect value(`"`, :double) == `"`
  expect value(`a\`, :double_backslash) == `a\`
}
