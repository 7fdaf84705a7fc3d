// The ways in which a file can mark its fields.

pub table Separator | byte: u8 {
  comma             | ','
  semicolon         | ';'
  tab               | '\t'
}

// A quoted field is wrapped in `quote`. A quote that's part of its value has `escape` before it.
pub table Quoting  | quote: u8? | escape: u8? {
  double           | '"'        | '"'
  double_backslash | '"'        | '\\'
  single           | '\''       | '\''
  single_backslash | '\''       | '\\'
  unquoted         | none       | none
}

// Why a quote at the start of a field doesn't open a properly quoted field.
pub type Fault = never_closed | too_long | text_after_quote

// All that it takes to find where fields and rows end.
pub data Syntax {
  separator: Separator,
  quoting: Quoting,
  max_field_size: Size,
  // Whether a row that begins with `#` is a comment.
  has_comments: Bool,
}

pub fn Syntax.is_delimiter(self, byte: u8) -> Bool {
  byte == @separator.byte or byte == '\n' or byte == '\r'
}

// None of these syntaxes can read a file that begins with a UTF-16 byte order mark.
pub fn has_utf16_mark(opening: [u8]) -> Bool { opening is [0xFF, 0xFE, ..] | [0xFE, 0xFF, ..] }
