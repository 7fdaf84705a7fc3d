// What a file is cut into, as a caller sees it. The spec functions share these types with the
// code, so none of that code belongs here.

// Why a stretch was set aside.
pub type Reason =
  // A quote was still open at the end of the file.
  | never_closed
  // A quote wasn't closed within the size limit.
  | too_long
  // A closing quote wasn't followed by a separator or a line break.
  | text_after_quote
  // The stretch before this one had no room for more.
  | continued
  // The file begins with a UTF-16 byte order mark, so all of it is set aside.
  | utf16
  // It's all that comes above the header.
  | preamble
  // It's a row below the header that has more or fewer fields.
  | wrong_width
  // It's a blank line below a header of several fields.
  | blank
  // No row of the sample is a header, so all of the file is set aside.
  | no_header
  // It's one line that begins with `#`, and comments are on.
  | comment

// Where a file's table begins.
pub type Heading =
  // No names were given, so no header was looked for.
  | unnamed
  // The header is the row at this offset.
  | at(Size)
  | absent

// A record or a rejected stretch. It borrows from the reader, until the reader's next change.
pub data Item {
  // How many bytes of the file come before it.
  offset: Size,
  // The line that it begins on, counting from 1.
  line: Size,
  // Its bytes as they are in the file, with the final line break.
  raw: [u8],
  // This is none for a record.
  rejection: Reason?,
  // Whether it's a record whose lines mostly look like rows, as if a stray quote had swallowed
  // them.
  is_doubtful: Bool,
  // Whether it's the record in which the names were found.
  is_header: Bool,
  // Where each of a record's values is in `text`. A rejected stretch has none.
  fields: [Field],
  text: [u8],
}

// Where a field's text is, leaving out its quotes.
pub data Field { start: Size, end: Size, is_quoted: Bool }

// Where the field is as it's written, with its quotes.
pub spec fn Field.written_start(self) -> Int { @start - Int(@is_quoted) }
pub spec fn Field.written_end(self) -> Int { @end + Int(@is_quoted) }
