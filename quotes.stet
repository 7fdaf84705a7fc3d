// Follows an opening quote to its closing one, or finds that it's a stray.

import ./syntax { Quoting, Syntax }

// Why a quote at the start of a field doesn't open a properly quoted field.
pub type Fault = never_closed | too_long | text_after_quote

// `closed` has the closing quote's position. `undecided` has where to resume, given more input.
pub type Verdict = closed(Size) | stray(Fault) | undecided(Size)

// Judges the quote at `open`. The search begins at `resume`, which is `open + 1` at first, so no
// byte is searched twice however small the chunks are. `is_last` says that no more input will come.
pub fn judge(input: [u8], open: Size, resume: Size, is_last: Bool, syntax: Syntax) -> Verdict {
  require open < resume <= input.size

  var at = resume
  loop {
    at += find_quote_or_escape(input[at..], syntax.quoting)
    if at - open - 1 > syntax.max_field_size { return :stray(:too_long) }

    // What a quote or an escape means depends on the byte after it.
    if at + 1 >= input.size and not is_last { return :undecided(at) }
    if at == input.size { return :stray(:never_closed) }

    is_at_end = at + 1 == input.size
    if input[at] != syntax.quoting.quote {
      at += if is_at_end { 1 } else { 2 }
    } else if is_at_end or syntax.is_delimiter(input[at + 1]) {
      return :closed(at)
    } else if input[at] == syntax.quoting.escape and input[at + 1] == input[at] {
      at += 2
    } else {
      return :stray(:text_after_quote)
    }
  }
}

const double_or_backslash = ascii_set("\"\\")
const single_or_backslash = ascii_set("'\\")

fn find_quote_or_escape(text: [u8], quoting: Quoting) -> Size {
  match quoting {
    :double => text.find_or_end('"')
    :double_backslash => text.find_in_or_end(double_or_backslash)
    :single => text.find_or_end('\'')
    :single_backslash => text.find_in_or_end(single_or_backslash)
    :unquoted => text.size
  }
}

// Appends a quoted field's value, given the text between its quotes. An escape only applies to a
// quote or to itself, and is otherwise kept, so `C:\temp` has its backslash.
pub fn unescape(text: [u8], quoting: Quoting, edit out: List<u8>) {
  var at = 0
  loop {
    end = at + find_quote_or_escape(text[at..], quoting)
    out.extend(text[at..end])
    if end == text.size { return }

    next = text.get(end + 1)
    is_escape = text[end] == quoting.escape and (next == quoting.quote or next == quoting.escape)
    at = end + Int(is_escape)
    out.push(text[at])
    at += 1
  }
}
