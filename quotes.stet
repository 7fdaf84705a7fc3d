// Follows an opening quote to its closing one, or finds that it's a stray.

import ./grammar { closing_quote, is_properly_quoted, may_become, opens_quote, unescaped }
import ./syntax { Fault, Quoting, Syntax }

// `closed` has the closing quote's position. `undecided` has where to resume, given more input.
pub type Verdict = closed(Size) | stray(Fault) | undecided(Size)

// Judges the quote at `open`. The search begins at `resume`, which is `open + 1` at first, so no
// byte is searched twice however small the chunks are. `is_last` says that no more input will come.
pub fn judge(input: [u8], open: Size, resume: Size, is_last: Bool, syntax: Syntax) -> Verdict {
  require open < resume <= input.size

  claim if result is :closed(close) { resume <= close < input.size }
  claim if result is :undecided(at) { resume <= at <= input.size and not is_last }
  claim if result is :undecided(at) {
    input.size <= at + 1 and at - open - 1 <= syntax.max_field_size
  }

  claim terminates

  // **Whole fields.** However the file goes on, the verdict is the one that all of it would get.
  claim every file: [u8] {
    if may_become(input, is_last, file) and is_searched(file, open, resume, syntax) {
      match result {
        :closed(close) => is_properly_quoted(file, open, syntax)
          and close == closing_quote(file, open + 1, syntax.quoting)
        :stray(fault) => not is_properly_quoted(file, open, syntax)
          and fault == grammar.fault_of(file, open, syntax)
        :undecided(at) => is_searched(file, open, at, syntax)
      }
    }
  }

  var at = resume
  loop {
    invariant resume <= at <= input.size
    invariant every file: [u8] {
      if may_become(input, is_last, file) {
        closing_quote(file, at, syntax.quoting) == closing_quote(file, resume, syntax.quoting)
      }
    }

    decreases input.size - at

    spec from = at
    at += find_quote_or_escape(input[at..], syntax.quoting)
    prove every file: [u8] {
      if may_become(input, is_last, file) {
        closing_quote(file, at, syntax.quoting) == closing_quote(file, from, syntax.quoting)
      }
    } by {
      skips_text(file, from, at, syntax.quoting)
    }

    if at - open - 1 > syntax.max_field_size { return :stray(:too_long) }

    // What a quote or an escape means depends on the byte after it.
    if at + 1 >= input.size and not is_last { return :undecided(at) }
    if at == input.size { return :stray(:never_closed) }

    is_at_end = at + 1 == input.size
    if input[at] != syntax.quoting.quote {
      at += if is_at_end { 1 } else { 2 }
    } else if is_at_end or syntax.is_delimiter(input[at + 1]) {
      return :closed(at)
    } else if input[at] == syntax.quoting.escape and input[at + 1] == input[at] {
      at += 2
    } else {
      return :stray(:text_after_quote)
    }
  }
}

// Says whether a quote opens at `open`, and the search for its closing one can resume at `at`.
pub spec fn is_searched(file: [u8], open: Int, at: Int, syntax: Syntax) -> Bool {
  opens_quote(file, open, syntax)
    and closing_quote(file, at, syntax.quoting) == closing_quote(file, open + 1, syntax.quoting)
}

proof fn skips_text(file: [u8], from: Int, to: Int, quoting: Quoting) {
  require 0 <= from <= to <= file.size
  require every i in from..to { file[i] != quoting.quote and file[i] != quoting.escape }
  claim closing_quote(file, from, quoting) == closing_quote(file, to, quoting)
  decreases to - from

  if from < to { skips_text(file, from + 1, to, quoting) }
}

const double_or_backslash = ascii_set("\"\\")
const single_or_backslash = ascii_set("'\\")

fn find_quote_or_escape(text: [u8], quoting: Quoting) -> Size {
  claim result <= text.size
  claim every i in 0..result { text[i] != quoting.quote and text[i] != quoting.escape }
  claim if result < text.size {
    text[result] == quoting.quote or text[result] == quoting.escape
  }

  match quoting {
    :double => text.find_or_end('"')
    :double_backslash => text.find_in_or_end(double_or_backslash)
    :single => text.find_or_end('\'')
    :single_backslash => text.find_in_or_end(single_or_backslash)
    :unquoted => text.size
  }
}

// Appends a quoted field's value, given the text between its quotes. An escape only applies to a
// quote or to itself, and is otherwise kept, so `C:\temp` has its backslash.
pub fn unescape(text: [u8], quoting: Quoting, edit out: List<u8>) {
  claim out == old out + unescaped(text, quoting)
  claim terminates

  var at = 0
  loop {
    invariant out + unescaped(text[at..], quoting) == old out + unescaped(text, quoting)
    decreases text.size - at

    end = at + find_quote_or_escape(text[at..], quoting)
    proof keeps_text(text[at..], end - at, quoting)
    out.extend(text[at..end])
    if end == text.size { return }

    next = text.get(end + 1)
    is_escape = text[end] == quoting.escape and (next == quoting.quote or next == quoting.escape)
    at = end + Int(is_escape)
    out.push(text[at])
    at += 1
  }
}

pub proof fn keeps_text(text: [u8], size: Int, quoting: Quoting) {
  require 0 <= size <= text.size
  require every i in 0..size { text[i] != quoting.escape }
  claim unescaped(text, quoting) == text[..size] + unescaped(text[size..], quoting)
  decreases size

  if size > 0 { keeps_text(text[1..], size - 1, quoting) }
}
