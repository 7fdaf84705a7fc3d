// The names of the columns that a caller needs, and which values match them.

// Names are bytes, as a file's values are, so they can be in any encoding that the file can.
pub type Names = List<List<u8>> where are_usable(it)

const space = ascii_set(" ")

// What's left of a text to compare, once its case and the spaces at its ends are gone.
pub spec fn folded(text: [u8]) -> [u8] { text.trim_chars(space).lower_ascii() }

// Says whether two texts are equal, ignoring ASCII case and spaces at either end.
pub fn matches(a: [u8], b: [u8]) -> Bool {
  claim result == (folded(a) == folded(b))

  a.trim_chars(space).equals_no_case_ascii(b.trim_chars(space))
}

// Texts that match have the same key, and others don't.
pub fn key_of(text: [u8]) -> List<u8> { text.trim_chars(space).lower_ascii() }

// No name is blank, and no two match.
fn are_usable(names: [List<u8>]) -> Bool {
  for at, name in names {
    if matches(name, "") or names[..at].any(earlier => matches(earlier, name)) { return false }
  }

  true
}
