// Accents on the letters A to Z. A cedilla or a tilde counts as one.
import unicode

// The letters A to Z lose their accents, and every other character stays just as it was written.
pub fn without_accents(name: Str) -> Text {
  var plain = "", is_on_letter = false
  for c in name.chars {
    if is_on_letter and is_accent(c) { continue }
    kept = unaccented_letter(c) else c
    plain.push_char(kept)
    if not is_attached(kept) { is_on_letter = is_a_to_z(kept) }
  }

  plain
}

// Returns the letter of a character that's one of A to Z and its accents in one, such as Ç.
fn unaccented_letter(c: Char) -> Char? {
  parts = unicode.nfd("{c}").char_list()
  if parts.size > 1 and is_a_to_z(parts[0]) { parts[0] } else { none }
}

// Unicode counts the Kelvin sign as another way to write K.
fn is_a_to_z(c: Char) -> Bool { c is 'A'..='Z' | 'a'..='z' | '\u{212a}' }

// An accent that's a character of its own, and follows its letter.
fn is_accent(c: Char) -> Bool {
  unicode.category(c) is :nonspacing_mark and not unicode.is_default_ignorable(c)
}

// A mark or an invisible character, which may come between a letter and its accent.
fn is_attached(c: Char) -> Bool {
  unicode.category(c) is :nonspacing_mark | :spacing_mark | :enclosing_mark
    or unicode.is_default_ignorable(c)
}
