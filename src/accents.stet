// Accents on the letters A to Z. A cedilla or a tilde counts as one.
import unicode

// No letter from A to Z has an accent, whether as one character with it, or as another after it.
pub spec fn is_unaccented(name: Str) -> Bool {
  opaque
  are_unaccented(name.chars.remaining())
}

spec fn are_unaccented(chars: [Char]) -> Bool {
  last = chars.last() else return true
  before = chars[..chars.size - 1]
  are_unaccented(before)
    and unaccented_letter(last) is none
    and not (ends_on_letter(before) and is_accent(last))
}

spec fn ends_on_letter(chars: [Char]) -> Bool {
  last = chars.last() else return false
  if is_attached(last) { ends_on_letter(chars[..chars.size - 1]) } else { is_a_to_z(last) }
}

// The letters A to Z lose their accents, and every other character stays just as it was written.
pub fn without_accents(name: Str) -> Text {
  claim is_unaccented(result)

  var plain = "", is_on_letter = false
  for c in name.chars {
    // What has been kept so far has no accents, which gives the claim when the loop ends.
    invariant are_unaccented(plain.chars.remaining())
    invariant is_on_letter == ends_on_letter(plain.chars.remaining())

    if is_on_letter and is_accent(c) { continue }
    kept = unaccented_letter(c) else c
    plain.push_char(kept)
    proof ascii_is_plain(kept)
    if not is_attached(kept) { is_on_letter = is_a_to_z(kept) }
  }

  plain
}

// Returns the letter of a character that's one of A to Z and its accents in one, such as Ç.
fn unaccented_letter(c: Char) -> Char? {
  if Int(c) < 128 { return none }
  parts = unicode.nfd("{c}").char_list()
  if parts.size > 1 and parts[0] is 'A'..='Z' | 'a'..='z' { parts[0] } else { none }
}

// Unicode counts the Kelvin sign as another way to write K.
fn is_a_to_z(c: Char) -> Bool { c is 'A'..='Z' | 'a'..='z' | '\u{212a}' }

// An accent that's a character of its own, and follows its letter.
fn is_accent(c: Char) -> Bool {
  unicode.category(c) is :nonspacing_mark and not unicode.is_default_ignorable(c)
}

// A mark or an invisible character, which may come between a letter and its accent.
fn is_attached(c: Char) -> Bool {
  unicode.category(c) is :nonspacing_mark | :spacing_mark | :enclosing_mark
    or unicode.is_default_ignorable(c)
}

pub proof fn ascii_adds_no_accent(name: Str, longer: Str) {
  require longer.starts_with(name), every at in name.size..longer.size { longer[at] < 128 }
  claim if is_unaccented(name) { is_unaccented(longer) }
  decreases longer.size

  if longer.size > name.size {
    last = longer.size - 1
    ascii_adds_no_accent(name, longer[..last])
    utf8_chars_cut(longer, last)
    chars_follow_codes(longer[..last], Char(longer[last]), longer)
    ascii_is_plain(Char(longer[last]))
  }
}

proof fn chars_follow_codes(name: Str, c: Char, longer: Str) {
  require utf8_chars(longer) == utf8_chars(name) + [Int(c)]
  claim longer.chars.remaining() == name.chars.remaining() + [c]
}

proof fn ascii_is_plain(c: Char) {
  claim if Int(c) < 128 { not is_accent(c) and unaccented_letter(c) is none }
}
