test "the letters A to Z lose their accents and keep their case, however they're written" {
  for (name, plain) in [
    ("MAÇANETA", "MACANETA"),
    ("Fogão", "Fogao"),
    ("ÁÀÂÃÉÊÍÓÔÕÚÜÇ áàâãéêíóôõúüç", "AAAAEEIOOOUUC aaaaeeiooouuc"),
    ("ÑÅČİŽ ñåčęž", "NACIZ nacez"),
    ("Ḉệ", "Ce"),
    ("Válvula Ø50, nº2, 4m²", "Valvula Ø50, nº2, 4m²"),
  ] {
    expect without_accents(name) == plain
    expect without_accents(unicode.nfd(name)) == plain
  }
}

test "every other character stays, in the form that it had" {
  name = each(
    "",
    "ºª²½ØøßÆŁđıﬁ",
    "Ǿǽйά",
    "한が≠",
    "A´a~e^c¸",
    "\u{301}A 1\u{301} A \u{301}",
    "\u{2126}\u{212a}",
  )
  expect without_accents(name) == name
  expect without_accents(unicode.nfd(name)) == unicode.nfd(name)
}

test "an accent is dropped even behind another mark or an invisible character" {
  expect without_accents("ç\u{301}\u{303}") == "c"

  between = each("\u{200d}", "\u{fe0f}", "\u{34f}", "\u{20dd}")
  expect without_accents("A{between}\u{301}") == "A{between}"
}

test "any name loses the same accents whether they're joined or apart" (start: Text, end: Text) {
  name = start + each("", "é", "\u{301}", "\u{212a}\u{301}", "\u{212b}") + end
  plain = without_accents(name)
  expect without_accents(plain) == plain
  expect without_accents(unicode.nfd(name)) == unicode.nfd(plain)
}
