// Names symbols that are all placed, in order. Each is followed by its copies.
fn delivered(symbols: [Text], copies: Int = 0) -> List<Text> {
  var names = SymbolNames(symbols, symbols, drops_accents: true), given = List<Text>()
  for symbol in symbols {
    first = names.give_first(symbol)
    given.push(first)
    for _ in 0..copies { given.push(names.give_numbered(first)) }
  }

  given
}

test "a name goes to the symbol that already had it, or else to the first" {
  expect delivered(["SOFÁ", "sofa"]) == ["SOFA_2", "sofa"]
  expect delivered(["SOFA ", "SOFÁ"]) == ["SOFA ", "SOFA_2"]
  expect delivered(["AVÔ", "avó", "ÁVO"]) == ["AVO", "avo_2", "AVO_3"]
}

test "a number never takes another symbol's name" {
  expect delivered(["AVÔ", "AVÓ", "avô_2", "AVO_3"]) == ["AVO", "AVO_4", "avo_2", "AVO_3"]
  expect delivered(["PE", "PÉ_2"], copies: 1) == ["PE", "PE_3", "PE_2", "PE_2_2"]
}

test "the copies of a symbol that took a number follow that name" {
  expect delivered(["AVÔ", "AVÓ"], copies: 1) == ["AVO", "AVO_2", "AVO_3", "AVO_3_2"]
}
