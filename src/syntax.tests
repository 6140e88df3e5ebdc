fn statements(text: Str) -> List<Statement> {
  var found = List<Statement>()
  each_statement(text, statement => found.push(statement))
  found
}

test "a statement has words, attributes and geometry" {
  expect statements(`object 7 "a ""b""" color=#f00 kind!=x,"y z" :  1,2 # "3 `) == [
    Statement {
      line: 1,
      keyword: "object",
      words: ["7", `a "b"`],
      attributes: [
        Attribute { key: "color", values: ["#f00"] },
        Attribute { key: "kind", is_negated: true, values: ["x", "y z"] },
      ],
      geometry: `  1,2 # "3 `,
    },
  ]
}

test "comments, blank lines, CR LF and a byte-order mark are skipped" {
  expect statements("\u{feff}# a: \"\r\n\r\n\tend # b\r\n")
    == [Statement { line: 3, keyword: "end" }]
}

test "a malformed line is refused, with its number" {
  line = each(`a "b`, "a b=", "a =b", "a b=c,", "a b!", `a ""`, ": a", "a \u{1b}", "a : b\rc")
  expect statements("end\n{line}\n") fails InputError { line: 2, .. }
}

test "a key that takes one value refuses anything else" {
  expect statements("a b=c")[0].value("b") == "c"
  expect statements("a b=c")[0].value("x") is none
  expect statements(each("a b=c,d", "a b=c b=c", "a b!=c"))[0].value("b") fails InputError { .. }
}

table Piece | text: Str {
  letter    | "ç"
  space     | " "
  quote     | "\""
  hash      | "#"
  colon     | ":"
  comma     | ","
  unequal   | "!="
}

test "a quoted word is read back the same" (pieces: List<Piece>) {
  word = pieces.map(piece => piece.text).join("")
  if word.is_blank() { return }
  statement = statements("a {quote(word)} b={quote(word)}")[0]
  expect statement.words == [word] and statement.value("b") == word
}
