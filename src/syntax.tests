fn statements(text: Str, comments: Comments = :loose) -> List<Statement> {
  var found = List<Statement>()
  each_statement(text, comments, statement => found.push(statement))
  found
}

test "a statement has words, attributes and geometry" {
  expect statements(`object 7 "a ""b""" color=#f00 kind!=x,"y z" :  1,2 # "3 `) == [
    Statement {
      line: 1,
      keyword: "object",
      words: ["7", `a "b"`],
      attributes: [
        Attribute { key: "color", values: ["#f00"] },
        Attribute { key: "kind", is_negated: true, values: ["x", "y z"] },
      ],
      geometry: `  1,2 # "3 `,
    },
  ]
}

test "comments, blank lines, CR LF and a byte-order mark are skipped" {
  expect statements("\u{feff}# a: \"\r\n\r\n\tend # b\r\n")
    == [Statement { line: 3, keyword: "end" }]
}

test "a malformed line is refused, with its number" {
  line = each(`a "b`, "a b=", "a =b", "a b=c,", "a b!", `a ""`, ": a", "a \u{1b}", "a : b\rc")
  expect statements("end\n{line}\n") fails InputError { line: 2, .. }
}

test "a key that takes one value refuses anything else" {
  expect statements("a b=c")[0].value("b") == "c"
  expect statements("a b=c")[0].value("x") is none
  expect statements(each("a b=c,d", "a b=c b=c", "a b!=c"))[0].value("b") fails InputError { .. }
}

table Piece | text: Str {
  letter    | "ç"
  space     | " "
  no_break  | "\u{a0}"
  quote     | "\""
  hash      | "#"
  colon     | ":"
  comma     | ","
  equal     | "="
  unequal   | "!="
}

test "a quoted word is read back the same" (pieces: List<Piece>) {
  word = pieces.map(piece => piece.text).join("")
  if word.is_blank() { return }
  statement = statements("a {quote(word)} b={quote(word)}")[0]
  expect statement.words == [word] and statement.value("b") == word
}

// Reads the words and the value as loosely as any statement does, and then gives the geometry.
fn parts_of(line: Str) -> List<Text> {
  statement = statements(line)[0]
  statement.check_form("", statement.words.size, ["b"], allows_geometry: true)
  var parts = copy statement.words
  if statement.value("b") is some(value) { parts.push(value) }
  if statement.geometry is some(geometry) { parts.push(geometry) }
  parts
}

// A plain space is left out, since that's how two words are written.
test "a word without quotes is read whole, or refused if it needs them" (pieces: List<Piece>) {
  inner = pieces.filter(piece => piece is not :space)
  word = "x" + inner.map(piece => piece.text).join("") + "x"
  for line in ["a {word} : 0,0", "a b={word} : 0,0"] {
    if inner.all(piece => piece is :letter | :hash) {
      expect parts_of(line) == [word, " 0,0"]
    } else {
      expect parts_of(line) fails InputError { .. }
    }
  }
}

test "a colon that can't be inside a word begins the geometry" {
  expect parts_of(each("a b=c :0,0", `a b="c":0,0`)) == ["c", "0,0"]
  expect parts_of(`a b="c": 0,0`) == ["c", " 0,0"] and parts_of(`a b="c":`) == ["c", ""]
}

test "a colon straight after a word without quotes is refused, whatever follows" {
  expect parts_of(
    each("a:", "a c:", "a b=c:") + each("", " 0,0", "\t0,0", "0,0")
  ) fails InputError { message: "a name or value with a space, quote or colon needs quotes", .. }
}

// Returns every text that's made of `count` of these pieces, which may be repeated.
pub fn texts_of(pieces: [Str], count: Int) -> List<Text> {
  if count == 0 { return [""] }
  texts_of(pieces, count - 1).flat_map(start => pieces.map(piece => start + piece))
}

test "wherever a comment is put, the line is refused or keeps its names and values" {
  start = each("", "a ", "a b=", "a b!=c,")
  for rest in texts_of(Piece.all.map(piece => piece.text), each(0..=4)) {
    commented = statements("{start}{rest}# note") catch _ { continue }
    var expected = statements(start + rest)
    for edit statement in expected {
      if edit statement.geometry is some(geometry) { geometry += "# note" }
    }

    expect commented == expected
  }
}

test "a comment may touch a closing quote" {
  expect parts_of(each(`a "c"# note#`, `a b="c"#note`)) == ["c"]
}

test "a spaced comment has a blank or the line's end after its #, unless it has its own line" {
  start = each("a ", "a b=c\t", `a "c"`)
  for comment in ["#", "#\r\n", "# note", "#\tnote"] {
    expect statements(start + comment, :spaced) == statements(start)
  }

  for comment in ["#2", "## note", "#\u{a0}note", "#: 0,0"] {
    expect statements(start + comment, :spaced) fails InputError { line: 1, .. }
    expect statements(start + comment, :loose) == statements(start)
    expect statements(" " + comment, :spaced).is_empty()
    expect statements("{start}: {comment}", :spaced)[0].geometry == " " + comment
  }
}
