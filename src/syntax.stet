// The line syntax that drawings and standards share:
//
//     keyword word "two words" key=value key!=one,other : geometry
import scan

pub data InputError { line: Int, message: Text }

pub data Attribute { key: Text, is_negated: Bool = false, values: List<Text> }

pub data Statement {
  line: Int,
  keyword: Text,
  words: List<Text> = [],
  attributes: List<Attribute> = [],
  geometry: Text? = none,  // All that follows the colon, byte for byte.
}

// How a comment that follows a statement may begin. A `spaced` one has a blank or the line's end
// after its #, so that the rest of a name such as Planta #2 isn't taken for one.
pub type Comments = loose | spaced

const blanks = ascii_set(" \t")
const separators = ascii_set(" \t\"=!,:")

// Passes on each line that isn't blank or a comment.
pub fn each_statement(text: Str, comments: Comments, handle: fn(Statement) fails InputError) {
  for index, line in text.trim_prefix("\u{feff}").lines() {
    if read_statement(line, index + 1, comments) is some(statement) { handle(statement) }
  }
}

fn read_statement(text: Str, line: Int, comments: Comments) -> Statement? {
  if text.has('\r') {
    fail InputError { line, message: "a line has to end with LF or CR LF" }
  }

  var input = scan.new(text)
  if is_finished(edit input) { return none }

  var statement = Statement { line, keyword: read_word(edit input, line) }
  while not is_finished(edit input) {
    if input.eat(":") {
      statement.geometry = text[input.offset()..]
      return statement
    }

    word = read_word(edit input, line)
    is_negated = input.eat("!=")
    if is_negated or input.eat("=") {
      var values: List<Text> = [read_word(edit input, line)]
      while input.eat(",") { values.push(read_word(edit input, line)) }
      statement.attributes.push(Attribute { key: word, is_negated, values })
    } else {
      statement.words.push(word)
    }
  }

  comment = input.rest
  if comments is :spaced and comment.size > 1 and not blanks.has(comment[1]) {
    fail statement.error(
      "a word begins with #: put quotes around a name, or a space after a comment's #"
    )
  }

  statement
}

// Skips blanks, and says whether nothing but a comment is left.
fn is_finished(edit input: scan.Scanner) -> Bool {
  input.skip_while(blanks)
  input.is_at_end() or input.peek_byte() == '#'
}

fn read_word(edit input: scan.Scanner, line: Int) -> Text {
  is_quoted = input.eat("\"")
  word: Text = if is_quoted {
    read_quoted(edit input) else fail InputError { line, message: "a quote isn't closed" }
  } else {
    input.eat_until_one_of(separators)
  }

  if word.chars.any(c => c.is_unsafe_to_print()) {
    fail InputError { line, message: "a name has a control character" }
  }

  if word.is_blank() {
    fail InputError {
      line,
      message: "a name or value is missing, or has = ! , or : outside quotes",
    }
  }

  if is_quoted {
    if input.peek_byte() is some(next) and not separators.has(next) and next != '#' {
      fail InputError { line, message: "a quote inside a name or value has to be doubled" }
    }
  } else if word.ends_with("#") {
    fail InputError {
      line,
      message: "a word ends in #: put a space before a comment, or quotes around a name",
    }
  } else if has_space(word) or runs_on(input.rest) {
    fail InputError { line, message: "a name or value with a space, quote or colon needs quotes" }
  }

  word
}

// Text that's pasted from a document may have a no-break space, which looks like two words.
fn has_space(word: Str) -> Bool { word.chars.any(c => c.is_space()) }

// Says whether the text after a word with no quotes looks like more of it, as in 1/2" or RAL: 9010.
fn runs_on(rest: Str) -> Bool { rest.starts_with("\"") or rest.starts_with(":") }

// Reads up to the closing quote. Two quotes in a row stand for one.
fn read_quoted(edit input: scan.Scanner) -> Text? {
  var word = ""
  loop {
    word.add(input.eat_until('"'))
    if not input.eat("\"") { return none }
    if not input.eat("\"") { return word }
    word.push('"')
  }
}

// Writes a word so that it's read back the same.
pub fn quote(word: Str) -> Text {
  needs_quotes = word.find_in(separators) is not none
    or has_space(word)
    or word.starts_with("#")
    or word.ends_with("#")
  if needs_quotes { in_quotes(word) } else { word }
}

pub fn in_quotes(word: Str) -> Text { "\"" + word.replace("\"", "\"\"") + "\"" }

pub fn Statement.error(self, message: Str) -> InputError { InputError { line: @line, message } }

// Fails unless the statement has this many words, no keys but these, and no geometry unless it's
// allowed. `usage` shows the form in the message.
pub fn Statement.check_form(
  self,
  usage: Str,
  word_count: Int,
  keys: [Str],
  allows_geometry: Bool = false,
) {
  if @words.size != word_count or (@geometry is not none and not allows_geometry) {
    fail @error("expected: {usage}")
  }

  for attribute in @attributes {
    if not keys.has(attribute.key) { fail @error("{@keyword} doesn't take {attribute.key}=") }
  }
}

// Returns the values of a key that may be given once. There are none if it isn't given.
pub fn Statement.values(self, key: Str) -> [Text] {
  attribute = @attributes.first_where(each => each.key == key) else return []
  if attribute.is_negated { fail @error("only a rule can use !=") }
  if @attributes.count(each => each.key == key) > 1 { fail @error("{key}= is given twice") }
  attribute.values
}

pub fn Statement.value(self, key: Str) -> Str? {
  values = @values(key)
  if values.size > 1 { fail @error("{key}= takes one value, with no comma") }
  try values.first()
}
