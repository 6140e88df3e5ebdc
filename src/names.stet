import unicode
import ./syntax { InputError, Statement, quote }

pub data Declaration { name: Text, line: Int }

// As in CAD programs, names that differ only in case are the same name.
pub type Names { noun: Text, by_key: Map<Text, Declaration> = Map() }
  claim every key, declaration in @by_key {
    unicode.name_key(declaration.name) returns _ and unicode.name_key(declaration.name) == key
  }

pub fn Names.new(noun: Str) -> Names { Names { noun } }

pub fn Names.declare(edit self, name: Str, line: Int) {
  if @by_key.put(unicode.name_key(name), Declaration { name, line }) is some(first) {
    message = "{@noun} {quote(name)} is already declared on line {first.line}"
    fail InputError { line, message }
  }
}

pub fn Names.get(self, name: Str) -> read Declaration? { @by_key.get(unicode.name_key(name)) }

// Returns the name as it was declared.
pub fn Names.spelling(self, statement: Statement, name: Str) -> Text {
  declaration = @get(name) else fail statement.error("there's no {@noun} {quote(name)}")
  declaration.name
}
