// Names the delivered symbols and their copies. No name is given twice, even in another case.
import unicode { name_key }
import ./accents { is_unaccented, without_accents }
import ./drawing { Drawing }

// Names are kept in `name_key` form.
pub type SymbolNames {
  pub readonly drops_accents: Bool,
  wanted: Set<Text> = Set(),  // By some symbol, even an unused one. Numbers skip these.
  kept: Set<Text> = Set(),    // For the placed symbols whose names don't change.
  given: Set<Text> = Set(),
  last_numbers: Map<Text, Int> = Map(),  // By what comes before the number.
}

// `placed` has those of the drawing's `symbols` that are to be delivered.
pub fn SymbolNames.new(symbols: [Text], placed: [Text], drops_accents: Bool) -> SymbolNames {
  claim result.drops_accents == drops_accents

  var names = SymbolNames { drops_accents }
  names.wanted = Set.of(symbols.map(symbol => name_key(names.wanted_by(symbol))))
  for symbol in placed {
    if names.wanted_by(symbol) == symbol { names.kept.add(name_key(symbol)) }
  }

  names
}

fn SymbolNames.wanted_by(self, symbol: Text) -> Text {
  if @drops_accents { without_accents(symbol) } else { symbol }
}

// Names a symbol's first version. Two symbols may differ only in their accents, and since they
// can't be merged, one of them takes a number.
pub fn SymbolNames.give_first(edit self, symbol: Text) -> Text {
  claim @has_added(result, old self)
  claim if @drops_accents { is_unaccented(result) }

  name = @wanted_by(symbol)
  key = name_key(name)
  is_for_another = name != symbol and @kept.has(key)
  if is_for_another or @given.has(key) { return @give_numbered(name) }
  @given.add(key)
  name
}

// Gives the first that's free of NAME_2, NAME_3 and so on.
pub fn SymbolNames.give_numbered(edit self, name: Str) -> Text {
  claim @has_added(result, old self)
  claim if is_unaccented(name) { is_unaccented(result) }

  edit number = @last_numbers.get_or_insert(name_key("{name}_"), 1)
  loop {
    number += 1
    numbered = "{name}_{number}"
    proof accents.ascii_adds_no_accent(name, numbered)
    key = name_key(numbered)
    if not @wanted.has(key) and @given.add(key) { return numbered }
  }
}

// Each of the drawing's symbols has a name that was given.
pub spec fn SymbolNames.cover(self, drawing: Drawing) -> Bool {
  every name, _ in drawing.symbols {
    @has_given(name) and if @drops_accents { is_unaccented(name) }
  }
}

pub spec fn SymbolNames.has_given(self, name: Text) -> Bool {
  opaque
  name_key(name) returns _ and @given.has(name_key(name))
}

spec fn SymbolNames.has_added(self, name: Text, earlier: SymbolNames) -> Bool {
  not earlier.has_given(name) and @has_given(name) and every other: Text {
    if earlier.has_given(other) { @has_given(other) }
  }
}
