// A slow model of a drawing, written from README.md. It uses none of the program's code, not even
// the reader, and it flattens every symbol and goes sheet by sheet.

pub const properties: List<Text> = ["color", "linetype", "weight"]
pub const defaults: List<Text> = ["white", "continuous", "default"]

// `name` is an insert's symbol, or another object's kind. There's a setting for each property.
pub data Item {
  id: Text,
  is_insert: Bool,
  name: Text,
  layer: Text,
  settings: List<Text>,
  geometry: Text,
}

pub data Sheet { name: Text, hides: List<Text> }

// Here each name has just one spelling.
pub data Model {
  layers: Map<Text, List<Text>> = Map(),
  symbols: Map<Text, List<Item>> = Map(),
  items: List<Item> = [],
  sheets: List<Sheet> = [],
}

// One object as it prints. `around` has the inserts that it lies in, from the outermost.
pub data Flat {
  item: Item,
  around: List<Item>,
  insert: Frozen<Flat>?,  // The innermost of them, as it prints.
  layer: Text,
  hidden_on: List<Text>,
  style: List<Text>,
}

pub fn Flat.looks_like(self, other: Flat) -> Bool {
  @item.id == other.item.id
    and @around.size == other.around.size
    and @item.geometry == other.item.geometry
    and @item.is_insert == other.item.is_insert
    and (@item.is_insert or @item.name == other.item.name)
    and @hidden_on == other.hidden_on
    and @style == other.style
}

pub fn range_of(count: Int) -> List<Int> { List.filled_by(count, n => n) }

pub fn Model.flatten(self) -> List<Flat> { @flatten_inside([], none, @items) }

fn Model.flatten_inside(
  self,
  around: List<Item>,
  insert: Frozen<Flat>?,
  items: [Item],
) -> List<Flat> {
  var flats = List<Flat>()
  for item in items {
    chain = around + [item]
    layers = range_of(chain.size).map(at => layer_of(chain[..at + 1]))
    hiding = @sheets.filter(sheet => layers.any(layer => sheet.hides.has(layer)))
    flat = Flat {
      item,
      around,
      insert,
      layer: layer_of(chain),
      hidden_on: hiding.map(sheet => sheet.name),
      style: range_of(3).map(property => @printed(chain, property)),
    }

    flats.push(flat)
    if item.is_insert {
      flats.append(@flatten_inside(chain, Frozen.of(flat), @symbols[item.name]))
    }
  }

  flats
}

fn layer_of(chain: [Item]) -> Text { chain.last_where(item => item.layer != "0")?.layer else "0" }

fn Model.printed(self, chain: [Item], property: Int) -> Text {
  item = chain.last() else return defaults[property]
  match item.settings[property] {
    "bylayer" => @layers[layer_of(chain)][property]
    "byblock" => @printed(chain[..chain.size - 1], property)
    else => item.settings[property]
  }
}

// Reads what the program writes. A name is only found if it's spelled as it was declared.
pub fn read_model(text: Str) -> Model {
  var model = Model {}, open_symbol: Text? = none
  for line in text.split('\n') {
    head = split_outside_quotes(line, ':')[0]
    words = split_outside_quotes(head.trim(), ' ')
    match words[0] {
      "" => {}
      "layer" => {
        expect model.layers.put(unquoted(words[1]), style_in(words)) is none
      }
      "symbol" => {
        open_symbol = unquoted(words[1])
        expect model.symbols.put(unquoted(words[1]), []) is none
      }
      "end" => open_symbol = none
      "sheet" =>
        model.sheets.push(Sheet { name: unquoted(words[1]), hides: values_in(words, "hides") })
      "object" | "insert" => {
        item = Item {
          id: unquoted(words[1]),
          is_insert: words[0] == "insert",
          name: unquoted(words[2]),
          layer: values_in(words, "layer")[0],
          settings: style_in(words),
          geometry: line[head.size + 1..],
        }

        if open_symbol is some(symbol) {
          model.symbols[symbol].push(item)
        } else {
          model.items.push(item)
        }
      }
      else => panic("this isn't a statement: {line}")
    }
  }

  model
}

fn style_in(words: [Text]) -> List<Text> {
  properties.map(property => values_in(words, property).first() else "bylayer")
}

fn values_in(words: [Text], key: Str) -> List<Text> {
  word = words.first_where(each => each.starts_with("{key}=")) else return []
  split_outside_quotes(word[key.size + 1..], ',').map(value => unquoted(value))
}

pub fn split_outside_quotes(text: Str, separator: Char) -> List<Text> {
  var parts: List<Text> = [""], is_quoted = false
  for c in text.chars {
    if c == '"' { is_quoted = not is_quoted }
    if c == separator and not is_quoted {
      parts.push("")
    } else {
      parts[parts.size - 1].push_char(c)
    }
  }

  parts
}

fn unquoted(word: Str) -> Text {
  if not word.starts_with(`"`) {
    expect quoted(word) == word
    return word
  }

  word[1..word.size - 1].replace(`""`, `"`)
}

pub fn quoted(name: Str, is_forced: Bool = false) -> Text {
  is_needed = name.starts_with("#")
    or name.ends_with("#")
    or name.chars.any(c => c.is_space() or c is '=' | '!' | ',' | ':' | '"')
  if is_needed or is_forced { `"` + name.replace(`"`, `""`) + `"` } else { name }
}

// The samples' accented letters: small, capital, and as a letter followed by its accent.
pub const accents: List<(Text, Text, Text)> = [
  ("ç", "Ç", "c\u{327}"),
  ("ã", "Ã", "a\u{303}"),
  ("é", "É", "e\u{301}"),
]

pub fn capitals(name: Str) -> Text {
  var text = name.upper_ascii()
  for (small, capital, _) in accents { text = text.replace(small, capital) }
  text
}

pub fn unaccented(name: Str) -> Text {
  var text: Text = name
  for (small, capital, apart) in accents {
    letter = apart[..1]
    text = text.replace(small, letter).replace(apart, letter).replace(capital, letter.upper_ascii())
  }

  text
}
