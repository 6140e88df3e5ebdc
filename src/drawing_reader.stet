// Reads a drawing's text export. README.md describes the format.
import graph
import unicode
import ./drawing { Content, Drawing, Layer, Object, layer_zero }
import ./names { Declaration, Names }
import ./style { default_style, property_names }
import ./syntax { InputError, Statement, each_statement, quote }

pub fn read_drawing(text: Str) -> Drawing {
  claim if succeeds { text.ends_with("\n") and not result.sheets.is_empty() }

  if not text.is_empty() and not text.ends_with("\n") {
    fail InputError {
      line: text.count("\n") + 1,
      message: "the last line has no line feed, so the file may have been cut short",
    }
  }

  // A name may be used above the line that declares it, so the declarations are read first.
  var reader = Reader {}
  each_statement(text, :spaced, statement => reader.declare(statement))
  reader.prepare_layers()
  each_statement(text, :spaced, statement => reader.fill(statement))
  reader.finish()
}

data OpenSymbol { declaration: Declaration, ids: Set<Text> = Set() }

type Reader {
  drawing: Drawing = Drawing { sheets: [], layers: Map(), symbols: Map(), objects: [] },
  layer_names: Names = Names("layer"),
  symbol_names: Names = Names("symbol"),
  sheet_names: Names = Names("sheet"),
  sheets_filled: Int = 0,
  top_level_ids: Set<Text> = Set(),
  open_symbol: OpenSymbol? = none,
}

fn Reader.declare(edit self, statement: Statement) {
  match statement.keyword {
    "layer" => {
      statement.check_form("layer NAME [STYLE]", 1, property_names)
      name = statement.words[0]
      @layer_names.declare(name, statement.line)
      if name != layer_zero and unicode.name_key(name) == layer_zero {
        fail statement.error("layer 0 can't have spaces in its name")
      }

      @drawing.layers[name] = Layer { style: style.read_style(statement), hidden_on: [] }
    }
    "symbol" => {
      statement.check_form("symbol NAME", 1, [])
      name = statement.words[0]
      @symbol_names.declare(name, statement.line)
      @drawing.symbols[name] = []
    }
    "sheet" => {
      statement.check_form("sheet NAME [hides=LAYER,...]", 1, ["hides"])
      name = statement.words[0]
      @sheet_names.declare(name, statement.line)
      @drawing.sheets.push(name)
    }
    "object" | "insert" | "end" => {}
    else => fail statement.error("expected layer, symbol, end, object, insert or sheet")
  }
}

fn Reader.prepare_layers(edit self) {
  if not @drawing.layers.has(layer_zero) {
    @layer_names.declare(layer_zero, line: 0)  // No message cites this, as no layer comes later.
    @drawing.layers[layer_zero] = Layer { style: default_style, hidden_on: [] }
  }

  for name in @drawing.layers.keys() {
    @drawing.layers[name].hidden_on = List.filled(@drawing.sheets.size, false)
  }
}

const object_keys: List<Str> = ["layer"] + property_names

fn Reader.fill(edit self, statement: Statement) {
  if statement.keyword is "layer" | "symbol" | "sheet" and @open_symbol is some(open) {
    fail statement.error("symbol {quote(open.declaration.name)} needs an `end` before this")
  }

  match statement.keyword {
    "symbol" => {
      declaration = Declaration { name: statement.words[0], line: statement.line }
      @open_symbol = OpenSymbol { declaration }
    }
    "end" => {
      statement.check_form("end", 0, [])
      if @open_symbol.take() is none { fail statement.error("there's no symbol to end") }
    }
    "object" => {
      statement.check_form("object ID KIND layer=LAYER [STYLE] : GEOMETRY", 2, object_keys, true)
      @add_object(statement, :shape(statement.words[1]))
    }
    "insert" => {
      statement.check_form("insert ID SYMBOL layer=LAYER [STYLE] : GEOMETRY", 2, object_keys, true)
      @add_object(statement, :insert(@symbol_names.spelling(statement, statement.words[1])))
    }
    "sheet" => {
      for name in statement.values("hides") {
        @drawing.layers[@layer_names.spelling(statement, name)].hidden_on[@sheets_filled] = true
      }

      @sheets_filled += 1
    }
    else => {}
  }
}

fn Reader.add_object(edit self, statement: Statement, take content: Content) {
  id = statement.words[0]
  layer = statement.value("layer") else fail statement.error("layer= is missing")
  object = Object {
    id,
    content,
    layer: @layer_names.spelling(statement, layer),
    settings: style.read_settings(statement),
    geometry: statement.geometry else fail statement.error("the colon and geometry are missing"),
  }

  is_new = if edit @open_symbol is some(open) {
    @drawing.symbols[open.declaration.name].push(object)
    open.ids.add(id)
  } else {
    @drawing.objects.push(object)
    @top_level_ids.add(id)
  }

  if not is_new { fail statement.error("the id {quote(id)} is already used") }
}

fn Reader.finish(take self) -> Drawing {
  if @open_symbol is some(open) {
    Declaration { name, line } = open.declaration
    fail InputError { line, message: "symbol {quote(name)} has no `end`" }
  }

  order = @symbols_innermost_first()
  if @drawing.sheets.is_empty() {
    fail InputError {
      line: 1,
      message: "there's no sheet, so the file may have been cut short. "
        + "If the drawing has none, add a line such as `sheet Modelo`",
    }
  }

  var drawing = take @drawing, sorted = Map<Text, List<Object>>()
  for name in order { sorted[name] = replace(edit drawing.symbols[name], []) }
  drawing.symbols = sorted
  drawing
}

fn Reader.symbols_innermost_first(self) -> List<Text> {
  var edges = List<(Text, Text)>()
  for name, objects in @drawing.symbols {
    for object in objects {
      if object.content is :insert(inner) { edges.push((name, inner)) }
    }
  }

  match graph.dependency_order(@drawing.symbols.keys(), edges) {
    :sorted(order) => order
    :cycle(cycle) => {
      first = @symbol_names.get(cycle[0]) else panic("every symbol was declared")
      path = (cycle + [first.name]).map(name => quote(name)).join(" > ")
      fail InputError { line: first.line, message: "a symbol contains itself: {path}" }
    }
  }
}
