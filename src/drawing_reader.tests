import random
import ./samples { Sample }
import ./style { Properties, Setting }
import ./syntax { texts_of }

const sample = """
  sheet Planta hides=térreo
  sheet Forro
  insert 1 porta layer=TÉRREO color=byblock : at 0,0
  symbol Porta
    insert 1 Trinco layer=0 :
  end
  symbol Trinco
    object 1 arc layer=0 weight=.5 : 0,0 r=2
  end
  layer Térreo color=Red

  """

test "names are found whatever their case, and wherever they're declared" {
  drawing = read_drawing(sample)
  expect drawing.sheets == ["Planta", "Forro"]
  expect drawing.layers["Térreo"].style.color == "red"
  expect drawing.layers["Térreo"].hidden_on == [true, false]
  expect drawing.layers["0"] == Layer { style: default_style, hidden_on: [false, false] }
  expect drawing.objects == [
    Object {
      id: "1",
      content: :insert("Porta"),
      layer: "Térreo",
      settings: Properties<Setting> { color: :by_block, linetype: :by_layer, weight: :by_layer },
      geometry: " at 0,0",
    },
  ]
}

test "a symbol comes after those that it inserts" {
  expect read_drawing(sample).symbols.keys() == ["Trinco", "Porta"]
}

fn answer_to(text: Str) -> Text {
  _ = read_drawing(text) catch e { return "{e.line}: {e.message}" }
  "accepted"
}

fn refusal(lines: Str) -> Text { answer_to("{lines}\n") }

test "a drawing that can't be trusted is refused" {
  expect refusal("circle 1") == "1: expected layer, symbol, end, object, insert or sheet"
  expect refusal("layer Ação\nlayer AÇÃO") == "2: layer AÇÃO is already declared on line 1"
  expect refusal("layer \" 0\"") == "1: layer 0 can't have spaces in its name"
  expect refusal("layer A colour=red") == "1: layer doesn't take colour="
  expect refusal("sheet S\nsheet s") == "2: sheet s is already declared on line 1"
  expect refusal("sheet S hides=A") == "1: there's no layer A"
  expect refusal("sheet S hides=0 0") == "1: expected: sheet NAME [hides=LAYER,...]"
  expect refusal("object 1 line layer=A :") == "1: there's no layer A"
  expect refusal("object 1 line :") == "1: layer= is missing"
  expect refusal("object 1 line layer=0") == "1: the colon and geometry are missing"
  expect refusal("object 1 a layer=0 :\nobject 1 b layer=0 :") == "2: the id 1 is already used"
  expect refusal("insert 1 S layer=0 :") == "1: there's no symbol S"
  expect refusal("end") == "1: there's no symbol to end"
  expect refusal("symbol S") == "1: symbol S has no `end`"
  expect refusal("symbol S\nsymbol T\nend") == "2: symbol S needs an `end` before this"
  expect refusal("symbol S\ninsert 1 T layer=0 :\nend\nsymbol T\ninsert 1 S layer=0 :\nend")
    == "1: a symbol contains itself: S > T > S"
  expect refusal("symbol S\ninsert 1 S layer=0 :\nend") == "1: a symbol contains itself: S > S"
}

test "a value that lacks its quotes is refused, and not cut off at its colon" {
  expect refusal("object 1 line layer=0 color=RAL:9010 weight=0.5 : 0,0\nsheet S")
    .starts_with("1: ")
}

test "a damaged drawing is read or refused, and never crashes" (position: u16, new_byte: u8?) {
  var damaged = copy sample.bytes
  at = Int(position) % damaged.size
  if new_byte is some(byte) { damaged[at] = byte } else { damaged.truncate(at) }
  for ending in ["", "\n"] { _ = answer_to(damaged.utf8_lossy() + ending) }
}

test "a cut is only accepted between two lines, after some sheet" (drawn: Sample, seed: u64) {
  var rng = random.new(seed), kept = "", has_sheet = false
  for line in drawn.drawing_text().split('\n') {
    expect has_sheet or answer_to(kept) != "accepted"
    for start in [line.first_bytes(rng.between(0, line.size)), line] {
      expect start.is_empty() or answer_to(kept + start) != "accepted"
    }

    kept += "{line}\n"
    if line.trim_prefix("\u{feff}").starts_with("sheet ") { has_sheet = true }
  }

  expect answer_to(kept) == "accepted"
}

// README.md gives this limit.
fn looks_like_a_good_line(name: Str) -> Bool { name.contains(" :") or (name + " ").contains(" # ") }

// Each name begins with x, which is declared too, so what's left of one that's cut would be found.
test "a name that lacks its quotes is read whole or refused, wherever it stands" {
  line = each(
    "layer L color=_ weight=0.5",
    "object _ line layer=0 : 0,0",
    "object 1 line layer=_ : 0,0",
    "object 1 line layer=0 linetype=_ weight=0.5 : 0,0",
    "insert 1 layer=0 _ : 0,0",
    "sheet _ hides=0",
    "sheet T hides=_,0",
  )
  for rest in texts_of(["y", " ", ":", "#", "\"", ",", "="], each(1..=4)) {
    name = "x" + rest
    if name.ends_with(" ") or looks_like_a_good_line(name) { continue }

    word = quote(name)
    text = "layer x\nlayer {word}\nsymbol x\nend\nsymbol {word}\nend\nsheet S\n{line}\n"
    unquoted = read_drawing(text.replace("_", name)) catch e {
      expect e.line == 8 and word != name
      continue
    }

    expect unquoted == read_drawing(text.replace("_", word))
  }
}
