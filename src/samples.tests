// Generated drawings and standards. Their names need quotes, have accents, and collide with the
// names that the program would give to suffixed layers and to copies of symbols.
import random
import ./model { Flat, Item, Model, Sheet, capitals, defaults }
import ./typist { Typist }

table SampleLayer | text: Str         | style: [Str; 3] {
  zero            | "0"               | ["green", "continuous", "default"]
  red             | "Térreo"          | ["red", "continuous", "default"]
  thin            | `#Tubo 1/2", a=*` | ["red", "continuous", "0.10"]
  blue            | "Anotação-1"      | ["blue", "traço ponto", "default"]
  axes            | "Eixos"           | ["weiss", "maßlinie", "default"]
}

table SampleSettings | values: [Str; 3] {
  by_layer           | ["bylayer", "bylayer", "bylayer"]
  by_block           | ["byblock", "byblock", "byblock"]
  red                | ["red", "byblock", "bylayer"]
  blue               | ["blue", "bylayer", "0.10"]
  dashed             | ["bylayer", "traço ponto", "byblock"]
  german             | ["weiß", "masslinie", "bylayer"]
}

// From the innermost. The second has the name of the first one's copy, and so has the last, which
// is never placed, of the third one's.
const symbols: List<Text> = ["Maçaneta", "MAÇANETA_2", `Porta 3/4"`, `porta 3/4"_2`]

// Without accents, each has the name of one of those. No rule's pattern matches them.
const lookalikes: List<Text> = ["MACANETA", "mãcane\u{301}ta", "macaneta_2", `Portã 3/4"`]
const ids: List<Text> = ["a", "A", `#1: "é"`, "Maçaneta/a", "end"]
const sheets: List<Text> = ["Demolição#", "Escala 1:50", "Térreo"]

pub const wall = `Parede "nova"`
pub const note = "Anotação"
pub const lining = `PAREDE "NOVA"-ç`
pub const review = "Revisão"

// In the order in which they choose names. `lining` spells `wall` with a suffix, and so does
// "REVISÃO-3" the review layer with a number. "ANOTAÇÃO-DÉ" declares `note` with a status.
pub const client_layers: List<(Text, List<Text>)> = [
  (wall, ["red", "continuous", "default"]),
  ("ANOTAÇÃO-DÉ", ["red", "traço ponto", "0.10"]),
  (note, ["blue", "continuous", "0.10"]),
  (lining, ["red", "traço ponto", "default"]),
  ("REVISÃO-3", defaults),
  (review, ["weiß", "continuous", "default"]),
]

// Three sheets make at most eight groups, and these are enough for that even after collisions.
pub const all_suffixes: List<Text> = [
  "-Ç", "-ç-1", "-1", "-é#", "-É#", " a:b", "-5", "-X", "-Y", "-Z",
]

// Each condition is a key with its operator, and then its patterns, separated by bars.
table SampleRule | conditions: Str                        | target: Str {
  ground_floor   | "layer=|t?rr*"                         | wall
  not_text       | "layer!=|0 & kind!=|text"              | wall
  is_text        | "kind=|text"                           | note
  blue_color     | "color=|blue"                          | note
  in_middle      | "symbol=|maçaneta_?"                   | note
  outside        | `symbol!=|maçaneta_2|porta*"`          | wall
  starred        | `layer=|térr|*\*`                      | lining
  thin_insert    | "weight=|0.10 & kind=|insert"          | lining
  dashed_handle  | "linetype=|traço * & symbol=|maçaneta" | note
  not_red        | "color!=|red|blue"                     | lining
  german         | "color=|weiß & linetype=|ma??linie"    | note
}

// What each rule means, with no patterns.
fn SampleRule.matches(self, flat: Flat) -> Bool {
  is_text = not flat.item.is_insert and flat.item.name == "Text"
  within = (flat.around + [flat.item]).filter(item => item.is_insert).map(item => item.name)
  match self {
    :ground_floor => flat.layer == SampleLayer.red.text
    :not_text => flat.layer != "0" and not is_text
    :is_text => is_text
    :blue_color => flat.style[0] == "blue"
    :in_middle => within.has(symbols[1])
    :outside => not within.has(symbols[1]) and not within.has(symbols[2])
    :starred => flat.layer == SampleLayer.thin.text
    :thin_insert => flat.style[2] == "0.10" and flat.item.is_insert
    :dashed_handle => flat.style[1] == "traço ponto" and within.has(symbols[0])
    :not_red => flat.style[0] is not "red" | "blue"
    :german => flat.style[0] is "weiß" | "weiss" and flat.style[1] is "maßlinie" | "masslinie"
  }
}

// `wall` with the last of these spells `lining` with a suffix.
table SampleStatus | text: Str {
  demolished       | "-Dé"
  added            | " nova#"
  moved            | "-ç-5"
}

// It borrows a rule's conditions.
data SampleStatusLine { like: SampleRule, status: SampleStatus }

type SampleContent = line | text | insert_next | insert_innermost
data SampleObject { content: SampleContent, layer: SampleLayer, settings: SampleSettings }
type SampleObjects = List<SampleObject> where it.size <= 5

// Levels 0 to 2 are symbols, and level 3 is the drawing itself.
pub type Sample {
  levels: [SampleObjects; 4],
  sheets: [List<SampleLayer>; 3],
  rules: List<SampleRule>,
  status_lines: List<SampleStatusLine> = [],
  declares_layer_zero: Bool,
  has_lookalikes: Bool,
  pub is_unaccented: Bool,
  pub spelling: u64,
}

// A generated Sample tends to be sparse, or to have so many rules that they all conflict. This one
// has full symbols, sheets that differ and few rules, so its layers are split many ways.
pub fn busy_sample(seed: u64) -> Sample {
  var rng = random.new(seed)
  hidden = rng.sample(SampleLayer.all, 3)
  var sample = Sample {
    levels: [[], [], [], []],
    sheets: [[hidden[0]], [hidden[1]], [hidden[2]]],
    rules: rng.sample(SampleRule.all, 1 + Int(seed % 3)),
    declares_layer_zero: rng.chance(0.5),
    has_lookalikes: rng.chance(0.5),
    is_unaccented: rng.chance(0.5),
    spelling: seed,
  }

  for level in 0..4 {
    sample.levels[level] = List.filled_by(5, _ => SampleObject {
      content: pick(edit rng, SampleContent.all),
      layer: pick(edit rng, SampleLayer.all),
      settings: pick(edit rng, SampleSettings.all),
    })
  }

  for like in rng.sample(SampleRule.all, rng.between(1, 4)) {
    sample.status_lines.push(SampleStatusLine { like, status: pick(edit rng, SampleStatus.all) })
  }

  sample
}

pub fn Sample.without_statuses(self) -> Sample { Sample { ..self, status_lines: [] } }

fn Sample.symbols(self) -> List<Text> {
  if not @has_lookalikes { return symbols }
  var rng = random.new(@spelling)
  rng.sample(symbols + lookalikes, symbols.size)
}

pub fn pick<T: Copy>(edit rng: random.Rng, items: [T]) -> T { items[rng.below(items.size)] }

pub fn Sample.model(self) -> Model {
  var model = Model { items: @items_at(3) }
  for layer in SampleLayer.all {
    model.layers[layer.text] = layer.style.map(value => Text(value))
  }

  if not @declares_layer_zero { model.layers["0"] = defaults }
  for level, name in @symbols() { model.symbols[name] = @items_at(level) }
  for at, hidden in @sheets {
    model.sheets.push(Sheet { name: sheets[at], hides: hidden.map(layer => layer.text) })
  }

  model
}

fn Sample.items_at(self, level: Int) -> List<Item> {
  names = @symbols()
  List.filled_by(@levels[level].size, index => {
    object = @levels[level][index]
    name: Text = match object.content {
      :insert_next if level > 0 => names[level - 1]
      :insert_innermost if level > 0 => names[0]
      :text => "Text"
      else => "linha reta"
    }

    Item {
      id: ids[index],
      is_insert: names.has(name),
      name,
      layer: object.layer.text,
      settings: object.settings.values.map(value => Text(value)),
      geometry: if index == level { "" } else { " {index},{level} \"É # layer=0 :\t" },
    }
  })
}

pub fn Sample.drawing_text(self) -> Text {
  var typist = Typist(@spelling)
  typist.drawing(@model())
}

// The rules come first and then the status lines, so each one's line is its position.
pub fn Sample.standard_text(self, suffixes: [Text]) -> Text {
  var typist = Typist(@spelling), text = ""
  for rule in @rules {
    target = typist.padded(rule.target)
    text += "rule{rule.conditions_text(edit typist)} -> {typist.respelled(target)}\n"
  }

  var spelled = Set<SampleStatus>()
  for line in @status_lines {
    name = line.status.text + typist.stray()
    status = if spelled.add(line.status) { typist.exact(name) } else { typist.respelled(name) }
    text += "status{line.like.conditions_text(edit typist)} -> {status}\n"
  }

  for (name, style) in client_layers {
    padded = typist.padded(name)
    text += typist.layer(if name == review { "review" } else { "layer" }, padded, style) + "\n"
  }

  if @is_unaccented { text += "symbols unaccented\n" }
  text + "suffixes " + suffixes.map(suffix => typist.exact(suffix + typist.stray())).join(" ")
}

fn SampleRule.conditions_text(self, edit typist: Typist) -> Text {
  var text = ""
  for condition in @conditions.split_text(" & ") {
    parts: List<Text> = condition.split('|').map(each => each)
    text += " " + parts[0] + typist.list(parts[1..])
  }

  text
}

// Returns the target and the line of each rule that matches.
pub fn Sample.matching_rules(self, flat: Flat) -> List<(Text, Int)> {
  var matching = List<(Text, Int)>()
  for at, rule in @rules {
    if rule.matches(flat) { matching.push((rule.target, at + 1)) }
  }

  matching
}

// Returns the status and the line of each status line that an object has, or takes from its insert.
pub fn Sample.status_lines_of(self, flat: Flat) -> List<(Text, Int)> {
  var matching = List<(Text, Int)>()
  for at, line in @status_lines {
    if line.like.matches(flat) { matching.push((line.status.text, @rules.size + at + 1)) }
  }

  if matching.is_empty() and flat.insert is some(insert) { return @status_lines_of(insert) }
  matching
}

pub fn targets_of(lines: [(Text, Int)]) -> List<Text> {
  Set.of(lines.map(((target, _)) => target)).keys()
}

pub fn Sample.assigned_layer(self, flat: Flat) -> Text {
  targets = targets_of(@matching_rules(flat))
  statuses = targets_of(@status_lines_of(flat))
  if targets.size != 1 or statuses.size > 1 { return review }
  name = (targets + statuses).join("")
  declared_spelling(name) else name
}

fn declared_spelling(name: Text) -> Text? {
  (try client_layers.first_where(((declared, _)) => capitals(declared) == capitals(name))).0
}

// All the standard's layers, with those for its statuses, in the order in which they choose names.
pub fn Sample.layers(self) -> List<(Text, List<Text>)> {
  var layers = List<(Text, List<Text>)>()
  for (plain, style) in client_layers {
    layers.push((plain, style))
    if not @rules.any(rule => rule.target == plain) { continue }
    for line in @status_lines {
      name = plain + line.status.text
      if declared_spelling(name) is none { layers.push_unique((name, style)) }
    }
  }

  layers
}
