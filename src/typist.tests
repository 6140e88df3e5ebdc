// Writes a model as text, choosing at random among the spellings and orders that README.md allows.
import random
import ./model { Item, Model, accents, capitals, defaults, properties, quoted }

pub type Typist { rng: random.Rng }

pub fn Typist.new(seed: u64) -> Typist { Typist { rng: random.new(seed) } }

// Keeps the spelling, as a declaration or an id has to.
pub fn Typist.exact(edit self, name: Str) -> Text { quoted(name, @rng.chance(0.2)) }

pub fn Typist.respelled(edit self, name: Str) -> Text {
  var text: Text = name
  match @rng.below(4) {
    0 => text = capitals(name)
    1 => text = name.lower_ascii()
    2 => for (small, _, apart) in accents { text = text.replace(small, apart) }
    else => if name == "0.10" { text = ".1" }
  }

  @exact(text)
}

// Spaces that were typed or pasted by mistake, if any.
pub fn Typist.stray(edit self) -> Text { ["", "", "", " ", "\u{a0}", " \u{2003} "][@rng.below(6)] }

pub fn Typist.padded(edit self, name: Str) -> Text { @stray() + name + @stray() }

pub fn Typist.list(edit self, names: [Text]) -> Text {
  names.map(name => @respelled(name)).join(",")
}

pub fn Typist.layer(edit self, keyword: Str, name: Str, style: [Text]) -> Text {
  "{keyword} {@exact(name)}{@attributes(style, defaults, [])}"
}

// A value that's implied may be left out.
fn Typist.attributes(edit self, values: [Text], implied: [Text], take others: List<Text>) -> Text {
  for at, value in values {
    if value != implied[at] or @rng.chance(0.2) {
      others.push("{properties[at]}={@respelled(value)}")
    }
  }

  @rng.shuffle(edit others)
  others.map(attribute => [" ", "\t", "   "][@rng.below(3)] + attribute).join("")
}

fn Typist.item(edit self, item: Item) -> Text {
  start = if item.is_insert {
    "insert {@exact(item.id)} {@respelled(item.name)}"
  } else {
    "object {@exact(item.id)} {@exact(item.name)}"
  }

  layer = "layer={@respelled(item.layer)}"
  start + @attributes(item.settings, List.filled(3, "bylayer"), [layer]) + " :" + item.geometry
}

pub fn Typist.drawing(edit self, model: Model) -> Text {
  var blocks = List<Text>()
  @mix_in(edit blocks, model.items.map(item => @item(item)))
  @mix_in(edit blocks, model.sheets.map(sheet => {
    hides = if sheet.hides.is_empty() { "" } else { " hides={@list(sheet.hides)}" }
    "sheet {@exact(sheet.name)}{hides} # hides=0"
  }))

  @mix_in(edit blocks, ["", `# object 1 line layer=0 : "`])
  for name, style in model.layers {
    if name != "0" or style != defaults { @mix_in(edit blocks, [@layer("layer", name, style)]) }
  }

  for name, items in model.symbols {
    lines = items.map(item => "\t{@item(item)}\n").join("")
    @mix_in(edit blocks, ["symbol {@exact(name)}\n{lines}end"])
  }

  text = blocks.join("\n") + "\n"
  if @rng.chance(0.3) { "\u{feff}" + text.replace("\n", "\r\n") } else { text }
}

// The added blocks keep their order.
fn Typist.mix_in(edit self, edit blocks: List<Text>, added: [Text]) {
  var at = 0
  for block in added {
    at = @rng.between(at, blocks.size)
    blocks.insert(at, block)
    at += 1
  }
}
