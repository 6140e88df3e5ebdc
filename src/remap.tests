// Compares `remap` with a slow model on generated drawings. The model flattens every symbol and
// goes sheet by sheet. Of the program's code, it uses only the reader.
import ./drawing { Object }
import ./standard { read_standard }
import ./style { Property }

table SampleLayer | text: Str | style: Str {
  zero            | "0"       | "color=green"
  red             | "Red"     | "color=red"
  thin            | "Thin"    | "color=red weight=0.10"
  blue            | "Blue"    | "color=blue linetype=dashed"
}

table SampleSettings | text: Str {
  by_layer           | ""
  by_block           | "color=byblock linetype=byblock weight=byblock"
  red                | "color=red linetype=byblock"
  blue               | "color=blue weight=0.10"
}

table SampleRule | text: Str             | target: Str {
  red_layer      | "layer=r*"            | "A"
  not_text       | "layer!=0 kind!=text" | "A"
  is_text        | "kind=text"           | "B"
  blue_color     | "color=blue"          | "B"
  in_middle      | "symbol=S1"           | "B"
  outside        | "symbol!=S1,S2"       | "A"
}

type SampleContent = line | text | insert_next | insert_innermost
data SampleObject { content: SampleContent, layer: SampleLayer, settings: SampleSettings }
type SampleObjects = List<SampleObject> where it.size <= 5

// Levels 0 to 2 are the symbols S0 to S2, and level 3 is the drawing itself.
data Sample { levels: [SampleObjects; 4], sheets: [List<SampleLayer>; 3], rules: List<SampleRule> }

fn Sample.drawing_text(self) -> Text {
  var text = ""
  for layer in SampleLayer.all { text += "layer {layer.text} {layer.style}\n" }
  for level, objects in @levels {
    if level < 3 { text += "symbol S{level}\n" }
    for index, object in objects {
      id = "{level}.{index}"
      text += match object.content {
        :insert_next if level > 0 => "insert {id} S{level - 1}"
        :insert_innermost if level > 0 => "insert {id} S0"
        :text => "object {id} text"
        else => "object {id} line"
      }

      text += " layer={object.layer.text} {object.settings.text} : {index}, {level} \n"
    }

    if level < 3 { text += "end\n" }
  }

  for index, hidden in @sheets {
    text += "sheet {index}"
    if hidden.size > 0 {
      text += " hides=" + hidden.map(layer => layer.text).join(",")
    }

    text += "\n"
  }

  text
}

// Three sheets make at most eight groups, so seven suffixes are always enough.
fn Sample.standard_text(self, suffix_count: Int) -> Text {
  "layer A color=red\nlayer B color=blue weight=0.10\nreview R\n"
    + "suffixes {range_of(suffix_count).map(n => "-{n}").join(" ")}\n"
    + @rules.map(rule => "rule {rule.text} -> {rule.target}\n").join("")
}

fn range_of(count: Int) -> List<Int> { List.filled_by(count, n => n) }

// One placed object: the inserts around it from the outermost, and then itself.
type Chain = List<Object>

fn flatten(drawing: Drawing, objects: [Object], around: Chain = []) -> List<Chain> {
  var chains = List<Chain>()
  for object in objects {
    chain = around + [object]
    chains.push(chain)
    if object.content is :insert(symbol) {
      chains.append(flatten(drawing, drawing.symbols[symbol], chain))
    }
  }

  chains
}

fn layer_of(chain: [Object]) -> Text {
  chain.last_where(object => object.layer != "0")?.layer else "0"
}

fn sheets_showing(drawing: Drawing, chain: [Object]) -> List<Int> {
  range_of(3).filter(sheet => {
    range_of(chain.size).all(at => not drawing.layers[layer_of(chain[..at + 1])].hidden_on[sheet])
  })
}

fn printed(drawing: Drawing, chain: [Object], property: Property) -> Text {
  object = chain.last() else return ["white", "continuous", "default"][Int(property)]
  match object.settings.get(property) {
    :own(value) => value
    :by_layer => drawing.layers[layer_of(chain)].style.get(property)
    :by_block => printed(drawing, chain[..chain.size - 1], property)
  }
}

fn SampleRule.matches(self, drawing: Drawing, chain: [Object]) -> Bool {
  is_text = chain[chain.size - 1].content == :shape("text")
  match self {
    :red_layer => layer_of(chain) == "Red"
    :not_text => layer_of(chain) != "0" and not is_text
    :is_text => is_text
    :blue_color => printed(drawing, chain, :color) == "blue"
    :in_middle => chain.any(object => object.content is :insert("S1"))
    :outside => not chain.any(object => object.content is :insert("S1") | :insert("S2"))
  }
}

fn Sample.targets(self, drawing: Drawing, chain: [Object]) -> List<Str> {
  Set.of(@rules.filter(rule => rule.matches(drawing, chain)).map(rule => rule.target)).keys()
}

fn is_listed(report_text: Str, title: Str, chain: [Object]) -> Bool {
  var label = chain[chain.size - 1].id
  if chain.size > 1 and chain[chain.size - 2].content is :insert(symbol) {
    label = "{symbol}/{label}"
  }

  section = report_text.split_text("\n\n").first_where(part => part.starts_with(title)) else ""
  var is_about_layer = false
  for line in section.lines() {
    if not line.starts_with("    ") {
      is_about_layer = line.contains("-> {layer_of(chain)}:")
    } else if is_about_layer and line.words().has(label) {
      return true
    }
  }

  false
}

test "a conversion agrees with the model" (sample: Sample) {
  original = read_drawing(sample.drawing_text())
  delivery = remap(original, read_standard(sample.standard_text(7)))
  converted = read_drawing(delivery.text)
  before = flatten(original, original.objects)
  after = flatten(converted, converted.objects)
  expect converted.sheets == original.sheets and after.size == before.size

  var layer_by_group = Map<(Text, List<Int>), Text>()
  var group_by_layer = Map<Text, (Text, List<Int>)>()
  for index, was in before {
    now = after[index]
    expect now.map(object => (object.id, object.geometry))
      == was.map(object => (object.id, object.geometry))
    shown = sheets_showing(original, was)
    expect sheets_showing(converted, now) == shown

    layer = layer_of(now)
    for property in Property.all {
      value = printed(original, was, property)
      expect printed(converted, now, property) == value
      if value != converted.layers[layer].style.get(property) {
        expect is_listed(delivery.report, "Style overrides", now)
      }
    }

    targets = sample.targets(original, was)
    base: Text = if targets.size == 1 { targets[0] } else { "R" }
    expect layer == base or range_of(7).any(n => layer == "{base}-{n}")
    if targets.size == 0 { expect is_listed(delivery.report, "Unclassified", now) }
    if targets.size > 1 { expect is_listed(delivery.report, "Conflicting", now) }

    // Objects share a layer exactly when they have the same target and the same sheets.
    expect layer_by_group.get_or_insert((base, shown), layer) == layer
    expect group_by_layer.get_or_insert(layer, (base, shown)) == (base, shown)
  }

  expect converted.layers.size == group_by_layer.size + 1
  expect delivery.needs_review == before.any(chain => sample.targets(original, chain).size != 1)
}

test "a drawing is refused exactly when one suffix is too few" (sample: Sample) {
  original = read_drawing(sample.drawing_text())
  chains = flatten(original, original.objects)
  is_short = ["A", "B"].any(target => {
    mapped = chains.filter(chain => sample.targets(original, chain) == [target])
    Set.of(mapped.map(chain => sheets_showing(original, chain))).size > 2
  })

  standard = read_standard(sample.standard_text(1))
  if is_short {
    expect remap(original, standard) fails SuffixShortage { .. }
  } else {
    _ = remap(original, standard)
  }
}
