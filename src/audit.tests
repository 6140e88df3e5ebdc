import random
import ./drawing_reader { read_drawing }
import ./model { Item, Model, capitals, read_model }
import ./remap { remap }
import ./samples { Sample, all_suffixes, busy_sample, client_layers, pick, review }
import ./standard { read_standard }
import ./survey { survey_drawing }
import ./typist { Typist }

const original = """
  layer A color=red linetype=dashed weight=0.50
  layer B
  layer C
  symbol Inner
    object 3 arc layer=B : 1,1
  end
  symbol Outer
    insert 2 Inner layer=0 : 2,2
  end
  insert 1 Outer layer=A : 0,0
  object 4 line layer=C : 5,5
  object 5 text layer=C : 6,6
  object 6 spline layer=B : 7,7
  sheet S hides=A

  """

// Object 5 has conflicting rules, and object 6 has none.
const client = """
  layer DOOR color=red linetype=dashed weight=0.50
  layer WALL
  layer Wall-C
  layer NOTE
  review CHECK
  suffixes -A -B -C
  rule kind=insert -> DOOR
  rule kind=arc -> WALL
  rule layer=C -> WALL
  rule kind=text -> NOTE
  """

const delivered = """
  layer DOOR color=red linetype=dashed weight=0.50
  layer WALL color=white
  layer WALL-A
  layer CHECK
  symbol Inner
    object 3 arc layer=WALL-A : 1,1
  end
  symbol Outer
    insert 2 Inner layer=0 : 2,2
  end
  insert 1 Outer layer=DOOR : 0,0
  object 4 line layer=WALL : 5,5
  object 5 text layer=CHECK : 6,6
  object 6 spline layer=CHECK : 7,7
  sheet S hides=DOOR

  """

fn check_edit(from: Str, to: Str, standard_text: Str = client) {
  expect delivered.contains(from)
  drawing = read_drawing(original)
  standard = read_standard(standard_text)
  edited = read_drawing(delivered.replace(from, to))
  check_conversion(drawing, survey_drawing(drawing, standard), standard, edited)
}

test "suffixes and symbols' names are free, and so is where a style comes from" {
  check_edit("WALL-A", "WALL-B")
  check_edit("CHECK", each("CHECK-A", "CHECK-12"))
  check_edit("Inner", "Renamed")
  check_edit("layer=0", "layer=DOOR color=byblock linetype=dashed")
}

test "an accent in a symbol's name is found, if the standard wants none" {
  name = each("Fogão", "Foga\u{303}o")
  strict = client + "\nsymbols unaccented"
  expect check_edit("Inner", name, strict) fails Difference.accented_symbol(_)
  check_edit("Inner", name)
  check_edit("Inner", "Ø50nº2", strict)
}

test "any change to what's printed is found, at any depth" {
  expect check_edit("sheet S", "sheet T") fails Difference.sheets
  expect check_edit("object 3", "# ") fails Difference.object_count
  expect check_edit("1,1", "1,1\nobject 7 arc layer=0 :") fails Difference.object_count
  expect check_edit("1,1", "1,1 ") fails Difference.object("3")
  expect check_edit("2,2", "2,3") fails Difference.object("2")
  expect check_edit("arc", "line") fails Difference.object("3")
  expect check_edit("object 3", "object 9") fails Difference.object("3")
  expect check_edit("insert 2", "object 2") fails Difference.object("2")
  expect check_edit("object 4 line", "insert 4 Inner") fails Difference.object("4")
  expect check_edit("hides=DOOR", "hides=DOOR,WALL") fails Difference.visibility("4")
  expect check_edit("hides=DOOR", "") fails Difference.visibility("1")
  expect check_edit("layer=WALL-A", "layer=0") fails Difference.style("3")
}

test "a change to any one property is found, whether it's set or inherited" {
  property = each("color", "linetype", "weight")
  expect check_edit(": 5,5", "{property}=1 : 5,5") fails Difference.style("4")
  expect check_edit(": 2,2", "{property}=1 : 2,2") fails Difference.style("2")
  expect check_edit(": 1,1", "{property}=byblock : 1,1") fails Difference.style("3")
  expect check_edit("layer WALL-A", "layer WALL-A {property}=1") fails Difference.style("3")
}

test "an object that's hidden only by its insert can't share a layer with one that's shown" {
  expect check_edit("layer=WALL-A", "layer=WALL") fails Difference.shares_layer("3")
}

test "objects for review and classified objects are kept apart" {
  expect check_edit("text layer=CHECK", "text layer=WALL") fails Difference.shares_layer("5")
  expect check_edit("spline layer=CHECK", "spline layer=WALL") fails Difference.shares_layer("6")
  expect check_edit("line layer=WALL", "line layer=CHECK") fails Difference.shares_layer("5")
}

test "a layer is the one that the rules name, plain or with a permitted suffix" {
  (right, wrong) = each(
    ("CHECK", "NOTE"),
    ("CHECK", "0"),
    ("CHECK", "CHECK-"),
    ("CHECK", "CHECK-1X"),
    ("CHECK", "CHECK12"),
    ("WALL-A", "NOTE-A"),
    ("WALL-A", "CHECK-A"),
    ("WALL-A", "WALL-Z"),
    ("WALL-A", "WALL-A-B"),
    ("WALL-A", "WALL-2"),  // Only the review layer takes numbers.
    ("WALL-A", "WALL-C"),  // This spells another of the client's layers.
  )
  expect check_edit(right, wrong) fails Difference.wrong_layer(wrong)
}

test "a layer that holds nothing isn't delivered" {
  expect check_edit("sheet S", "layer NOTE\nsheet S") fails Difference.unused_layer("NOTE")
}

test "a layer has the client's style, even if its objects override it" {
  expect check_edit(
    "layer WALL-A\nlayer CHECK\nsymbol Inner\n  object 3 arc",
    "layer WALL-A color=red\nlayer CHECK\nsymbol Inner\n  object 3 arc color=white",
  ) fails Difference.layer_style("WALL-A")
}

test "a slip in one of a batch's objects is found, though the others are right" {
  text = """
    layer WALL
    symbol S
      object 1 line layer=WALL : 1,1
      object 2 line layer=WALL : 2,2
      object 3 line layer=WALL : 3,3
    end
    insert 4 S layer=WALL :
    sheet All

    """
  drawing = read_drawing(text)
  standard = read_standard("layer WALL\nreview CHECK\nrule -> WALL")
  survey = survey_drawing(drawing, standard)
  id: Text = each("1", "2", "3")
  restyled = read_drawing(text.replace(": {id}", "color=red : {id}"))
  expect check_conversion(drawing, survey, standard, restyled) fails Difference.style(id)
  moved = read_drawing(text.replace(": {id}", ": 9"))
  expect check_conversion(drawing, survey, standard, moved) fails Difference.object(id)
  harmless = read_drawing(text.replace(": {id}", "color=white : {id}"))
  check_conversion(drawing, survey, standard, harmless)
}

type Slip = layer | setting | content | geometry | id | lost | swapped | layer_style | sheet

// Some slips are harmless, such as a setting that gives the same style in another way.
fn make_slip(edit drawing: Model, slip: Slip, edit rng: random.Rng) {
  layer = pick(edit rng, drawing.layers.keys())
  symbol = rng.choice(drawing.symbols.keys())
  property = rng.below(3)
  value = pick(edit rng, client_layers).1[property]
  edit items = if symbol is some(name) and slip is not :content and rng.chance(0.7) {
    drawing.symbols[name]
  } else {
    drawing.items
  }

  at = rng.below(items.size)
  match slip {
    :layer => items[at].layer = layer
    :setting => items[at].settings[property] = pick(edit rng, [value, "bylayer", "byblock"])
    :content => items[at] = Item {
      ..items[at],
      is_insert: symbol is not none,
      name: symbol else "Text",
    }
    :geometry => items[at].geometry += " "
    :id => items[at].id += "x"
    :lost => _ = items.remove(at)
    :swapped => items.swap(0, at)
    :layer_style => drawing.layers[layer][property] = value
    :sheet => {
      edit hides = drawing.sheets[rng.below(3)].hides
      if hides.has(layer) { hides.retain(name => name != layer) } else { hides.push(layer) }
    }
  }
}

fn is_acceptable(sample: Sample, converted: Model) -> Bool {
  before = sample.model().flatten()
  after = converted.flatten()
  if after.size != before.size { return false }

  var groups = Map<Text, (Text, List<Text>)>()
  for index, was in before {
    now = after[index]
    group = (sample.assigned_layer(was), was.hidden_on)
    if not now.looks_like(was) or groups.get_or_insert(now.layer, group) != group { return false }
  }

  layers = sample.layers()
  converted.layers.all((name, style) => {
    (base, _) = groups.get(name) else return name == "0"
    is_permitted(name, base, layers) and layers.has((base, style))
  })
}

fn is_permitted(name: Text, base: Text, layers: [(Text, List<Text>)]) -> Bool {
  suffix = name.strip_prefix(base) else return false
  if layers.any(((declared, _)) => capitals(declared) == capitals(name)) { return suffix == "" }

  all_suffixes.has(suffix) or (base == review and suffix.to_int() is some(number) and number < 0)
}

test "after a slip, the audit passes exactly when the model does" (seed: u64, slip: Slip) {
  check_slip(busy_sample(seed), seed, slip)
  check_slip(busy_sample(seed).without_statuses(), seed, slip)
}

fn check_slip(sample: Sample, seed: u64, slip: Slip) {
  drawing = read_drawing(sample.drawing_text())
  standard = read_standard(sample.standard_text(all_suffixes))
  var edited = read_model(remap(drawing, standard).text)
  var rng = random.new(~seed)
  var typist = Typist(seed)
  make_slip(edit edited, slip, edit rng)

  converted = read_drawing(typist.drawing(edited))
  survey = survey_drawing(drawing, standard)
  if is_acceptable(sample, edited) {
    check_conversion(drawing, survey, standard, converted)
  } else {
    expect check_conversion(drawing, survey, standard, converted) fails _
  }
}
