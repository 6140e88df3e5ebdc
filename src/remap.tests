// Tries `remap` from text to text. Generated drawings are compared with the slow model. Then come
// tests that any name, geometry or letter of a style comes through, and that a symbol's size and
// the layers that it's inserted on don't multiply the work.
import sim
import unicode
import ./model { Flat, Item, Model, capitals, quoted, read_model }
import ./report_model { check_report, label_of }
import ./samples { Sample, all_suffixes, busy_sample, lining, review }
import ./standard { read_standard }
import ./typist { Typist }

fn remap_sample(sample: Sample, suffixes: [Text]) -> Delivery {
  remap(read_drawing(sample.drawing_text()), read_standard(sample.standard_text(suffixes)))
}

// Returns the names that each of the standard's layers is split into, from the one on the most
// sheets. It's none if the suffixes run out.
fn expected_names(sample: Sample, suffixes: [Text]) -> Map<Text, List<Text>>? {
  // Only the wall and the lining can want the same name. The wall gives way if it has to.
  order = sample.layers().map(((name, _)) => name)
  names_in_order(sample, suffixes, order)
    else names_in_order(sample, suffixes, order.sorted_by(name => name != lining))
}

fn names_in_order(sample: Sample, suffixes: [Text], order: [Text]) -> Map<Text, List<Text>>? {
  by_layer = sample.model().flatten().group_by(flat => sample.assigned_layer(flat))
  var taken = order.map(name => capitals(name)), names = Map<Text, List<Text>>()
  for base in order {
    assigned: [Flat] = by_layer.get(base) else []
    names[base] = if assigned.is_empty() { [] } else { [base] }
    for position in 2..=Set.of(assigned.map(flat => flat.hidden_on)).size {
      numbers: List<Text> = if base == review {
        List.filled_by(20, n => "-{position + n}")
      } else {
        []
      }

      suffix = try (suffixes + numbers).first_where(each => not taken.has(capitals(base + each)))
      taken.push(capitals(base + suffix))
      names[base].push(base + suffix)
    }
  }

  names
}

fn check_objects(before: [Flat], after: [Flat]) {
  expect after.size == before.size
  for index, was in before {
    now = after[index]
    expect now.looks_like(was)
    for property, setting in was.item.settings {
      expect setting == "bylayer" or now.item.settings[property] == setting
    }
  }
}

fn check_layers(sample: Sample, names: Map<Text, List<Text>>, converted: Model) {
  // Objects on a layer are all on the same sheets. There's just one name for each set of sheets, so
  // this also shows that no layer is split without need.
  after = converted.flatten()
  var hidden_by_layer = Map<Text, List<Text>>()
  for index, was in sample.model().flatten() {
    layer = after[index].layer
    expect names[sample.assigned_layer(was)].has(layer)
    expect hidden_by_layer.get_or_insert(layer, was.hidden_on) == was.hidden_on
  }

  var layers = Map<Text, List<Text>>()
  layers["0"] = model.defaults
  for (base, style) in sample.layers() {
    expect names[base].map(name => hidden_by_layer[name].size).is_sorted()
    for name in names[base] { layers[name] = style }
  }

  expect converted.layers == layers and converted.layers.keys() == layers.keys()
}

// A line loses `bylayer` only if, in some place, its new layer's style would be wrong.
fn check_overrides_are_needed(before: [Flat], converted: Model) {
  var added = Set<(Text, Int)>(), needed = Set<(Text, Int)>()
  for index, now in converted.flatten() {
    for property, setting in before[index].item.settings {
      if setting != "bylayer" { continue }
      if now.item.settings[property] != "bylayer" { added.add((label_of(now), property)) }
      if now.style[property] != converted.layers[now.layer][property] {
        needed.add((label_of(now), property))
      }
    }
  }

  expect added == needed
}

fn check_delivery(sample: Sample, names: Map<Text, List<Text>>, delivery: Delivery) {
  original = sample.model()
  converted = read_model(delivery.text)
  before = original.flatten()
  expect converted.sheets.map(sheet => sheet.name) == original.sheets.map(sheet => sheet.name)
  check_objects(before, converted.flatten())
  check_layers(sample, names, converted)
  check_overrides_are_needed(before, converted)
  check_report(sample, converted, delivery.report)
  expect delivery.needs_review == before.any(flat => sample.assigned_layer(flat) == review)
}

// A drawing is refused exactly when its suffixes run out.
fn check_remap(sample: Sample, suffixes: [Text]) {
  if expected_names(sample, suffixes) is some(names) {
    check_delivery(sample, names, remap_sample(sample, suffixes))
  } else {
    expect suffixes != all_suffixes
    expect remap_sample(sample, suffixes) fails SuffixShortage { .. }
  }
}

type FewSuffixes = Int where 0 <= it <= 6

fn check_sample(sample: Sample, count: FewSuffixes) {
  for variant in [sample, sample.without_statuses()] {
    check_remap(variant, all_suffixes)
    check_remap(variant, all_suffixes[..count])
  }
}

test "a conversion agrees with the model" (sample: Sample, count: FewSuffixes) {
  check_sample(sample, count)
}

test "a busy drawing's conversion agrees with the model" (seed: u64, count: FewSuffixes) {
  check_sample(busy_sample(seed), count)
}

// The samples' names are few, so this tries any that the readers accept.
test "any name and any geometry come through unchanged" (start: Text, geometry: Text) {
  name = start + each("", "#")
  if name.has('\n') or geometry.has('\n') or geometry.has('\r') { return }  // These end a line.

  word = quoted(name, is_forced: true)
  standard = read_standard(
    "layer {word}\nreview {quoted(name + "?", true)}\nrule -> {word}"
  ) catch _ {
    expect name.is_blank()
      or name.chars.any(c => c.is_unsafe_to_print())
      or unicode.trim(name) == "0"
    return
  }

  original = read_drawing("""
    layer {word}
    symbol {word}
    object {word} {word} layer=0 linetype={quoted("-" + name, true)} :{geometry}
    end
    insert {word} {word} layer={word} :{geometry}
    sheet {word} hides={word}

    """)
  flats = read_model(remap(original, standard).text).flatten()
  expect flats.size == 2
  for flat in flats {
    expect flat.item.id == name and flat.item.name == name and flat.item.geometry == geometry
    expect flat.layer == unicode.trim(name) and flat.hidden_on == [name]
  }
}

fn letters_with_case() -> List<Text> {
  var letters = List<Text>()
  for code in 0..0x20000 {
    c = Char.of(u32(code)) else continue
    if unicode.is_lower(c) or unicode.lower_char(c) != c { letters.push("{c}") }
  }

  letters
}

// The layer APART has its accents as separate characters. The rule's color has ß as SS.
test "every letter of a color or a line type is delivered as itself, in lower case" {
  for letters in letters_with_case().chunks(500) {
    value = letters.join("-")
    apart = unicode.nfd(value)
    style = "color={value} linetype={value}"
    pattern = unicode.fold_full(apart).upper_ascii()
    standard = read_standard("""
      layer A {style}
      review R
      rule kind=line color={pattern} linetype={value} -> A
      """)
    original = read_drawing("""
      layer JOINED {style}
      layer APART color={apart} linetype={apart}
      object 1 line layer=APART :
      object 2 line layer=0 {style} :
      object 3 text layer=JOINED :
      sheet S

      """)
    delivery = remap(original, standard)
    flats = read_model(delivery.text).flatten()
    small = unicode.nfc(unicode.lower_simple(apart))
    expect flats.all(flat => flat.style == [small, small, "default"])
    expect flats.map(flat => flat.layer) == ["A", "A", "R"]
    expect flats[0].item.settings == ["bylayer", "bylayer", "bylayer"]
    expect delivery.report.contains("color={small} (kept), linetype={small} (kept)\n    2\n")
    expect delivery.report.contains("color={small} (added), linetype={small} (added)\n    3\n")
  }
}

// Each object in a symbol is there `copies` times, and each symbol is also inserted on each lot.
fn estate_of(sample: Sample, copies: Int, lots: Int) -> Model {
  var estate = sample.model()
  for lot in 0..lots { estate.layers["Lote {lot}"] = model.defaults }
  for symbol, items in sample.model().symbols {
    for number in 1..copies {
      estate.symbols[symbol].append(items.map(item => Item { ..item, id: "{item.id} {number}" }))
    }

    for lot in 0..lots {
      estate.items.push(Item {
        id: "{symbol} {lot}",
        is_insert: true,
        name: symbol,
        layer: "Lote {lot}",
        settings: List.filled(3, "bylayer"),
        geometry: "",
      })
    }
  }

  estate
}

// The bytes that are allocated stand for the work that's done.
data Cost { work: Int, report_size: Int }

fn cost_of(sample: Sample, copies: Int, lots: Int) -> Cost {
  var typist = Typist(sample.spelling), report_size = 0
  original = read_drawing(typist.drawing(estate_of(sample, copies, lots)))
  standard = read_standard(sample.standard_text(all_suffixes))
  work = sim.bytes_allocated(() => { report_size = remap(original, standard).report.size })
  Cost { work, report_size }
}

test "large symbols on many layers cost no more than each apart, but for their report" (seed: u64) {
  sample = busy_sample(seed)
  apart = cost_of(sample, 16, 1).work + cost_of(sample, 1, 16).work - cost_of(sample, 1, 1).work
  together = cost_of(sample, 16, 16)
  expect together.work <= apart + 10 * together.report_size
}
