// Works out from the model all that a report has to say. Apart from the renamed symbols, it may say
// that in any order, but has to say each thing once, and nothing else.
import ./model { Flat, Model, capitals, properties, quoted, split_outside_quotes, unaccented }
import ./samples { Sample, review, targets_of }

// One thing that a report says: a section's title, and then a table's cells, or a finding and an
// object's label.
type Entry = List<Text>

const titles: List<Text> = [
  "Layers",
  "Conflicting rules",
  "Unclassified objects",
  "Style overrides",
  "Duplicated symbols",
  "Unused symbols, left out",
]

pub fn check_report(sample: Sample, converted: Model, report: Str) {
  sections = report.split_text("\n\n").list()
  expect sections[0] == "Checked 3 sheets: the same objects, geometry and styles as before."
  expect sections[1..].map(section => Text(section.cut(':').0))
    == titles + (if sample.is_unaccented { ["Renamed symbols"] } else { [] })

  expected = Set.of(object_entries(sample, converted) + symbol_entries(sample, converted))
  expect sections[1..].flat_map(section => read_section(section)).sorted()
    == expected.keys().sorted()

  if sample.is_unaccented {
    renamed = read_section(sections[sections.size - 1]).map(entry => entry[2])
    written = converted.symbols.keys().map(name => quoted(name))
    expect renamed == written.filter(name => renamed.has(name))
  }
}

fn object_entries(sample: Sample, converted: Model) -> List<Entry> {
  after = converted.flatten()
  var entries = List<Entry>()
  for index, was in sample.model().flatten() {
    now = after[index]
    sheets: Text = if was.hidden_on.is_empty() {
      "-"
    } else {
      was.hidden_on.map(name => quoted(name)).join(", ")
    }

    entries.push(["Layers", quoted(now.layer), quoted(was.layer), sheets])

    move = "{quoted(was.layer)} -> {quoted(now.layer)}:"
    overrides = overrides_of(was, now, converted.layers[now.layer])
    if not overrides.is_empty() {
      entries.push(["Style overrides", "{move} {overrides.join(", ")}", label_of(now)])
    }

    subject = (if was.item.is_insert { "insert of " } else { "" }) + quoted(was.item.name)
    matching = sample.matching_rules(was)
    cited = if targets_of(matching).size == 1 { sample.status_lines_of(was) } else { matching }
    rules = cited.map(((target, line)) => "{quoted(target)} (line {line})")
    if matching.is_empty() {
      entries.push(["Unclassified objects", "{move} {subject} matches no rule", label_of(now)])
    } else if sample.assigned_layer(was) == review {
      entries.push([
        "Conflicting rules",
        "{move} {subject} matches {rules.join(", ")}",
        label_of(now),
      ])
    }
  }

  entries
}

pub fn label_of(flat: Flat) -> Text {
  parts = flat.around.last_items(1).map(insert => insert.name) + [flat.item.id]
  parts.map(each => quoted(each, each.has('/'))).join("/")
}

fn overrides_of(was: Flat, now: Flat, layer_style: [Text]) -> List<Text> {
  var overrides = List<Text>()
  for at, value in was.style {
    if value == layer_style[at] and now.item.settings[at] is "bylayer" | "byblock" { continue }
    mark = match was.item.settings[at] {
      "bylayer" => "added"
      "byblock" => "inherited"
      else => "kept"
    }

    overrides.push("{properties[at]}={quoted(value)} ({mark})")
  }

  overrides
}

fn wanted_name(sample: Sample, symbol: Text) -> Text {
  if sample.is_unaccented { unaccented(symbol) } else { symbol }
}

// Checks that the new drawing has just the placed symbols, named as NOTES.md says, and returns the
// name of each one's first version.
fn check_symbol_names(sample: Sample, converted: Model) -> Map<Text, Text> {
  original = sample.model()
  after = converted.flatten()
  var sources = Map<Text, Text>()
  for index, was in original.flatten() {
    if not was.item.is_insert { continue }
    expect sources.get_or_insert(after[index].item.name, was.item.name) == was.item.name
  }

  expect converted.symbols.keys().sorted() == sources.keys().sorted()

  in_use = original.symbols.keys().map(symbol => wanted_name(sample, symbol))
  var first_names = Map<Text, Text>(), written = List<Text>()
  for name, _ in converted.symbols {
    symbol = sources[name]
    others = sources.values().filter(other => other != symbol)
    base = first_names.get(symbol) else wanted_name(sample, symbol)
    if has_name(written + others, base) {
      numbered = List.filled_by(written.size + in_use.size, n => "{base}_{n + 2}")
      expect name == numbered.first_where(each => not has_name(written + in_use, each))
    } else {
      expect name == base
    }

    written.push(name)
    if not first_names.has(symbol) { first_names[symbol] = name }
  }

  first_names
}

fn has_name(names: [Text], name: Text) -> Bool {
  names.map(other => capitals(other)).has(capitals(name))
}

fn symbol_entries(sample: Sample, converted: Model) -> List<Entry> {
  original = sample.model()
  before = original.flatten()
  after = converted.flatten()
  var entries = List<Entry>()
  for symbol, name in check_symbol_names(sample, converted) {
    if name != symbol {
      entries.push(["Renamed symbols", quoted(symbol), quoted(name)])
    }
  }

  for symbol, _ in original.symbols {
    var inserts = List<Flat>()
    for index, was in before {
      if was.item.is_insert and was.item.name == symbol { inserts.push(after[index]) }
    }

    versions = Set.of(inserts.map(insert => insert.item.name))
    if inserts.is_empty() { entries.push(["Unused symbols, left out", quoted(symbol)]) }
    if versions.size < 2 { continue }
    for insert in inserts {
      entries.push([
        "Duplicated symbols",
        quoted(symbol),
        quoted(insert.item.name),
        quoted(insert.layer),
      ])
    }
  }

  entries
}

fn read_section(section: Str) -> List<Entry> {
  lines = section.lines()
  title: Text = lines[0].cut(':').0
  expect lines[0] == title + if lines.size == 1 { ": none" } else { ":" }

  var entries = List<Entry>(), heading = List<Text>()
  for at, line in lines[1..] {
    cells: List<Text> =
      line.split_text("  ").filter(cell => not cell.is_blank()).map(cell => cell.trim())
    match title {
      "Layers" | "Duplicated symbols" | "Unused symbols, left out" | "Renamed symbols"
        if at == 0 => {}
      "Layers" => {
        if cells.size == 1 { heading[1] = cells[0] } else { heading = cells }
        entries.push([title] + heading)
      }
      "Duplicated symbols" => for layer in split_outside_quotes(cells[2], ',') {
        entries.push([title, cells[0], cells[1], layer.trim()])
      }
      "Unused symbols, left out" | "Renamed symbols" => entries.push([title] + cells)
      else => if line.starts_with("    ") {
        for label in split_outside_quotes(line.trim(), ' ') {
          entries.push([title] + heading + [label])
        }
      } else {
        expect lines[at + 2].starts_with("    ")
        heading = cells
      }
    }
  }

  entries
}
