// What the user is told about a conversion. Objects are named as they are in the new drawing.
import unicode
import ./appearance { Appearance }
import ./conversion { Conversion }
import ./drawing { Content, Drawing, HiddenOn, Object, layer_zero }
import ./layer_plan { Group, group_of }
import ./standard { Standard }
import ./style { Property }
import ./survey { Survey }
import ./syntax { in_quotes, quote }

type Row = List<Text>

table Topic    | title: Str {
  conflicts    | "Conflicting rules"
  unclassified | "Unclassified objects"
  overrides    | "Style overrides"
}

data Finding { topic: Topic, text: Text }

// The objects that a finding is about. One in a symbol can be under several, since its inserts may
// be on different layers.
type Listing {
  lines: List<Text> = [],
  batches: Set<(Text, Int)> = Set(),  // Those that are listed, each after its symbol's version.
}

type Report {
  original: read Drawing,
  survey: read Survey,
  conversion: read Conversion,
  findings: Map<Finding, Listing> = Map(),
}

pub fn write_report(
  original: Drawing,
  survey: Survey,
  standard: Standard,
  conversion: Conversion,
) -> Text {
  var report = Report { original, survey, conversion }
  report.note_top_level()
  for number, placement in survey.placements {
    :insert(symbol) = placement.content else continue
    :insert(version) = conversion.outcomes[number].content else panic("an insert stays an insert")
    report.note_batches(symbol, version, placement.placement_by_batch)
  }

  unused: List<Row> = conversion.versions.filter_map((symbol, versions) => {
    if versions.is_empty() { [quote(symbol)] } else { none }
  })

  var sections: List<Text> = [
    table_section("Layers", ["LAYER", "FROM", "HIDDEN ON"], report.layer_rows()),
    findings_section(:conflicts, report.findings),
    findings_section(:unclassified, report.findings),
    findings_section(:overrides, report.findings),
    table_section(
      "Duplicated symbols",
      ["SYMBOL", "VERSION", "INSERTED ON"],
      report.version_rows(),
    ),
    table_section("Unused symbols, left out", ["SYMBOL"], unused),
  ]
  if standard.wants_unaccented_symbols {
    sections.push(
      table_section("Renamed symbols", ["SYMBOL", "DELIVERED AS"], report.renamed_rows())
    )
  }

  sheets = original.sheets.size.with_noun("sheet", "sheets")
  "Checked {sheets}: the same objects, geometry and styles as before.\n\n" + sections.join("\n")
}

const line_width = 100

fn Listing.add(edit self, label: Str) {
  if edit @lines.last() is some(line) and line.size + label.size < line_width {
    line.add(" {label}")
  } else {
    @lines.push("    {label}")
  }
}

fn findings_section(topic: Topic, findings: Map<Finding, Listing>) -> Text {
  if not findings.any((finding, _) => finding.topic == topic) { return "{topic.title}: none\n" }

  var text = "{topic.title}:\n"
  for finding, listing in findings {
    if finding.topic != topic { continue }
    text.add("  {finding.text}\n")
    for line in listing.lines { text.add("{line}\n") }
  }

  text
}

fn table_section(title: Str, columns: Row, take rows: List<Row>) -> Text {
  if rows.is_empty() { return "{title}: none\n" }
  rows.insert(0, columns)
  "{title}:\n" + indented_table(rows)
}

fn indented_table(take rows: List<Row>) -> Text {
  for edit row in rows { row.insert(0, "") }
  unicode.format_table(rows, [])
}

fn Report.note_top_level(edit self) {
  for at, object in @original.objects {
    findings = @findings_about(object, @conversion.drawing.objects[at], @survey.top_level[at])
    for finding in findings {
      @findings.get_or_insert(finding, Listing {}).add(label_part(object.id))
    }
  }
}

// Lists what's found in one insert, unless an earlier one has.
fn Report.note_batches(edit self, symbol: Text, version: Text, placement_by_batch: [Int]) {
  objects = @original.symbols[symbol]
  rewritten = @conversion.drawing.symbols[version]
  var unlisted = Map<Finding, List<Int>>()
  for batch, positions in @survey.batches[symbol].positions_by_batch {
    first = positions[0]
    for finding in @findings_about(objects[first], rewritten[first], placement_by_batch[batch]) {
      if @findings.get_or_insert(finding, Listing {}).batches.add((version, batch)) {
        unlisted.get_or_insert(finding, []).extend(positions)
      }
    }
  }

  prefix = "{label_part(version)}/"
  for finding, positions in unlisted {
    edit listing = @findings[finding]
    for at in positions.sorted() { listing.add(prefix + label_part(objects[at].id)) }
  }
}

fn Report.findings_about(self, object: Object, rewritten: Object, number: Int) -> List<Finding> {
  placement = @survey.placements[number]
  outcome = @conversion.outcomes[number]
  overrides = @describe_overrides(object, rewritten, outcome.appearance)
  if placement.verdict is :mapped(_) and overrides.is_empty() { return [] }

  var findings = List<Finding>()
  move = "{quote(placement.appearance.layer)} -> {quote(outcome.appearance.layer)}"
  if not overrides.is_empty() {
    findings.push(Finding { topic: :overrides, text: "{move}: {overrides.join(", ")}" })
  }

  match placement.verdict {
    :mapped(_) => {}
    :unclassified => {
      text = "{move}: {describe_content(placement.content)} matches no rule"
      findings.push(Finding { topic: :unclassified, text })
    }
    :conflict(rules) => {
      named = rules.map(rule => "{quote(rule.target)} (line {rule.line})").join(", ")
      text = "{move}: {describe_content(placement.content)} matches {named}"
      findings.push(Finding { topic: :conflicts, text })
    }
  }

  findings
}

// A slash joins a symbol to an id, so one inside either is quoted. Otherwise a reader couldn't tell
// object 1 of the symbol S from an object whose id is S/1.
fn label_part(name: Str) -> Text {
  if name.has('/') { in_quotes(name) } else { quote(name) }
}

fn describe_content(content: Content) -> Text {
  match content {
    :shape(kind) => quote(kind)
    :insert(symbol) => "insert of {quote(symbol)}"
  }
}

// An override is a value that the object sets itself, or inherits against its new layer's.
fn Report.describe_overrides(
  self,
  object: Object,
  rewritten: Object,
  printed: Appearance,
) -> List<Text> {
  layer_style = @conversion.drawing.layers[printed.layer].style
  Property.all.filter_map(property => {
    value = printed.style.get(property)
    is_own = rewritten.settings.get(property) is :own(_)
    if not is_own and value == layer_style.get(property) { return none }
    origin = match object.settings.get(property) {
      :by_layer => "added"
      :by_block => "inherited"
      :own(_) => "kept"
    }

    "{property.name}={quote(value)} ({origin})"
  })
}

fn Report.layer_rows(self) -> List<Row> {
  var sources = Map<Text, Set<Text>>()
  for number, placement in @survey.placements {
    layer = @conversion.outcomes[number].appearance.layer
    sources.get_or_insert(layer, Set()).add(placement.appearance.layer)
  }

  var rows = List<Row>()
  for name, layer in @conversion.drawing.layers {
    if name == layer_zero { continue }
    rows.append(source_rows(quote(name), sources[name], layer.hidden_on, @original.sheets))
  }

  rows
}

const no_sheets = "-"

// A row for each original layer that feeds a new one. Only the first names the new one.
fn source_rows(label: Text, sources: Set<Text>, hidden_on: HiddenOn, sheets: [Text]) -> List<Row> {
  var hiding = List<Text>()
  for sheet, name in sheets {
    if hidden_on[sheet] {
      hiding.push(if name == no_sheets { in_quotes(name) } else { quote(name) })
    }
  }

  var rows: List<Row> = sources.keys().sorted().map(source => ["", quote(source)])
  rows[0][0] = label
  rows[0].push(if hiding.is_empty() { no_sheets } else { hiding.join(", ") })
  rows
}

fn Report.version_rows(self) -> List<Row> {
  var layers_by_version = Map<Text, Set<Text>>()
  for outcome in @conversion.outcomes {
    :insert(version) = outcome.content else continue
    layers_by_version.get_or_insert(version, Set()).add(quote(outcome.appearance.layer))
  }

  var rows = List<Row>()
  for symbol, versions in @conversion.versions {
    if versions.size < 2 { continue }
    for version in versions {
      rows.push([quote(symbol), quote(version), layers_by_version[version].keys().join(", ")])
    }
  }

  rows
}

fn Report.renamed_rows(self) -> List<Row> {
  @conversion.versions.filter_map((symbol, versions) => {
    delivered = try versions.first()
    if delivered != symbol { [quote(symbol), quote(delivered)] } else { none }
  })
}

// Says which objects can't share a layer, for each layer that ran out of suffixes.
pub fn explain_shortage(
  unnamed: [Group],
  original: Drawing,
  survey: Survey,
  standard: Standard,
) -> Text {
  var sources = Map<Group, Set<Text>>()
  for placement in survey.placements {
    sources.get_or_insert(group_of(placement, standard), Set()).add(placement.appearance.layer)
  }

  var text = ""
  for base in Set.of(unnamed.map(group => group.base)) {
    var rows: List<Row> = [["GROUP", "FROM", "HIDDEN ON"]], count = 0
    for group, layers in sources {
      if group.base != base { continue }
      count += 1
      rows.append(source_rows("{count}", layers, group.hidden_on, original.sheets))
    }

    missing = unnamed.count(group => group.base == base).with_noun("more suffix", "more suffixes")
    text.add("{quote(base)} needs {missing}, for {count} groups that are on different sheets:\n")
    text.add(indented_table(rows))
  }

  text
}
