// The client's layer standard, with the rules that map onto it. README.md describes the format.
import unicode
import ./drawing { layer_zero }
import ./mapping { Condition, Rule, Subject }
import ./names { Declaration, Names }
import ./status_layers { StatusLayer, are_well_named, name_status_layers, with_status_layers }
import ./style { Property, Style, property_names }
import ./syntax { Attribute, InputError, Statement, each_statement, quote }

pub data Standard {
  styles: Map<Text, Style>,  // Of the client's layers, status layers and review layer, by name.
  review_layer: Text,
  suffixes: List<Text>,
  rules: List<Rule>,
  status_lines: List<Rule> = [],                  // Each one's target is its status.
  status_layers: Map<StatusLayer, Text> = Map(),  // Each one's name in `styles`.
  wants_unaccented_symbols: Bool = false,
}

// No name has two uses, among the rules' layers, the status layers and the review layer.
pub spec fn Standard.is_unambiguous(self) -> Bool {
  are_well_named(@status_layers, @rules, @status_lines, @review_layer)
    and every rule in @rules { rule.target != @review_layer }
}

pub fn read_standard(text: Str) -> Standard {
  claim if succeeds { result.is_unambiguous() }

  var reader = Reader {}
  each_statement(text, :loose, statement => reader.add(statement))
  reader.finish()
}

type Reader {
  layer_names: Names = Names("layer"),
  styles: Map<Text, Style> = Map(),
  review: Declaration? = none,
  suffixes: List<Text> = [],
  // These are read last, since a layer may be declared below.
  rule_statements: List<Statement> = [],
  status_lines: List<Rule> = [],
  statuses: Map<Text, Declaration> = Map(),  // By key, with the spelling of each one's first line.
  wants_unaccented_symbols: Bool = false,
}

fn Reader.add(edit self, statement: Statement) {
  match statement.keyword {
    "layer" => _ = @add_layer(statement)
    "review" => @add_review_layer(statement)
    "suffixes" => @add_suffixes(statement)
    "rule" => @rule_statements.push(statement)
    "status" => @add_status_line(statement)
    "symbols" => @add_symbols_line(statement)
    else => fail statement.error("expected layer, review, suffixes, rule, status or symbols")
  }
}

// Returns the layer's name.
fn Reader.add_layer(edit self, statement: Statement) -> Text {
  statement.check_form("{statement.keyword} NAME [STYLE]", 1, property_names)
  name = unicode.trim(statement.words[0])
  @layer_names.declare(name, statement.line)
  if name == layer_zero {
    fail statement.error("layer 0 is kept for objects that inherit their layer")
  }

  @styles[name] = style.read_style(statement)
  name
}

fn Reader.add_review_layer(edit self, statement: Statement) {
  name = @add_layer(statement)
  if @review is not none { fail statement.error("there can only be one review layer") }
  @review = Declaration { name, line: statement.line }
}

fn Reader.add_suffixes(edit self, statement: Statement) {
  statement.check_form("suffixes SUFFIX ...", statement.words.size, [])
  @suffixes.append(statement.words.map(word => as_suffix(word)))
}

fn Reader.add_status_line(edit self, statement: Statement) {
  name = as_suffix(read_target(statement, "STATUS"))
  first =
    @statuses.get_or_insert(unicode.name_key(name), Declaration { name, line: statement.line })
  @status_lines.push(read_rule(statement, first.name))
}

fn Reader.add_symbols_line(edit self, statement: Statement) {
  statement.check_form("symbols unaccented", 1, [])
  if statement.words[0] != "unaccented" { fail statement.error("expected: symbols unaccented") }
  @wants_unaccented_symbols = true
}

// Checks what depends on more than one line, and puts the standard together.
fn Reader.finish(take self) -> Standard {
  claim if succeeds { result.is_unambiguous() }

  review = @review else fail InputError { line: 1, message: "a `review NAME` line is needed" }
  rules = read_rules(take @rule_statements, @layer_names, review.name)
  check_suffixes_are_neutral(@suffixes, @statuses)
  status_names = name_status_layers(rules, @status_lines, @layer_names, review)
  Standard {
    styles: with_status_layers(@styles, status_names),
    review_layer: review.name,
    suffixes: @suffixes,
    rules,
    status_lines: @status_lines,
    status_layers: status_names,
    wants_unaccented_symbols: @wants_unaccented_symbols,
  }
}

fn read_rules(
  take statements: List<Statement>,
  layer_names: Names,
  review_layer: Str,
) -> List<Rule> {
  claim if succeeds {
    every rule in result { rule.target != review_layer }
  }

  var rules = List<Rule>()
  for statement in take statements {
    layer = layer_names.spelling(statement, read_target(statement, "LAYER"))
    if layer == review_layer { fail statement.error("a rule can't name the review layer") }
    rules.push(read_rule(statement, layer))
  }

  rules
}

// Spaces that begin a status or a neutral suffix stay, since they part it from the layer's name.
fn as_suffix(word: Str) -> Text { unicode.split_suffix_where(word, c => c.is_space()).0 }

fn check_suffixes_are_neutral(suffixes: [Text], statuses: Map<Text, Declaration>) {
  for suffix in suffixes {
    if statuses.get(unicode.name_key(suffix)) is some(status) {
      message = "{quote(status.name)} is a status, so it can't also be in `suffixes`"
      fail InputError { line: status.line, message }
    }
  }
}

// Reads the conditions of a rule or a status line, whose layer or status has already been read.
fn read_rule(statement: Statement, take target: Text) -> Rule {
  conditions = statement.attributes.map(attribute => read_condition(statement, attribute))
  Rule { line: statement.line, conditions, target }
}

// Returns the word after the arrow. `placeholder` stands for it in the message.
fn read_target(statement: Statement, placeholder: Str) -> Text {
  if statement.words.size != 2 or statement.words[0] != "->" or statement.geometry is not none {
    fail statement.error("expected: {statement.keyword} KEY=PATTERN ... -> {placeholder}")
  }

  statement.words[1]
}

fn read_condition(statement: Statement, attribute: Attribute) -> Condition {
  subject: Subject = match attribute.key {
    "layer" => :layer
    "kind" => :kind
    "symbol" => :symbol
    else => :style(
      Property.from_name(attribute.key)
        else fail statement.error("{statement.keyword} doesn't take {attribute.key}=")
    )
  }

  if subject == :style(:weight) and may_have_decimal_comma(attribute.values) {
    fail statement.error(
      "a weight's decimals follow a point: write 0.25 for one, or 1.0,2.0 for two"
    )
  }

  patterns = attribute.values.map(value => {
    unicode.name_key(
      if subject is :style(property) { style.read_value(statement, property, value) } else { value }
    )
  })

  Condition { subject, is_negated: attribute.is_negated, patterns }
}

// A comma separates values, so 0,25 arrives as two whole numbers in a row.
fn may_have_decimal_comma(values: [Text]) -> Bool {
  any at in 1..values.size {
    values[at - 1].to_int() is not none and values[at].to_int() is not none
  }
}
