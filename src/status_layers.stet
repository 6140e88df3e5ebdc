// The layers that statuses add to a standard: each one that a rule names, followed by each status.
import unicode { name_key }
import ./mapping { Rule }
import ./names { Declaration, Names }
import ./style { Style }
import ./syntax { InputError, quote }

pub data StatusLayer { plain: Text, status: Text }

fn StatusLayer.describe(self) -> Text { "{quote(@plain)} with {quote(@status)}" }

// In a claim, `plain + status` could be too long for `name_key`, since a proof's texts have no
// limit. What ordinary code returns is short enough, so `spells` calls this in place of writing the
// sum.
fn spelled_out(plain: Text, status: Text) -> Text {
  claim result == plain + status

  plain + status
}

// The name is the plain layer's followed by the status, though maybe in another case.
pub spec fn spells(name: Text, plain: Text, status: Text) -> Bool {
  opaque
  spelled_out(plain, status) returns _ and name_key(spelled_out(plain, status)) == name_key(name)
}

// A status layer that's declared keeps that spelling.
fn StatusLayer.name(self, declared: Names) -> Text {
  claim spells(result, @plain, @status)

  name = spelled_out(@plain, @status)
  declared.get(name)?.name else name
}

// Each layer that a rule names has one for each status, whose name means nothing else.
pub spec fn are_well_named(
  layer_names: Map<StatusLayer, Text>,
  rules: [Rule],
  status_lines: [Rule],
  review_layer: Text,
) -> Bool {
  (every rule in rules { has_each_status(layer_names, rule.target, status_lines) })
    and every layer, name in layer_names {
      spells(name, layer.plain, layer.status)
        and name != review_layer
        and (every rule in rules { rule.target != name })
        and every other, other_name in layer_names {
          if other != layer { other_name != name }
        }
    }
}

spec fn has_each_status(
  layer_names: Map<StatusLayer, Text>,
  plain: Text,
  status_lines: [Rule],
) -> Bool {
  every line in status_lines { layer_names.has(StatusLayer { plain, status: line.target }) }
}

spec fn are_spelled_and_indexed(
  layer_names: Map<StatusLayer, Text>,
  by_key: Map<Text, StatusLayer>,
) -> Bool {
  every layer, name in layer_names {
    spells(name, layer.plain, layer.status) and by_key.get(name_key(name)) == layer
  }
}

// Fails if a name would have two meanings.
pub fn name_status_layers(
  rules: [Rule],
  status_lines: [Rule],
  declared: Names,
  review: Declaration,
) -> Map<StatusLayer, Text> {
  claim if succeeds { are_well_named(result, rules, status_lines, review.name) }

  var layer_names = Map<StatusLayer, Text>(), by_key = Map<Text, StatusLayer>()
  plain_layers = Set.of(rules.map(rule => rule.target))
  for plain in plain_layers {
    invariant are_spelled_and_indexed(layer_names, by_key)
    invariant every rule in rules {
      _rest.has(rule.target) or has_each_status(layer_names, rule.target, status_lines)
    }

    for status_line in status_lines {
      layer = StatusLayer { plain, status: status_line.target }
      if layer_names.has(layer) { continue }

      name = layer.name(declared)
      if by_key.put(name_key(name), layer) is some(other) {
        message = "{quote(name)} would be both {other.describe()} and {layer.describe()}"
        fail InputError { line: status_line.line, message }
      }

      layer_names[layer] = name
    }
  }

  for rule in rules {
    refuse_status_layer("a rule", rule.target, rule.line, by_key)
  }

  refuse_status_layer("the review line", review.name, review.line, by_key)
  layer_names
}

fn refuse_status_layer(subject: Str, name: Text, line: Int, by_key: Map<Text, StatusLayer>) {
  claim fails == by_key.has(name_key(name))

  if by_key.get(name_key(name)) is some(layer) {
    message = "{subject} can't name the status layer {quote(name)}, which is {layer.describe()}"
    fail InputError { line, message }
  }
}

// A status layer that isn't declared has its plain layer's style, and comes straight after it.
pub fn with_status_layers(
  declared: Map<Text, Style>,
  layer_names: Map<StatusLayer, Text>,
) -> Map<Text, Style> {
  var undeclared = Map<Text, List<Text>>()
  for layer, name in layer_names {
    if not declared.has(name) { undeclared.get_or_insert(layer.plain, []).push(name) }
  }

  var styles = Map<Text, Style>()
  for plain, style in declared {
    styles[plain] = style
    followers = undeclared.get(plain) else continue
    for name in followers { styles[name] = style }
  }

  styles
}
