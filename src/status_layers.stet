// The layers that statuses add to a standard: each one that a rule names, followed by each status.
import unicode { name_key }
import ./mapping { Rule }
import ./names { Declaration, Names }
import ./style { Style }
import ./syntax { InputError, quote }

pub data StatusLayer { plain: Text, status: Text }

fn StatusLayer.spelled_out(self) -> Text { @plain + @status }

fn StatusLayer.describe(self) -> Text { "{quote(@plain)} with {quote(@status)}" }

// A status layer that's declared keeps that spelling. Fails if a name would have two meanings.
pub fn name_status_layers(
  rules: [Rule],
  status_lines: [Rule],
  declared: Names,
  review: Declaration,
) -> Map<StatusLayer, Text> {
  var layer_names = Map<StatusLayer, Text>(), by_key = Map<Text, StatusLayer>()
  for plain in Set.of(rules.map(rule => rule.target)) {
    for status_line in status_lines {
      layer = StatusLayer { plain, status: status_line.target }
      if layer_names.has(layer) { continue }

      name = declared.get(layer.spelled_out())?.name else layer.spelled_out()
      if by_key.put(name_key(name), layer) is some(other) {
        message = "{quote(name)} would be both {other.describe()} and {layer.describe()}"
        fail InputError { line: status_line.line, message }
      }

      layer_names[layer] = name
    }
  }

  for rule in rules {
    refuse_status_layer("a rule", rule.target, rule.line, by_key)
  }

  refuse_status_layer("the review line", review.name, review.line, by_key)
  layer_names
}

fn refuse_status_layer(subject: Str, name: Text, line: Int, by_key: Map<Text, StatusLayer>) {
  if by_key.get(name_key(name)) is some(layer) {
    message = "{subject} can't name the status layer {quote(name)}, which is {layer.describe()}"
    fail InputError { line, message }
  }
}

// A status layer that isn't declared has its plain layer's style, and comes straight after it.
pub fn with_status_layers(
  declared: Map<Text, Style>,
  layer_names: Map<StatusLayer, Text>,
) -> Map<Text, Style> {
  var undeclared = Map<Text, List<Text>>()
  for layer, name in layer_names {
    if not declared.has(name) { undeclared.get_or_insert(layer.plain, []).push(name) }
  }

  var styles = Map<Text, Style>()
  for plain, style in declared {
    styles[plain] = style
    followers = undeclared.get(plain) else continue
    for name in followers { styles[name] = style }
  }

  styles
}
