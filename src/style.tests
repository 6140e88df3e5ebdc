import ./syntax { InputError }

fn statement_with(key: Str, value: Str) -> Statement {
  Statement { line: 1, keyword: "layer", attributes: [syntax.Attribute { key, values: [value] }] }
}

test "a value has one spelling" {
  expect read_style(statement_with("color", "RED")) == Style { ..default_style, color: "red" }
  expect read_style(statement_with("weight", each("0.5", "0.50", ".5"))).weight == "0.50"
  expect read_style(statement_with("weight", "Default")) == default_style
}

test "a weight is a width that isn't negative" {
  expect read_style(statement_with("weight", each("thick", "-1", "0.125"))) fails InputError { .. }
}

test "only an object inherits" {
  expect read_style(statement_with("color", each("bylayer", "ByBlock"))) fails InputError { .. }
  expect read_settings(statement_with("color", "ByBlock"))
    == Properties<Setting> { color: :by_block, linetype: :by_layer, weight: :by_layer }
  expect read_settings(statement_with("weight", "1")).weight == :own("1.00")
}
