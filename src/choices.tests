import ./style { default_style }

fn colored(color: Str) -> Style { Style { ..default_style, color } }

// The choices for an object that has to print in red on the layer NEW.
fn choices(
  layer: Str,
  color: Setting,
  new_color: Str,
  outer_layer: Str,
  outer_color: Str,
) -> Choices {
  settings = Properties<Setting> { color, linetype: :by_layer, weight: :by_layer }
  object = Object { id: "1", content: :shape("arc"), layer, settings, geometry: "" }
  wanted = Appearance { layer: "NEW", hidden_on: [], style: colored("red") }
  outer = Appearance { layer: outer_layer, hidden_on: [], style: colored(outer_color) }
  layer_style = colored(new_color)
  choices_for(object, object.content, Goal { wanted, layer_style, outer })
}

test "an object stays on layer 0 only if its insert is on its new layer" {
  expect choices("0", :by_layer, "red", "NEW", "red").layers == ["0", "NEW"]
  expect choices("OLD", :by_layer, "red", "NEW", "red").layers == ["NEW", "0"]
  expect choices("0", :by_layer, "red", "OTHER", "red").layers == ["NEW"]
}

test "an override is the last resort" {
  expect choices("0", :by_layer, "red", "NEW", "red").settings.color
    == [:by_layer, :by_block, :own("red")]
  expect choices("0", :by_layer, "blue", "NEW", "red").settings.color == [:by_block, :own("red")]
  expect choices("OLD", :by_layer, "blue", "NEW", "red").settings.color == [:own("red")]
  expect choices("0", :by_layer, "blue", "0", "red").settings.color == [:own("red")]
}

test "a setting that the drafter chose is left alone" {
  expect choices("0", :by_block, "red", "NEW", "red").settings.color == [:by_block]
  expect choices("0", :own("red"), "red", "NEW", "red").settings.color == [:own("red")]
}

test "two uses share the choices that suit both" {
  first = choices("0", :by_layer, "red", "NEW", "red")
  second = choices("0", :by_layer, "blue", "OTHER", "red")
  expect first.overlaps(second) and first.shared_with(second).layers == ["NEW"]
  expect first.shared_with(second).settings.color == [:by_block, :own("red")]
  expect not first.overlaps(Choices { ..first, layers: ["ELSE"] })
  expect not first.overlaps(Choices { ..first, content: :insert("S") })
}
