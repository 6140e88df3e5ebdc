import ./drawing_reader { read_drawing }

const nested = """
  layer Doors color=red linetype=dashed weight=0.50
  layer Metal color=blue linetype=dotted weight=0.10
  symbol Handle
    object 1 arc layer=0 color=byblock :
    object 2 arc layer=Metal linetype=byblock weight=0.99 :
  end
  symbol Door
    insert 1 Handle layer=0 color=byblock :
  end
  insert 1 Door layer=Doors color=green :
  object 2 line layer=0 color=byblock :
  sheet A hides=Doors
  sheet B hides=Metal
  sheet C hides=0

  """

test "layer 0, byblock and hiding reach through nested symbols" {
  drawing = read_drawing(nested)
  door = appearance_of(drawing.objects[0], top_level(3), drawing.layers)
  handle = appearance_of(drawing.symbols["Door"][0], door, drawing.layers)
  expect appearance_of(drawing.symbols["Handle"][0], handle, drawing.layers) == Appearance {
    layer: "Doors",
    hidden_on: [true, false, false],
    style: Style { color: "green", linetype: "dashed", weight: "0.50" },
  }

  expect appearance_of(drawing.symbols["Handle"][1], handle, drawing.layers) == Appearance {
    layer: "Metal",
    hidden_on: [true, true, false],
    style: Style { color: "blue", linetype: "dashed", weight: "0.99" },
  }
}

test "outside a symbol, layer 0 is an ordinary layer and byblock is the default" {
  drawing = read_drawing(nested)
  expect appearance_of(drawing.objects[1], top_level(3), drawing.layers)
    == Appearance { layer: "0", hidden_on: [false, false, true], style: default_style }
}
