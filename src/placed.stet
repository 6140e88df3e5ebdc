// What a drawing means, as README.md describes it. The claims about whole drawings are stated in
// these terms. None of this runs, so it can speak of every object of the flattened drawing.
import ./appearance { Appearance }
import ./drawing { Drawing, Layer, Object }
import ./style { Setting, Style }

// Leads to one object of the flattened drawing, by its position in the drawing itself, or in the
// symbol that an insert places.
pub spec type Address = top_level(index: Int) | inside(insert: Address, index: Int)

// `chain` has the inserts around the object, from the outermost, and then the object itself.
pub spec data Placed { object: Object, appearance: Appearance, chain: List<Object> }

pub spec fn placed_at(drawing: Drawing, address: Address) -> Placed? {
  match address {
    :top_level(index) => place(try drawing.objects.get(index), paper(drawing), [], drawing.layers)
    :inside(around, index) => {
      insert = try placed_at(drawing, around)
      :insert(symbol) = insert.object.content else return none
      objects = try drawing.symbols.get(symbol)
      place(try objects.get(index), insert.appearance, insert.chain, drawing.layers)
    }
  }
}

pub spec fn place(
  object: Object,
  outer: Appearance,
  around: [Object],
  layers: Map<Text, Layer>,
) -> Placed? {
  Placed { object, appearance: try printed(object, outer, layers), chain: around + [object] }
}

// What an object inherits outside any symbol.
pub spec fn paper(drawing: Drawing) -> Appearance {
  Appearance {
    layer: "0",
    hidden_on: drawing.sheets.map(_ => false),
    style: Style { color: "white", linetype: "continuous", weight: "default" },
  }
}

// This is none if the object's layer isn't declared.
pub spec fn printed(object: Object, outer: Appearance, layers: Map<Text, Layer>) -> Appearance? {
  opaque
  name = if object.layer == "0" { outer.layer } else { object.layer }
  layer = try layers.get(name)
  Appearance {
    layer: name,
    hidden_on: range_list(0, outer.hidden_on.size).map(sheet => {
      outer.hidden_on.get(sheet) == true or layer.hidden_on.get(sheet) == true
    }),
    style: Style {
      color: value_of(object.settings.color, layer.style.color, outer.style.color),
      linetype: value_of(object.settings.linetype, layer.style.linetype, outer.style.linetype),
      weight: value_of(object.settings.weight, layer.style.weight, outer.style.weight),
    },
  }
}

spec fn value_of(setting: Setting, of_layer: Text, of_insert: Text) -> Text {
  match setting {
    :by_layer => of_layer
    :by_block => of_insert
    :own(value) => value
  }
}
