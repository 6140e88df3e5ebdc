// Works out how an object prints, from its own settings and the insert that it lies in.
import ./drawing { Drawing, HiddenOn, Layer, Object, layer_zero }
import ./placed
import ./style { Property, Style, default_style }

// `layer` is the one that the object is on in effect, once layer 0 has been resolved.
pub data Appearance { layer: Text, hidden_on: HiddenOn, style: Style }

// An object outside any symbol prints as if it lay in an insert with this appearance.
pub fn top_level(sheet_count: Size) -> Appearance {
  claim result.hidden_on.size == sheet_count and not result.hidden_on.has(true)

  Appearance { layer: layer_zero, hidden_on: List.filled(sheet_count, false), style: default_style }
}

// `outer` is the appearance of the insert that the object lies in.
pub fn appearance_of(object: Object, outer: Appearance, layers: Map<Text, Layer>) -> Appearance {
  claim placed.printed(object, outer, layers) == result

  name = if object.layer == layer_zero { outer.layer } else { object.layer }
  layer = layers[name]
  Appearance {
    layer: name,
    // Hiding an insert hides all that's in it, whatever layers that is on.
    hidden_on: List.filled_by(outer.hidden_on.size, sheet => {
      outer.hidden_on[sheet] or layer.hidden_on[sheet]
    }),
    style: Style {
      color: object.settings.color.resolve(layer.style.color, outer.style.color),
      linetype: object.settings.linetype.resolve(layer.style.linetype, outer.style.linetype),
      weight: object.settings.weight.resolve(layer.style.weight, outer.style.weight),
    },
  }
}
