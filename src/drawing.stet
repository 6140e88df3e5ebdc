import ./style { Properties, Setting, Style }

// Inside a symbol, an object on this layer takes the layer of the insert that places it.
pub const layer_zero = "0"

// Says for each sheet, in the drawing's order, whether something is hidden there.
pub type HiddenOn = List<Bool>

pub data Layer { style: Style, hidden_on: HiddenOn }

pub type Content = shape(kind: Text) | insert(symbol: Text)

pub data Object {
  id: Text,
  content: Content,
  layer: Text,
  settings: Properties<Setting>,
  geometry: Text,  // Never interpreted. For an insert, it's the position, scale and rotation.
}

// An object names its layer and its symbol exactly as these maps' keys do.
pub data Drawing {
  sheets: List<Text>,                // There's at least one.
  layers: Map<Text, Layer>,          // Layer 0 is always there.
  symbols: Map<Text, List<Object>>,  // Each comes after all those that it inserts.
  objects: List<Object>,
}

// The drawing's own objects count as coming after every symbol.
pub fn Drawing.has_inner_symbols_first(self) -> Bool {
  @objects.all(object => @is_before(object.content, @symbols.size))
    and every at in 0..@symbols.size {
      @symbols.value_at(at).all(object => @is_before(object.content, at))
    }
}

pub fn Drawing.is_before(self, content: Content, position: Int) -> Bool {
  :insert(symbol) = content else return true
  @symbols.position(symbol) is some(at) and at < position
}
