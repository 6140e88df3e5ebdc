// Line styles, and how an object inherits them.
import unicode
import ./syntax { Statement, quote }

pub type Property = color | linetype | weight

// The keys that set a style in a statement.
pub const property_names: List<Str> = Property.all.map(property => property.name)

pub data Properties<T> { color: T, linetype: T, weight: T }

pub fn Properties.get(self, property: Property) -> read T {
  match property {
    :color => @color
    :linetype => @linetype
    :weight => @weight
  }
}

// Each value is in the form that `read_value` gives, so that equal styles compare equal.
pub type Style = Properties<Text>

pub const default_style = Style { color: "white", linetype: "continuous", weight: "default" }

// A style's values as patterns are compared with them. A key may respell its value, as masslinie
// does maßlinie, so this has a type of its own that can't be delivered as a Style.
pub type StyleKeys { keys: Properties<Text> }

pub fn StyleKeys.of(style: Style) -> StyleKeys {
  keys = Properties {
    color: unicode.name_key(style.color),
    linetype: unicode.name_key(style.linetype),
    weight: unicode.name_key(style.weight),
  }

  StyleKeys { keys }
}

pub fn StyleKeys.get(self, property: Property) -> Str { @keys.get(property) }

// Where an object gets one property: from its layer, from the insert that it lies in, or itself.
pub type Setting = by_layer | by_block | own(Text)

pub fn Setting.resolve(self, of_layer: Str, of_insert: Str) -> Text {
  match self {
    :by_layer => of_layer
    :by_block => of_insert
    :own(value) => value
  }
}

type Millimeters = Decimal(2)

// Brings a value to one spelling, so that RED is red and .5 is 0.50. That's what is delivered, so
// it can't be a `name_key`, in which ß is ss.
pub fn read_value(statement: Statement, property: Property, text: Str) -> Text {
  value = unicode.nfc(unicode.lower(unicode.trim(text)))
  if value is "bylayer" | "byblock" { fail statement.error("only an object can be {value}") }
  if property is not :weight or value == "default" { return value }
  if Millimeters.read(value) is some(width) and width >= 0 { return width.text() }
  fail statement.error("a weight is `default`, or millimeters such as 0.35, and not {quote(text)}")
}

pub fn read_style(statement: Statement) -> Style {
  Style {
    color: read_layer_value(statement, :color),
    linetype: read_layer_value(statement, :linetype),
    weight: read_layer_value(statement, :weight),
  }
}

fn read_layer_value(statement: Statement, property: Property) -> Text {
  text = statement.value(property.name) else return default_style.get(property)
  read_value(statement, property, text)
}

pub fn read_settings(statement: Statement) -> Properties<Setting> {
  Properties {
    color: read_setting(statement, :color),
    linetype: read_setting(statement, :linetype),
    weight: read_setting(statement, :weight),
  }
}

fn read_setting(statement: Statement, property: Property) -> Setting {
  text = statement.value(property.name) else return :by_layer
  match unicode.name_key(text) {
    "bylayer" => :by_layer
    "byblock" => :by_block
    else => :own(read_value(statement, property, text))
  }
}

pub fn write_style(edit out: Text, style: Style) {
  for property in Property.all { out.add(" {property.name}={quote(style.get(property))}") }
}

pub fn write_settings(edit out: Text, settings: Properties<Setting>) {
  for property in Property.all {
    match settings.get(property) {
      :by_layer => {}
      :by_block => out.add(" {property.name}=byblock")
      :own(value) => out.add(" {property.name}={quote(value)}")
    }
  }
}
