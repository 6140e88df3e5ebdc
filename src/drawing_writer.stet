// Writes a drawing in the format that drawing_reader reads.
import ./drawing { Drawing, Object }
import ./style
import ./syntax { quote }

pub fn write_drawing(drawing: Drawing) -> Text {
  var out = ""
  for name, layer in drawing.layers {
    out.add("layer {quote(name)}")
    style.write_style(edit out, layer.style)
    out.add("\n")
  }

  for name, objects in drawing.symbols {
    out.add("\nsymbol {quote(name)}\n")
    for object in objects {
      out.add("  ")
      write_object(edit out, object)
    }

    out.add("end\n")
  }

  if not drawing.objects.is_empty() { out.add("\n") }
  for object in drawing.objects { write_object(edit out, object) }

  out.add("\n")
  for sheet, name in drawing.sheets {
    hidden = drawing.layers.filter_map((layer_name, layer) => {
      if layer.hidden_on[sheet] { quote(layer_name) } else { none }
    })

    out.add("sheet {quote(name)}")
    if not hidden.is_empty() { out.add(" hides=" + hidden.join(",")) }
    out.add("\n")
  }

  out
}

fn write_object(edit out: Text, object: Object) {
  match object.content {
    :shape(kind) => out.add("object {quote(object.id)} {quote(kind)}")
    :insert(symbol) => out.add("insert {quote(object.id)} {quote(symbol)}")
  }

  out.add(" layer={quote(object.layer)}")
  style.write_settings(edit out, object.settings)
  out.add(" :{object.geometry}\n")
}
