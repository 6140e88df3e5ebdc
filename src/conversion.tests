import ./drawing_reader { read_drawing }
import ./drawing_writer { write_drawing }
import ./standard { read_standard }

const client = """
  layer DOOR color=red
  layer TEXT color=red
  review CHECK
  suffixes -A
  rule kind!=text -> DOOR
  rule kind=text -> TEXT
  """

// Returns the lines of the converted drawing, without its layers and sheets.
fn converted(text: Str) -> Text {
  layers = "layer Old color=red\nlayer New color=red\nlayer Blue color=blue\nsheet S hides=Old\n"
  original = read_drawing(layers + text + "\n")
  standard = read_standard(client)
  drawing = convert(original, survey.survey_drawing(original, standard), standard).drawing
  lines = write_drawing(drawing).lines().map(line => line.trim())
  lines
    .filter(
      line => line.size > 0 and not line.starts_with("layer") and not line.starts_with("sheet")
    )
    .join("\n")
}

test "an object gets an override where its new layer's style differs" {
  expect converted("object 1 line layer=New : a\nobject 2 line layer=Blue : b")
    == "object 1 line layer=DOOR : a\nobject 2 line layer=DOOR color=blue : b"
}

test "a symbol isn't copied if inheriting serves every insert" {
  expect converted("""
    symbol Door
      object 1 arc layer=0 :
      object 2 line layer=New :
    end
    insert 1 Door layer=New :
    insert 2 Door layer=Old :
    insert 3 Door layer=Blue :
    """)
    == """
      symbol Door
      object 1 arc layer=0 color=byblock :
      object 2 line layer=0 :
      end
      insert 1 Door layer=DOOR :
      insert 2 Door layer=DOOR-A :
      insert 3 Door layer=DOOR color=blue :
      """
}

test "a symbol is copied when its objects need different layers, and so are those around it" {
  expect converted("""
    symbol Tag
      object 1 text layer=0 : P1
    end
    symbol Door
      insert 1 Tag layer=0 :
    end
    symbol tag_2
    end
    insert 1 Door layer=New :
    insert 2 Door layer=Old :
    insert 3 Door layer=New :
    """)
    == """
      symbol Tag
      object 1 text layer=TEXT : P1
      end
      symbol Tag_3
      object 1 text layer=TEXT-A : P1
      end
      symbol Door
      insert 1 Tag layer=0 :
      end
      symbol Door_2
      insert 1 Tag_3 layer=0 :
      end
      insert 1 Door layer=DOOR :
      insert 2 Door_2 layer=DOOR-A :
      insert 3 Door layer=DOOR :
      """
}
