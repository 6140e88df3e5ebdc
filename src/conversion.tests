import ./drawing_reader { read_drawing }
import ./drawing_writer { write_drawing }
import ./standard { read_standard }

const client = """
  layer DOOR color=red
  layer TEXT color=red
  review CHECK
  suffixes -A
  rule kind!=text -> DOOR
  rule kind=text -> TEXT
  """

// Returns the lines of the converted drawing, without its layers and sheets.
fn converted(text: Str, standard_text: Str = client) -> Text {
  layers = "layer Old color=red\nlayer New color=red\nlayer Blue color=blue\nsheet S hides=Old\n"
  original = read_drawing(layers + text + "\n")
  standard = read_standard(standard_text)
  drawing = convert(original, survey.survey_drawing(original, standard), standard).drawing
  lines = write_drawing(drawing).lines().map(line => line.trim())
  lines
    .filter(
      line => line.size > 0 and not line.starts_with("layer") and not line.starts_with("sheet")
    )
    .join("\n")
}

test "an object gets an override where its new layer's style differs" {
  expect converted("object 1 line layer=New : a\nobject 2 line layer=Blue : b")
    == "object 1 line layer=DOOR : a\nobject 2 line layer=DOOR color=blue : b"
}

test "a symbol isn't copied if inheriting serves every insert" {
  expect converted("""
    symbol Door
      object 1 arc layer=0 :
      object 2 line layer=New :
    end
    insert 1 Door layer=New :
    insert 2 Door layer=Old :
    insert 3 Door layer=Blue :
    """)
    == """
      symbol Door
      object 1 arc layer=0 color=byblock :
      object 2 line layer=0 :
      end
      insert 1 Door layer=DOOR :
      insert 2 Door layer=DOOR-A :
      insert 3 Door layer=DOOR color=blue :
      """
}

test "a symbol is copied when its objects need different layers, and so are those around it" {
  expect converted("""
    symbol Tag
      object 1 text layer=0 : P1
    end
    symbol Door
      insert 1 Tag layer=0 :
    end
    symbol tag_2
    end
    insert 1 Door layer=New :
    insert 2 Door layer=Old :
    insert 3 Door layer=New :
    """)
    == """
      symbol Tag
      object 1 text layer=TEXT : P1
      end
      symbol Tag_3
      object 1 text layer=TEXT-A : P1
      end
      symbol Door
      insert 1 Tag layer=0 :
      end
      symbol Door_2
      insert 1 Tag_3 layer=0 :
      end
      insert 1 Door layer=DOOR :
      insert 2 Door_2 layer=DOOR-A :
      insert 3 Door layer=DOOR :
      """
}

const unaccented_client = client + "\nsymbols unaccented"

test "a symbol and its copies are written and inserted without accents" {
  text = """
    symbol Maçaneta
      object é text layer=0 : "Maçaneta"
    end
    symbol PORTÃO
      insert 1 MAÇANETA layer=0 :
    end
    insert 1 portão layer=New :
    insert 2 portão layer=Old :
    """
  expect converted(text, unaccented_client) == """
    symbol Macaneta
    object é text layer=TEXT : "Maçaneta"
    end
    symbol Macaneta_2
    object é text layer=TEXT-A : "Maçaneta"
    end
    symbol PORTAO
    insert 1 Macaneta layer=0 :
    end
    symbol PORTAO_2
    insert 1 Macaneta_2 layer=0 :
    end
    insert 1 PORTAO layer=DOOR :
    insert 2 PORTAO_2 layer=DOOR-A :
    """
}

test "symbols that differ only in accents stay apart, even if one is inside the other" {
  text = """
    symbol SOFÁ
      object 1 line layer=0 : a
    end
    symbol Sofa
      insert 1 SOFÁ layer=0 : b
    end
    insert 1 Sofa layer=New :
    """
  expect converted(text, unaccented_client) == """
    symbol SOFA_2
    object 1 line layer=0 : a
    end
    symbol Sofa
    insert 1 SOFA_2 layer=0 : b
    end
    insert 1 Sofa layer=DOOR :
    """
}

test "an unused symbol doesn't keep another from its name without accents" {
  text = "symbol SOFA\nend\nsymbol SOFÁ\nend\ninsert 1 SOFÁ layer=New :"
  expect converted(text, unaccented_client) == "symbol SOFA\nend\ninsert 1 SOFA layer=DOOR :"
}
