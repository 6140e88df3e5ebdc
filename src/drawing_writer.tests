import ./drawing_reader { read_drawing }

test "a drawing is written back as it was read" {
  text = """
    layer "Água fria" color=blue linetype="dash dot" weight=0.25
    layer 0 color=white linetype=continuous weight=default

    symbol "Tubo 1/2\"\""
      object "#1" line layer=0 color=byblock weight=0.50 :  0,0   1.000,2 # "as drawn"\t
    end

    insert 1 "Tubo 1/2\"\"" layer="Água fria" :

    sheet "Escala 1:50" hides="Água fria",0
    sheet Tudo

    """
  expect write_drawing(read_drawing(text)) == text
}

test "a drawing with just a sheet has only layer 0" {
  expect write_drawing(read_drawing("sheet S\n"))
    == "layer 0 color=white linetype=continuous weight=default\n\nsheet S\n"
}
