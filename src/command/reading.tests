// Which files are accepted or refused: exports that are cut short, names with a # or a colon, and
// symbols that contain themselves.
import server/scenarios { read_file }
import ./helpers { Report, delivered, refusal, run_on, with_tool }

const walls = """
  layer PAREDES
  layer DEMOLIR
  object 1 line layer=PAREDES : 0,0 600,0
  object 2 line layer=DEMOLIR : 400,0 400,400

  """

// Its last line has no line feed, which a standard doesn't need.
const wall_standard = "layer A-WALL\nreview REVISAR\nsuffixes -A\nrule kind=line -> A-WALL"

const note_standard = "layer A-ANNO\nreview REVISAR\nsuffixes -A\nrule -> A-ANNO\n"

test "an export that stops before its sheets is refused" with scenarios {
  with_tool(() => {
    expect refusal(each(walls, ""), wall_standard)
      == "relayer: plan:1: there's no sheet, so the file may have "
        + "been cut short. If the drawing has none, add a line such as `sheet Modelo`\n"
  })
}

test "an export that stops inside a line is refused" with scenarios {
  with_tool(() => {
    expect refusal(walls + each("sheet Nova", "sheet Nova hides=DEMOLIR\r"), wall_standard)
      == "relayer: plan:5: the last line has no line feed, so the file may have been cut short\n"
    expect refusal(walls + "sheet Nova\n" + each("# fim", " "), wall_standard)
      == "relayer: plan:6: the last line has no line feed, so the file may have been cut short\n"
  })
}

test "an export's lines may end with CR LF" with scenarios {
  with_tool(() => {
    text = (walls + "sheet Nova hides=DEMOLIR\n").replace("\n", "\r\n")
    expect run_on(text, wall_standard) == delivered(Report {
      layers: """
        LAYER     FROM     HIDDEN ON
        A-WALL    PAREDES  -
        A-WALL-A  DEMOLIR  Nova
        """,
    })
  })
}

test "a sheet that hides nothing is enough" with scenarios {
  with_tool(() => {
    expect run_on(walls + "sheet Modelo\n", wall_standard) == delivered(Report {
      layers: """
        LAYER   FROM     HIDDEN ON
        A-WALL  DEMOLIR  -
                PAREDES
        """,
    })
  })
}

test "a comment that touches a name is refused, in either file" with scenarios {
  with_tool(() => {
    advice = "a word ends in #: put a space before a comment, or quotes around a name\n"
    standard_text = wall_standard.replace("suffixes -A", "suffixes -A# demolição")
    expect refusal(walls + "sheet Nova hides=DEMOLIR\n", standard_text)
      == "relayer: client:3: {advice}"
    expect refusal(walls + "sheet Nova# hides=DEMOLIR\n", wall_standard)
      == "relayer: plan:5: {advice}"
  })
}

test "a name may have a # inside it, or at its end if it's in quotes" with scenarios {
  with_tool(() => {
    text = """
      layer AÇO#10
      layer DEMOLIR
      object 1 line layer=AÇO#10 : 0,0 600,0 barra#
      object 2 line layer=DEMOLIR : 400,0 400,400
      sheet Nova hides=DEMOLIR

      """
    standard_text = wall_standard.replace("suffixes -A", `suffixes "-A#" # nota#`)
    expect run_on(text, standard_text) == delivered(Report {
      layers: """
        LAYER        FROM     HIDDEN ON
        A-WALL       AÇO#10   -
        "A-WALL-A#"  DEMOLIR  Nova
        """,
    })

    expect read_file("new") == """
      layer 0 color=white linetype=continuous weight=default
      layer A-WALL color=white linetype=continuous weight=default
      layer "A-WALL-A#" color=white linetype=continuous weight=default

      object 1 line layer=A-WALL : 0,0 600,0 barra#
      object 2 line layer="A-WALL-A#" : 400,0 400,400

      sheet Nova hides="A-WALL-A#"

      """
  })
}

test "a name or a value isn't cut at a # that follows a space" with scenarios {
  with_tool(() => {
    advice = "a word begins with #: put quotes around a name, or a space after a comment's #\n"
    expect refusal(walls + "sheet Layout\nsheet Planta #2 hides=DEMOLIR\n", wall_standard)
      == "relayer: plan:6: {advice}"
    text = walls.replace("layer DEMOLIR", "layer DEMOLIR color=RAL #9010 weight=0.5")
    expect refusal(text + "sheet Planta\n", wall_standard) == "relayer: plan:2: {advice}"
  })
}

test "a name or a value isn't cut at its colon" with scenarios {
  with_tool(() => {
    advice = "a name or value with a space, quote or colon needs quotes\n"
    cut_layer = """
      layer TEXTO
      layer "TEXTO: COTAS"
      object 1 text layer=TEXTO : 0,0 "Sala"
      object 2 text layer=TEXTO: COTAS : 0,0 "3,50"
      sheet Layout hides="TEXTO: COTAS"

      """
    expect refusal(cut_layer, note_standard) == "relayer: plan:4: {advice}"

    cut_color = """
      layer TEXTO
      symbol ETIQUETA
        object 1 line layer=0 color=RAL: 9010 weight=0.5 : 0,0 40,0
      end
      insert 1 ETIQUETA layer=TEXTO : at 0,0
      sheet Planta

      """
    expect refusal(cut_color, note_standard) == "relayer: plan:3: {advice}"
  })
}

test "a # or a colon that can't cut a name is accepted" with scenarios {
  with_tool(() => {
    text = """
      #exportado
      layer TEXTO color=#ff0000 #
      layer "TEXTO: COTAS" color=#FF0000
        #objetos
      object 1 text layer=TEXTO :0,0 Sala: #2
      object 2 text layer="TEXTO: COTAS": 0,0 "3,50"
      sheet "Layout"# geral
      sheet "Planta #2" hides="TEXTO: COTAS" # sem cotas

      """
    standard_text =
      "layer A-ANNO color=#ff0000\nreview REVISAR\nsuffixes -A #neutro\nrule -> A-ANNO\n"
    expect run_on(text, standard_text) == delivered(Report {
      sheets: "2 sheets",
      layers: """
        LAYER     FROM            HIDDEN ON
        A-ANNO    TEXTO           -
        A-ANNO-A  "TEXTO: COTAS"  "Planta #2"
        """,
    })
  })
}

test "a symbol that contains itself is refused" with scenarios {
  with_tool(() => {
    text = """
      symbol SALA
        insert 1 CANTO layer=0 : at 0,0
      end
      symbol CANTO
        insert 1 SALA layer=0 : at 0,0
      end
      sheet Planta

      """
    standard_text = "layer A-WALL\nreview REVISAR\nrule -> A-WALL\n"
    expect refusal(text, standard_text)
      == "relayer: plan:1: a symbol contains itself: SALA > CANTO > SALA\n"
    expect read_file("plan") == text and read_file("client") == standard_text
  })
}
