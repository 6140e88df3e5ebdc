// These tests run the real main on a simulated machine.
import server/scenarios {
  CommandResult, check_all_or_nothing, check_concurrent, read_file, run_command, write_file,
}
import ./command/helpers {
  Report, client, command, delivered, delivered_for_review, plan, refusal, run_on, with_tool,
}

test "the drawing is saved and the report is printed" with scenarios {
  with_tool(() => {
    result = run_command(command)
    expect result.exit_code == 0 and result.stderr == ""
    expect result.stdout.contains("Unclassified objects: none")
    expect read_file("new") == """
      layer 0 color=white linetype=continuous weight=default
      layer WALL color=white linetype=continuous weight=default
      layer WALL-A color=white linetype=continuous weight=default

      object 1 line layer=WALL : 0,0 1,1
      object 2 line layer=WALL-A : 2,2 3,3

      sheet S hides=WALL-A

      """
  })
}

test "objects for review are still written, and the exit code says so" with scenarios {
  with_tool(() => {
    write_file("client", client + "layer DEMO\nrule layer=old -> DEMO\n")
    result = run_command(command)
    expect result.exit_code == 1
    expect result.stderr == "relayer: some objects went to the review layer\n"
    expect read_file("new") is some(text) and text.contains("object 2 line layer=CHECK :")
  })
}

test "bad input is named, and nothing is written" with scenarios {
  with_tool(() => {
    expect run_command("x -s client -o new")
      == CommandResult { exit_code: 2, stderr: "relayer: \"x\": no such file or folder\n" }
    expect run_command("client -s plan -o new") == CommandResult {
      exit_code: 2,
      stderr: "relayer: plan:2: expected layer, review, suffixes, rule, status or symbols\n",
    }

    write_file("plan", [0xe7])
    expect run_command(command).exit_code == 2
    expect run_command("plan").exit_code == 2
    expect read_file("new") == "earlier"
  })
}

test "nothing is written when the suffixes run out" with scenarios {
  with_tool(() => {
    write_file("client", client.replace("-A", ""))
    result = run_command(command)
    expect result.exit_code == 3 and result.stdout == ""
    expect result.stderr.starts_with("WALL needs 1 more suffix")
    expect read_file("new") == "earlier"
  })
}

// WALL-EXT needs both suffixes, and WALL with the first spells WALL-EXT with the second.
test "a drawing isn't refused if another choice of suffixes would do" with scenarios {
  with_tool(() => {
    write_file(
      "client",
      """
        layer WALL
        layer WALL-EXT
        review CHECK
        suffixes -EXT-A -A
        rule kind=line -> WALL
        rule kind=arc -> WALL-EXT
        """,
    )
    write_file(
      "plan",
      """
        {plan}
        layer New
        object 3 arc layer=0 :
        object 4 arc layer=New :
        object 5 arc layer=Old :
        sheet T hides=New

        """,
    )
    expect run_command(command).exit_code == 0
    expect read_file("new") is some(text)
      and text.ends_with("sheet S hides=WALL-A,WALL-EXT-A\nsheet T hides=WALL-EXT-EXT-A\n")
  })
}

test "an input is never overwritten" with scenarios {
  with_tool(() => {
    input = each("plan", "client")
    expect run_command("plan -s client -o ./{input}")
      == CommandResult { exit_code: 2, stderr: "relayer: --out would overwrite {input}\n" }
    expect read_file("plan") == plan and read_file("client") == client
  })
}

test "a drawing that can't be saved gets no report" with scenarios {
  with_tool(() => {
    result = run_command("plan -s client -o missing/new")
    expect result.exit_code == 4 and result.stdout == ""
  })
}

test "whatever fails, the output is the old one or the new one" with scenarios {
  with_tool(() => check_all_or_nothing(command))
}

test "two runs at once act as if one ran after the other" with scenarios {
  with_tool(() => {
    write_file("other", "object 1 line layer=0 :\nsheet S\n")
    check_concurrent(command, "other -s client -o new")
  })
}

const walls = """
  layer PAREDES
  layer DEMOLIR
  object 1 line layer=PAREDES : 0,0 600,0
  object 2 line layer=DEMOLIR : 400,0 400,400

  """

// Its last line has no line feed, which a standard doesn't need.
const wall_standard = "layer A-WALL\nreview REVISAR\nsuffixes -A\nrule kind=line -> A-WALL"

test "an export that stops before its sheets is refused" with scenarios {
  with_tool(() => {
    expect refusal(each(walls, ""), wall_standard)
      == "relayer: plan:1: there's no sheet, so the file may have "
        + "been cut short. If the drawing has none, add a line such as `sheet Modelo`\n"
  })
}

test "an export that stops inside a line is refused" with scenarios {
  with_tool(() => {
    expect refusal(walls + each("sheet Nova", "sheet Nova hides=DEMOLIR\r"), wall_standard)
      == "relayer: plan:5: the last line has no line feed, so the file may have been cut short\n"
    expect refusal(walls + "sheet Nova\n" + each("# fim", " "), wall_standard)
      == "relayer: plan:6: the last line has no line feed, so the file may have been cut short\n"
  })
}

test "an export's lines may end with CR LF" with scenarios {
  with_tool(() => {
    text = (walls + "sheet Nova hides=DEMOLIR\n").replace("\n", "\r\n")
    expect run_on(text, wall_standard) == delivered(Report {
      layers: """
        LAYER     FROM     HIDDEN ON
        A-WALL    PAREDES  -
        A-WALL-A  DEMOLIR  Nova
        """,
    })
  })
}

test "a sheet that hides nothing is enough" with scenarios {
  with_tool(() => {
    expect run_on(walls + "sheet Modelo\n", wall_standard) == delivered(Report {
      layers: """
        LAYER   FROM     HIDDEN ON
        A-WALL  DEMOLIR  -
                PAREDES
        """,
    })
  })
}

test "a comment that touches a name is refused, in either file" with scenarios {
  with_tool(() => {
    advice = "a word ends in #: put a space before a comment, or quotes around a name\n"
    standard_text = wall_standard.replace("suffixes -A", "suffixes -A# demolição")
    expect refusal(walls + "sheet Nova hides=DEMOLIR\n", standard_text)
      == "relayer: client:3: {advice}"
    expect refusal(walls + "sheet Nova# hides=DEMOLIR\n", wall_standard)
      == "relayer: plan:5: {advice}"
  })
}

test "a name may have a # inside it, or at its end if it's in quotes" with scenarios {
  with_tool(() => {
    text = """
      layer AÇO#10
      layer DEMOLIR
      object 1 line layer=AÇO#10 : 0,0 600,0 barra#
      object 2 line layer=DEMOLIR : 400,0 400,400
      sheet Nova hides=DEMOLIR

      """
    standard_text = wall_standard.replace("suffixes -A", `suffixes "-A#" # nota#`)
    expect run_on(text, standard_text) == delivered(Report {
      layers: """
        LAYER        FROM     HIDDEN ON
        A-WALL       AÇO#10   -
        "A-WALL-A#"  DEMOLIR  Nova
        """,
    })

    expect read_file("new") == """
      layer 0 color=white linetype=continuous weight=default
      layer A-WALL color=white linetype=continuous weight=default
      layer "A-WALL-A#" color=white linetype=continuous weight=default

      object 1 line layer=A-WALL : 0,0 600,0 barra#
      object 2 line layer="A-WALL-A#" : 400,0 400,400

      sheet Nova hides="A-WALL-A#"

      """
  })
}

const note_standard = "layer A-ANNO\nreview REVISAR\nsuffixes -A\nrule -> A-ANNO\n"

test "a name or a value isn't cut at its colon" with scenarios {
  with_tool(() => {
    advice = "a name or value with a space, quote or colon needs quotes\n"
    cut_layer = """
      layer TEXTO
      layer "TEXTO: COTAS"
      object 1 text layer=TEXTO : 0,0 "Sala"
      object 2 text layer=TEXTO: COTAS : 0,0 "3,50"
      sheet Layout hides="TEXTO: COTAS"

      """
    expect refusal(cut_layer, note_standard) == "relayer: plan:4: {advice}"

    cut_color = """
      layer TEXTO
      symbol ETIQUETA
        object 1 line layer=0 color=RAL: 9010 weight=0.5 : 0,0 40,0
      end
      insert 1 ETIQUETA layer=TEXTO : at 0,0
      sheet Planta

      """
    expect refusal(cut_color, note_standard) == "relayer: plan:3: {advice}"
  })
}

test "a name or a value isn't cut at a # that follows a space" with scenarios {
  with_tool(() => {
    advice = "a word begins with #: put quotes around a name, or a space after a comment's #\n"
    expect refusal(walls + "sheet Layout\nsheet Planta #2 hides=DEMOLIR\n", wall_standard)
      == "relayer: plan:6: {advice}"
    text = walls.replace("layer DEMOLIR", "layer DEMOLIR color=RAL #9010 weight=0.5")
    expect refusal(text + "sheet Planta\n", wall_standard) == "relayer: plan:2: {advice}"
  })
}

test "a # or a colon that can't cut a name is accepted" with scenarios {
  with_tool(() => {
    text = """
      #exportado
      layer TEXTO color=#ff0000 #
      layer "TEXTO: COTAS" color=#FF0000
        #objetos
      object 1 text layer=TEXTO :0,0 Sala: #2
      object 2 text layer="TEXTO: COTAS": 0,0 "3,50"
      sheet "Layout"# geral
      sheet "Planta #2" hides="TEXTO: COTAS" # sem cotas

      """
    standard_text =
      "layer A-ANNO color=#ff0000\nreview REVISAR\nsuffixes -A #neutro\nrule -> A-ANNO\n"
    expect run_on(text, standard_text) == delivered(Report {
      sheets: "2 sheets",
      layers: """
        LAYER     FROM            HIDDEN ON
        A-ANNO    TEXTO           -
        A-ANNO-A  "TEXTO: COTAS"  "Planta #2"
        """,
    })
  })
}

test "stray spaces in a standard make no layer that the client lacks" with scenarios {
  with_tool(() => {
    text = """
      layer ALV
      layer DIV
      layer ALV-DEM color=yellow
      layer DIV-DEM color=yellow
      object 1 line layer=ALV : 0,0 600,0
      object 2 line layer=DIV : 300,0 300,400
      object 3 line layer=ALV-DEM : 0,400 600,400
      object 4 line layer=DIV-DEM : 100,0 100,400
      object 5 text layer=ALV : 0,0 "P1"
      object 6 text layer=DIV : 300,0 "D1"
      sheet Layout
      sheet Estrutura hides=DIV,DIV-DEM

      """
    standard_text = """
      layer "A-WALL "
      layer " A-WALL-D" color=yellow
      review "REVISAR "
      suffixes "-A "
      rule kind=line -> A-WALL
      status layer=*-DEM -> "-D "
      """
    expect run_on(text, standard_text) == delivered_for_review(Report {
      sheets: "2 sheets",
      layers: """
        LAYER       FROM     HIDDEN ON
        A-WALL      ALV      -
        A-WALL-A    DIV      Estrutura
        A-WALL-D    ALV-DEM  -
        A-WALL-D-A  DIV-DEM  Estrutura
        REVISAR     ALV      -
        REVISAR-A   DIV      Estrutura
        """,
      unclassified: """
        ALV -> REVISAR: text matches no rule
          5
        DIV -> REVISAR-A: text matches no rule
          6
        """,
    })
  })
}

test "a color or a line type isn't respelled" with scenarios {
  with_tool(() => {
    text = """
      layer COTAS linetype=MAßLINIE
      layer EIXOS linetype=MASSLINIE
      object 1 line layer=COTAS : 0,0 600,0
      object 2 line layer=COTAS color=Weiß linetype=50\u{b5}m : 0,10 600,10
      object 3 line layer=EIXOS : 0,20 600,20
      sheet Planta

      """
    standard_text = """
      layer A-DIMS linetype=Maßlinie
      review REVISAR
      rule linetype=masslinie -> A-DIMS
      rule color=weiß -> A-DIMS
      """
    expect run_on(text, standard_text) == delivered(Report {
      layers: """
        LAYER   FROM   HIDDEN ON
        A-DIMS  COTAS  -
                EIXOS
        """,
      overrides: """
        COTAS -> A-DIMS: color=weiß (kept), linetype=50\u{b5}m (kept)
          2
        EIXOS -> A-DIMS: linetype=masslinie (added)
          3
        """,
    })

    expect read_file("new") == """
      layer 0 color=white linetype=continuous weight=default
      layer A-DIMS color=white linetype=maßlinie weight=default

      object 1 line layer=A-DIMS : 0,0 600,0
      object 2 line layer=A-DIMS color=weiß linetype=50\u{b5}m : 0,10 600,10
      object 3 line layer=A-DIMS linetype=masslinie : 0,20 600,20

      sheet Planta

      """
  })
}
