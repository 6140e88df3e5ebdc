// The names that layers get when sheets split them, and what happens when the suffixes run out.
import server/scenarios { read_file, run_command, write_file }
import ./helpers {
  Report, client, command, delivered, delivered_for_review, plan, run_on, with_tool,
}

test "nothing is written when the suffixes run out" with scenarios {
  with_tool(() => {
    write_file("client", client.replace("-A", ""))
    result = run_command(command)
    expect result.exit_code == 3 and result.stdout == ""
    expect result.stderr.starts_with("WALL needs 1 more suffix")
    expect read_file("new") == "earlier"
  })
}

// WALL-EXT needs both suffixes, and WALL with the first spells WALL-EXT with the second.
test "a drawing isn't refused if another choice of suffixes would do" with scenarios {
  with_tool(() => {
    write_file(
      "client",
      """
        layer WALL
        layer WALL-EXT
        review CHECK
        suffixes -EXT-A -A
        rule kind=line -> WALL
        rule kind=arc -> WALL-EXT
        """,
    )
    write_file(
      "plan",
      """
        {plan}
        layer New
        object 3 arc layer=0 :
        object 4 arc layer=New :
        object 5 arc layer=Old :
        sheet T hides=New

        """,
    )
    expect run_command(command).exit_code == 0
    expect read_file("new") is some(text)
      and text.ends_with("sheet S hides=WALL-A,WALL-EXT-A\nsheet T hides=WALL-EXT-EXT-A\n")
  })
}

test "stray spaces in a standard make no layer that the client lacks" with scenarios {
  with_tool(() => {
    text = """
      layer ALV
      layer DIV
      layer ALV-DEM color=yellow
      layer DIV-DEM color=yellow
      object 1 line layer=ALV : 0,0 600,0
      object 2 line layer=DIV : 300,0 300,400
      object 3 line layer=ALV-DEM : 0,400 600,400
      object 4 line layer=DIV-DEM : 100,0 100,400
      object 5 text layer=ALV : 0,0 "P1"
      object 6 text layer=DIV : 300,0 "D1"
      sheet Layout
      sheet Estrutura hides=DIV,DIV-DEM

      """
    standard_text = """
      layer "A-WALL "
      layer " A-WALL-D" color=yellow
      review "REVISAR "
      suffixes "-A "
      rule kind=line -> A-WALL
      status layer=*-DEM -> "-D "
      """
    expect run_on(text, standard_text) == delivered_for_review(Report {
      sheets: "2 sheets",
      layers: """
        LAYER       FROM     HIDDEN ON
        A-WALL      ALV      -
        A-WALL-A    DIV      Estrutura
        A-WALL-D    ALV-DEM  -
        A-WALL-D-A  DIV-DEM  Estrutura
        REVISAR     ALV      -
        REVISAR-A   DIV      Estrutura
        """,
      unclassified: """
        ALV -> REVISAR: text matches no rule
          5
        DIV -> REVISAR-A: text matches no rule
          6
        """,
    })
  })
}

test "a layer leaves a suffixed name to a later one that would run short" with scenarios {
  with_tool(() => {
    text = """
      layer ALV
      layer DIV
      layer FAC
      layer BRISE
      layer GRADE
      object 1 line layer=ALV : 0,0 600,0
      object 2 line layer=DIV : 0,1 600,1
      object 3 line layer=FAC : 0,2 600,2
      object 4 line layer=BRISE : 0,3 600,3
      object 5 line layer=GRADE : 0,4 600,4
      sheet Layout hides=DIV,BRISE,GRADE
      sheet Forro hides=GRADE

      """
    standard_text = """
      layer WALL
      layer WALL-EXT
      review REVISAR
      suffixes -EXT-A -A
      rule layer=ALV,DIV -> WALL
      rule layer=FAC,BRISE,GRADE -> WALL-EXT
      """
    expect run_on(text, standard_text) == delivered(Report {
      sheets: "2 sheets",
      layers: """
        LAYER           FROM   HIDDEN ON
        WALL            ALV    -
        WALL-A          DIV    Layout
        WALL-EXT        FAC    -
        WALL-EXT-EXT-A  BRISE  Layout
        WALL-EXT-A      GRADE  Layout, Forro
        """,
    })

    expect read_file("new") == """
      layer 0 color=white linetype=continuous weight=default
      layer WALL color=white linetype=continuous weight=default
      layer WALL-A color=white linetype=continuous weight=default
      layer WALL-EXT color=white linetype=continuous weight=default
      layer WALL-EXT-EXT-A color=white linetype=continuous weight=default
      layer WALL-EXT-A color=white linetype=continuous weight=default

      object 1 line layer=WALL : 0,0 600,0
      object 2 line layer=WALL-A : 0,1 600,1
      object 3 line layer=WALL-EXT : 0,2 600,2
      object 4 line layer=WALL-EXT-EXT-A : 0,3 600,3
      object 5 line layer=WALL-EXT-A : 0,4 600,4

      sheet Layout hides=WALL-A,WALL-EXT-EXT-A,WALL-EXT-A
      sheet Forro hides=WALL-EXT-A

      """
  })
}

test "after its suffixes, the review layer takes numbers, but none that's declared" with scenarios {
  with_tool(() => {
    text = """
      layer EIXOS
      layer COTAS
      layer NOTAS
      object 1 text layer=NOTAS : 0,0 "Ver"
      object 2 line layer=COTAS : 0,0 600,0
      object 3 line layer=EIXOS : 0,9 600,9
      sheet Layout hides=COTAS,NOTAS
      sheet Forro hides=NOTAS

      """
    standard_text = """
      layer REVISAR-3
      review REVISAR
      suffixes -A
      """
    expect run_on(text, standard_text) == delivered_for_review(Report {
      sheets: "2 sheets",
      layers: """
        LAYER      FROM   HIDDEN ON
        REVISAR    EIXOS  -
        REVISAR-A  COTAS  Layout
        REVISAR-4  NOTAS  Layout, Forro
        """,
      unclassified: """
        NOTAS -> REVISAR-4: text matches no rule
          1
        COTAS -> REVISAR-A: line matches no rule
          2
        EIXOS -> REVISAR: line matches no rule
          3
        """,
    })

    expect read_file("new") == """
      layer 0 color=white linetype=continuous weight=default
      layer REVISAR color=white linetype=continuous weight=default
      layer REVISAR-A color=white linetype=continuous weight=default
      layer REVISAR-4 color=white linetype=continuous weight=default

      object 1 text layer=REVISAR-4 : 0,0 "Ver"
      object 2 line layer=REVISAR-A : 0,0 600,0
      object 3 line layer=REVISAR : 0,9 600,9

      sheet Layout hides=REVISAR-A,REVISAR-4
      sheet Forro hides=REVISAR-4

      """
  })
}
