// The names that layers get when sheets split them, and what happens when the suffixes run out.
import server/scenarios { read_file, run_command, write_file }
import ./helpers { Report, client, command, delivered_for_review, plan, run_on, with_tool }

test "nothing is written when the suffixes run out" with scenarios {
  with_tool(() => {
    write_file("client", client.replace("-A", ""))
    result = run_command(command)
    expect result.exit_code == 3 and result.stdout == ""
    expect result.stderr.starts_with("WALL needs 1 more suffix")
    expect read_file("new") == "earlier"
  })
}

// WALL-EXT needs both suffixes, and WALL with the first spells WALL-EXT with the second.
test "a drawing isn't refused if another choice of suffixes would do" with scenarios {
  with_tool(() => {
    write_file(
      "client",
      """
        layer WALL
        layer WALL-EXT
        review CHECK
        suffixes -EXT-A -A
        rule kind=line -> WALL
        rule kind=arc -> WALL-EXT
        """,
    )
    write_file(
      "plan",
      """
        {plan}
        layer New
        object 3 arc layer=0 :
        object 4 arc layer=New :
        object 5 arc layer=Old :
        sheet T hides=New

        """,
    )
    expect run_command(command).exit_code == 0
    expect read_file("new") is some(text)
      and text.ends_with("sheet S hides=WALL-A,WALL-EXT-A\nsheet T hides=WALL-EXT-EXT-A\n")
  })
}

test "stray spaces in a standard make no layer that the client lacks" with scenarios {
  with_tool(() => {
    text = """
      layer ALV
      layer DIV
      layer ALV-DEM color=yellow
      layer DIV-DEM color=yellow
      object 1 line layer=ALV : 0,0 600,0
      object 2 line layer=DIV : 300,0 300,400
      object 3 line layer=ALV-DEM : 0,400 600,400
      object 4 line layer=DIV-DEM : 100,0 100,400
      object 5 text layer=ALV : 0,0 "P1"
      object 6 text layer=DIV : 300,0 "D1"
      sheet Layout
      sheet Estrutura hides=DIV,DIV-DEM

      """
    standard_text = """
      layer "A-WALL "
      layer " A-WALL-D" color=yellow
      review "REVISAR "
      suffixes "-A "
      rule kind=line -> A-WALL
      status layer=*-DEM -> "-D "
      """
    expect run_on(text, standard_text) == delivered_for_review(Report {
      sheets: "2 sheets",
      layers: """
        LAYER       FROM     HIDDEN ON
        A-WALL      ALV      -
        A-WALL-A    DIV      Estrutura
        A-WALL-D    ALV-DEM  -
        A-WALL-D-A  DIV-DEM  Estrutura
        REVISAR     ALV      -
        REVISAR-A   DIV      Estrutura
        """,
      unclassified: """
        ALV -> REVISAR: text matches no rule
          5
        DIV -> REVISAR-A: text matches no rule
          6
        """,
    })
  })
}
