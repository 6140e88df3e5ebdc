// How the report writes its lists. The other files here check what it lists for their own subjects.
import server/scenarios { read_file }
import ./helpers { Report, delivered, delivered_for_review, run_on, with_tool }

test "a name with a slash is quoted, and so is a sheet that's named with a dash" with scenarios {
  with_tool(() => {
    text = """
      layer MOB
      symbol P1/2
        object 7 arc layer=0 : 0,0 r=80
        object 8 line layer=0 : 0,0 80,0
        object 9 arc layer=0 : 0,0 r=76
      end
      object P1/2/7 arc layer=MOB : 0,0 r=5
      insert 1 P1/2 layer=MOB : at 0,0
      sheet - hides=MOB

      """
    standard_text = """
      layer A-FURN
      review REVISAR
      rule kind!=arc -> A-FURN
      """
    expect run_on(text, standard_text) == delivered_for_review(Report {
      layers: """
        LAYER    FROM  HIDDEN ON
        A-FURN   MOB   "-"
        REVISAR  MOB   "-"
        """,
      unclassified: """
        MOB -> REVISAR: arc matches no rule
          "P1/2/7" "P1/2"/7 "P1/2"/9
        """,
    })

    expect read_file("new") == """
      layer 0 color=white linetype=continuous weight=default
      layer A-FURN color=white linetype=continuous weight=default
      layer REVISAR color=white linetype=continuous weight=default

      symbol P1/2
        object 7 arc layer=REVISAR : 0,0 r=80
        object 8 line layer=0 : 0,0 80,0
        object 9 arc layer=REVISAR : 0,0 r=76
      end

      object P1/2/7 arc layer=REVISAR : 0,0 r=5
      insert 1 P1/2 layer=A-FURN : at 0,0

      sheet - hides=A-FURN,REVISAR

      """
  })
}

test "a long list of objects is wrapped" with scenarios {
  with_tool(() => {
    ids = List.filled_by(21, n => 1001 + n)
    lines = ids.map(id => "object {id} line layer=DIV : 0,{id} 600,{id}\n").join("")
    standard_text = "layer A-WALL weight=0.5\nreview REVISAR\nrule weight=0.25 -> A-WALL\n"
    expect run_on("layer DIV weight=.25\n{lines}sheet Planta\n", standard_text)
      == delivered(Report {
        layers: """
          LAYER   FROM  HIDDEN ON
          A-WALL  DIV   -
          """,
        overrides: """
          DIV -> A-WALL: weight=0.25 (added)
            {ids[..19].map(id => "{id}").join(" ")}
            1020 1021
          """,
      })

    expect read_file("new") == """
      layer 0 color=white linetype=continuous weight=default
      layer A-WALL color=white linetype=continuous weight=0.50

      {lines.replace("layer=DIV", "layer=A-WALL weight=0.25")}
      sheet Planta

      """
  })
}
