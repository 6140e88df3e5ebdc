// How colors, line types and weights are delivered, and the overrides that keep them.
import server/scenarios { read_file }
import ./helpers { Report, delivered, run_on, with_tool }

test "a color or a line type isn't respelled" with scenarios {
  with_tool(() => {
    text = """
      layer COTAS linetype=MAßLINIE
      layer EIXOS linetype=MASSLINIE
      object 1 line layer=COTAS : 0,0 600,0
      object 2 line layer=COTAS color=Weiß linetype=50\u{b5}m : 0,10 600,10
      object 3 line layer=EIXOS : 0,20 600,20
      sheet Planta

      """
    standard_text = """
      layer A-DIMS linetype=Maßlinie
      review REVISAR
      rule linetype=masslinie -> A-DIMS
      rule color=weiß -> A-DIMS
      """
    expect run_on(text, standard_text) == delivered(Report {
      layers: """
        LAYER   FROM   HIDDEN ON
        A-DIMS  COTAS  -
                EIXOS
        """,
      overrides: """
        COTAS -> A-DIMS: color=weiß (kept), linetype=50\u{b5}m (kept)
          2
        EIXOS -> A-DIMS: linetype=masslinie (added)
          3
        """,
    })

    expect read_file("new") == """
      layer 0 color=white linetype=continuous weight=default
      layer A-DIMS color=white linetype=maßlinie weight=default

      object 1 line layer=A-DIMS : 0,0 600,0
      object 2 line layer=A-DIMS color=weiß linetype=50\u{b5}m : 0,10 600,10
      object 3 line layer=A-DIMS linetype=masslinie : 0,20 600,20

      sheet Planta

      """
  })
}
