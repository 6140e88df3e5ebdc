// How colors, line types and weights are delivered, and the overrides that keep them.
import server/scenarios { read_file }
import ./helpers { Report, delivered, run_on, with_tool }

test "a color or a line type isn't respelled" with scenarios {
  with_tool(() => {
    text = """
      layer COTAS linetype=MAßLINIE
      layer EIXOS linetype=MASSLINIE
      object 1 line layer=COTAS : 0,0 600,0
      object 2 line layer=COTAS color=Weiß linetype=50\u{b5}m : 0,10 600,10
      object 3 line layer=EIXOS : 0,20 600,20
      sheet Planta

      """
    standard_text = """
      layer A-DIMS linetype=Maßlinie
      review REVISAR
      rule linetype=masslinie -> A-DIMS
      rule color=weiß -> A-DIMS
      """
    expect run_on(text, standard_text) == delivered(Report {
      layers: """
        LAYER   FROM   HIDDEN ON
        A-DIMS  COTAS  -
                EIXOS
        """,
      overrides: """
        COTAS -> A-DIMS: color=weiß (kept), linetype=50\u{b5}m (kept)
          2
        EIXOS -> A-DIMS: linetype=masslinie (added)
          3
        """,
    })

    expect read_file("new") == """
      layer 0 color=white linetype=continuous weight=default
      layer A-DIMS color=white linetype=maßlinie weight=default

      object 1 line layer=A-DIMS : 0,0 600,0
      object 2 line layer=A-DIMS color=weiß linetype=50\u{b5}m : 0,10 600,10
      object 3 line layer=A-DIMS linetype=masslinie : 0,20 600,20

      sheet Planta

      """
  })
}

test "an override reaches through nested symbols, and may need a copy of one" with scenarios {
  with_tool(() => {
    text = """
      layer PORTAS color=green
      layer PORTAS-VELHAS color=yellow
      symbol MAÇANETA
        object 1 circle layer=0 color=byblock : 70,5 r=2
      end
      symbol PORTA
        object 1 arc layer=0 : 0,0 r=80
        insert 2 MAÇANETA layer=0 color=byblock : at 0,0
        object 3 arc layer=0 : 0,0 r=76
      end
      insert 1 PORTA layer=PORTAS color=red : at 0,0
      insert 2 PORTA layer=PORTAS-VELHAS : at 200,0
      sheet Planta

      """
    standard_text = """
      layer A-DOOR color=green
      review REVISAR
      rule layer=PORTAS* -> A-DOOR
      """
    expect run_on(text, standard_text) == delivered(Report {
      layers: """
        LAYER   FROM           HIDDEN ON
        A-DOOR  PORTAS         -
                PORTAS-VELHAS
        """,
      overrides: """
        PORTAS -> A-DOOR: color=red (kept)
          1
        PORTAS-VELHAS -> A-DOOR: color=yellow (added)
          2 PORTA_2/1 PORTA_2/3
        PORTAS -> A-DOOR: color=red (inherited)
          PORTA/2 MAÇANETA/1
        PORTAS-VELHAS -> A-DOOR: color=yellow (inherited)
          PORTA_2/2 MAÇANETA/1
        """,
      duplicated: """
        SYMBOL  VERSION  INSERTED ON
        PORTA   PORTA    A-DOOR
        PORTA   PORTA_2  A-DOOR
        """,
    })

    expect read_file("new") == """
      layer 0 color=white linetype=continuous weight=default
      layer A-DOOR color=green linetype=continuous weight=default

      symbol MAÇANETA
        object 1 circle layer=0 color=byblock : 70,5 r=2
      end

      symbol PORTA
        object 1 arc layer=0 : 0,0 r=80
        insert 2 MAÇANETA layer=0 color=byblock : at 0,0
        object 3 arc layer=0 : 0,0 r=76
      end

      symbol PORTA_2
        object 1 arc layer=0 color=byblock : 0,0 r=80
        insert 2 MAÇANETA layer=0 color=byblock : at 0,0
        object 3 arc layer=0 color=byblock : 0,0 r=76
      end

      insert 1 PORTA layer=A-DOOR color=red : at 0,0
      insert 2 PORTA_2 layer=A-DOOR color=yellow : at 200,0

      sheet Planta

      """
  })
}
