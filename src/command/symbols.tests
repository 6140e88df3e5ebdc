// The names that symbols are delivered under, with and without `symbols unaccented`.
import server/scenarios { read_file, run_command, write_file }
import ./helpers { Report, delivered, delivered_for_review, refusal, run_on, with_tool }

const door_with_handle = """
  layer POR
  symbol MAÇANETA
    object 1 circle layer=0 : 70,5 r=2
  end
  symbol PORTA
    object 1 arc layer=0 : 0,0 r=80
    insert 2 maçaneta layer=0 : at 0,0
  end
  insert 1 PORTA layer=POR : at 0,0
  sheet Planta

  """

const door_standard = "layer A-DOOR\nreview REVISAR\nrule layer=POR -> A-DOOR\n"

test "without the line, symbols keep their accents" with scenarios {
  with_tool(() => {
    expect run_on(door_with_handle.replace(": 70,5", "color=red : 70,5"), door_standard)
      == delivered(Report {
        layers: """
          LAYER   FROM  HIDDEN ON
          A-DOOR  POR   -
          """,
        overrides: """
          POR -> A-DOOR: color=red (kept)
            MAÇANETA/1
          """,
      })
  })
}

test "the report ends with the renamed symbols" with scenarios {
  with_tool(() => {
    expect run_on(door_with_handle, door_standard + "symbols unaccented\n") == delivered(Report {
      layers: """
        LAYER   FROM  HIDDEN ON
        A-DOOR  POR   -
        """,
      renamed: """
        SYMBOL    DELIVERED AS
        MAÇANETA  MACANETA
        """,
    })
  })
}

test "a separate accent is dropped too, and other characters stay" with scenarios {
  with_tool(() => {
    text = """
      layer HID
      symbol "Válvula Ø50"
        object 1 circle layer=0 : 0,0 r=10
      end
      symbol "Box nº2"
        object 1 circle layer=0 : 0,0 r=20
      end
      symbol "Área 4m²"
        object 1 circle layer=0 : 0,0 r=30
      end
      symbol Bide\u{302}
        object 1 circle layer=0 : 0,0 r=40
      end
      insert 1 "Válvula Ø50" layer=HID : at 100,0
      insert 2 "Box nº2" layer=HID : at 200,0
      insert 3 "Área 4m²" layer=HID : at 300,0
      insert 4 Bide\u{302} layer=HID : at 400,0
      sheet Planta

      """
    standard_text = """
      layer P-FIXT
      review REVISAR
      symbols unaccented
      rule layer=HID -> P-FIXT

      """
    expect run_on(text, standard_text) == delivered(Report {
      layers: """
        LAYER   FROM  HIDDEN ON
        P-FIXT  HID   -
        """,
      renamed: """
        SYMBOL         DELIVERED AS
        "Válvula Ø50"  "Valvula Ø50"
        "Área 4m²"     "Area 4m²"
        Bide\u{302}           Bide
        """,
    })
  })
}

test "the report has the new names for objects and versions, and one row for a copied symbol"
    with scenarios {
  with_tool(() => {
    text = """
      layer MOB
      layer MOB-DEM
      layer TXT
      symbol Fogão
        object 1 line layer=0 color=red : 0,0 60,0
        object 2 text layer=TXT : 30,30 "F1"
      end
      insert 1 Fogão layer=MOB : at 0,0
      insert 2 Fogão layer=MOB-DEM : at 200,0
      sheet Demolir
      sheet Layout hides=MOB-DEM

      """
    standard_text = """
      layer A-EQPM
      layer A-ANNO
      review REVISAR
      symbols unaccented
      rule symbol=FOGÃO kind!=text -> A-EQPM
      rule kind=text -> A-ANNO
      status layer=*-DEM -> -D

      """
    expect run_on(text, standard_text) == delivered(Report {
      sheets: "2 sheets",
      layers: """
        LAYER     FROM     HIDDEN ON
        A-EQPM    MOB      -
        A-EQPM-D  MOB-DEM  Layout
        A-ANNO    TXT      -
        A-ANNO-D  TXT      Layout
        """,
      overrides: """
        MOB -> A-EQPM: color=red (kept)
          Fogao/1
        MOB-DEM -> A-EQPM-D: color=red (kept)
          Fogao_2/1
        """,
      duplicated: """
        SYMBOL  VERSION  INSERTED ON
        Fogão   Fogao    A-EQPM
        Fogão   Fogao_2  A-EQPM-D
        """,
      renamed: """
        SYMBOL  DELIVERED AS
        Fogão   Fogao
        """,
    })
  })
}

test "rules and findings keep the firm's names, and an unused symbol isn't renamed" with scenarios {
  with_tool(() => {
    text = """
      layer MOB
      symbol SOFÁ
        object 1 line layer=0 : 0,0 200,0
      end
      symbol ÁRVORE
        object 1 circle layer=0 : 0,0 r=150
      end
      insert 1 SOFÁ layer=MOB : at 0,0
      sheet Planta

      """
    standard_text = """
      layer A-FURN
      review REVISAR
      symbols unaccented
      rule symbol=SOFA -> A-FURN

      """
    expect run_on(text, standard_text) == delivered_for_review(Report {
      layers: """
        LAYER    FROM  HIDDEN ON
        REVISAR  MOB   -
        """,
      unclassified: """
        MOB -> REVISAR: insert of SOFÁ matches no rule
          1
        MOB -> REVISAR: line matches no rule
          SOFA/1
        """,
      unused: """
        SYMBOL
        ÁRVORE
        """,
      renamed: """
        SYMBOL  DELIVERED AS
        SOFÁ    SOFA
        """,
    })
  })
}

test "a delivered drawing has nothing left to rename" with scenarios {
  with_tool(() => {
    expect run_on(door_with_handle, door_standard + "symbols unaccented\n").exit_code == 0
    write_file(
      "client",
      """
        layer A-DOOR
        review REVISAR
        symbols unaccented
        rule kind!=insert -> A-DOOR
        symbols unaccented

        """,
    )
    expect run_command("new --standard client --out again") == delivered_for_review(Report {
      layers: """
        LAYER    FROM    HIDDEN ON
        A-DOOR   A-DOOR  -
        REVISAR  A-DOOR  -
        """,
      unclassified: """
        A-DOOR -> REVISAR: insert of PORTA matches no rule
          1
        A-DOOR -> REVISAR: insert of MACANETA matches no rule
          PORTA/2
        """,
      renamed: "",
    })
  })
}

test "another symbols line is refused, with its file and line" with scenarios {
  with_tool(() => {
    expect refusal(door_with_handle, door_standard + "symbols uppercase\n")
      == "relayer: client:4: expected: symbols unaccented\n"
  })
}

test "symbols that differ only in their accents are told apart by numbers" with scenarios {
  with_tool(() => {
    text = """
      layer MOB
      symbol SOFÁ
        object 1 line layer=0 : 0,0 1,0
      end
      insert 1 SOFÁ layer=MOB : at 100,0
      symbol SOFA
        object 1 line layer=0 : 0,0 2,0
      end
      insert 2 SOFA layer=MOB : at 200,0
      symbol AVÔ
        object 1 line layer=0 : 0,0 3,0
      end
      insert 3 AVÔ layer=MOB : at 300,0
      symbol AVÓ
        object 1 line layer=0 : 0,0 4,0
      end
      insert 4 AVÓ layer=MOB : at 400,0
      sheet Planta

      """
    standard_text = """
      layer A-FURN
      review REVISAR
      symbols unaccented
      rule layer=MOB -> A-FURN
      """
    expect run_on(text, standard_text) == delivered(Report {
      layers: """
        LAYER   FROM  HIDDEN ON
        A-FURN  MOB   -
        """,
      renamed: """
        SYMBOL  DELIVERED AS
        SOFÁ    SOFA_2
        AVÔ     AVO
        AVÓ     AVO_2
        """,
    })

    expect read_file("new") == """
      layer 0 color=white linetype=continuous weight=default
      layer A-FURN color=white linetype=continuous weight=default

      symbol SOFA_2
        object 1 line layer=0 : 0,0 1,0
      end

      symbol SOFA
        object 1 line layer=0 : 0,0 2,0
      end

      symbol AVO
        object 1 line layer=0 : 0,0 3,0
      end

      symbol AVO_2
        object 1 line layer=0 : 0,0 4,0
      end

      insert 1 SOFA_2 layer=A-FURN : at 100,0
      insert 2 SOFA layer=A-FURN : at 200,0
      insert 3 AVO layer=A-FURN : at 300,0
      insert 4 AVO_2 layer=A-FURN : at 400,0

      sheet Planta

      """
  })
}
