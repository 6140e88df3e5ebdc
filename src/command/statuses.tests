// Which status an object gets, the layer that this leads to, and the standards that are refused.
import server/scenarios { read_file }
import /src/model { read_model }
import ./helpers { Report, delivered, delivered_for_review, refusal, run_on, with_tool }

// The written drawing's layers, each with the sheets that hide it.
fn written_layers() -> List<Text> {
  written = read_model(read_file("new") else panic("the output is there from the start"))
  written.layers.map((name, _) => {
    hiding = written.sheets.filter(sheet => sheet.hides.has(name))
    ([name] + hiding.map(sheet => sheet.name)).join(" ")
  })
}

test "each status has its own suffix, whatever the sheets" with scenarios {
  with_tool(() => {
    text = """
      layer ALV
      layer ALV-DEM color=yellow
      layer ALV-NOVA
      object 1 line layer=ALV-NOVA : 0,0 300,0
      object 2 line layer=ALV-DEM : 0,100 300,100
      object 3 line layer=ALV : 0,200 300,200
      sheet Demolir hides=ALV-NOVA
      sheet Construir hides=ALV-DEM
      sheet Layout hides=ALV-DEM

      """
    standard_text = """
      layer A-WALL
      review REVISAR
      suffixes -1 -2
      rule layer=ALV* -> A-WALL
      status layer=*-DEM -> -D
      status layer=*-NOVA -> -N
      """
    expect run_on(text, standard_text) == delivered(Report {
      sheets: "3 sheets",
      layers: """
        LAYER     FROM      HIDDEN ON
        A-WALL    ALV       -
        A-WALL-D  ALV-DEM   Construir, Layout
        A-WALL-N  ALV-NOVA  Demolir
        """,
      overrides: """
        ALV-DEM -> A-WALL-D: color=yellow (added)
          2
        """,
    })

    expect written_layers() == ["0", "A-WALL", "A-WALL-D Construir Layout", "A-WALL-N Demolir"]
  })
}

test "a status needs no split, and its first line gives its spelling and place" with scenarios {
  with_tool(() => {
    text = """
      layer ALV-DEM color=red
      layer ALV-NOVA color=red
      layer ALV-RETIRAR color=red
      object 1 line layer=ALV-DEM : 0,0 300,0
      object 2 line layer=ALV-NOVA : 0,100 300,100
      object 3 line layer=ALV-RETIRAR : 0,200 300,200
      sheet Planta

      """
    standard_text = """
      status layer=*-NOVA -> -N
      status layer=*-DEM -> -D
      status layer=*-DEM,*-RETIRAR kind!=text -> -d
      layer A-WALL color=red
      review REVISAR
      rule layer=ALV* -> A-WALL
      """
    expect run_on(text, standard_text) == delivered(Report {
      layers: """
        LAYER     FROM         HIDDEN ON
        A-WALL-N  ALV-NOVA     -
        A-WALL-D  ALV-DEM      -
                  ALV-RETIRAR
        """,
    })

    expect written_layers() == ["0", "A-WALL-N", "A-WALL-D"]
  })
}

test "a declared status layer has its own style and place, and all the suffixes" with scenarios {
  with_tool(() => {
    text = """
      layer ALV
      layer DIV
      layer ALV-DEM color=yellow linetype=dashed
      layer DIV-DEM color=yellow linetype=dashed
      layer ALV-NOVA
      object 1 line layer=DIV-DEM : 0,0 300,0
      object 2 line layer=ALV-DEM : 0,100 300,100
      object 3 line layer=DIV : 0,200 300,200
      object 4 line layer=ALV : 0,300 300,300
      object 5 line layer=ALV-NOVA : 0,400 300,400
      sheet Demolir hides=ALV-NOVA
      sheet Construir hides=ALV-DEM,DIV-DEM
      sheet Estrutura hides=DIV,DIV-DEM

      """
    standard_text = """
      layer A-WALL
      layer A-WALL-D color=yellow linetype=dashed
      review REVISAR
      suffixes -1
      rule layer=ALV*,DIV* -> A-WALL
      status layer=*-DEM -> -D
      status layer=*-NOVA -> -N
      """
    expect run_on(text, standard_text) == delivered(Report {
      sheets: "3 sheets",
      layers: """
        LAYER       FROM      HIDDEN ON
        A-WALL      ALV       -
        A-WALL-1    DIV       Estrutura
        A-WALL-N    ALV-NOVA  Demolir
        A-WALL-D    ALV-DEM   Construir
        A-WALL-D-1  DIV-DEM   Construir, Estrutura
        """,
    })

    expect written_layers() == [
      "0",
      "A-WALL",
      "A-WALL-1 Estrutura",
      "A-WALL-N Demolir",
      "A-WALL-D Construir",
      "A-WALL-D-1 Construir Estrutura",
    ]
  })
}

test "a status is never borrowed to split a layer" with scenarios {
  with_tool(() => {
    text = """
      layer ALV-DEM
      layer DIV-DEM
      object 1 line layer=ALV-DEM : 0,0 300,0
      object 2 line layer=DIV-DEM : 0,100 300,100
      sheet Demolir
      sheet Estrutura hides=DIV-DEM

      """
    standard_text = """
      layer A-WALL
      review REVISAR
      rule layer=ALV*,DIV* -> A-WALL
      status layer=*-DEM -> -D
      status layer=*-NOVA -> -N
      """
    result = run_on(text, standard_text)
    expect result.exit_code == 3 and result.stdout == "" and read_file("new") == "earlier"
    expect result.stderr.starts_with("A-WALL-D needs 1 more suffix")
  })
}

test "an object in a symbol takes its insert's status, unless it has its own" with scenarios {
  with_tool(() => {
    text = """
      layer POR
      layer POR-DEM
      layer TXT
      layer SOLEIRA-NOVA
      symbol PORTA
        object 1 arc layer=0 : 0,0 r=80
        object 2 text layer=TXT : 40,40 "P1"
        object 3 line layer=SOLEIRA-NOVA : 0,0 80,0
      end
      insert 1 PORTA layer=POR : at 0,0
      insert 2 PORTA layer=POR-DEM : at 200,0
      sheet Planta

      """
    standard_text = """
      layer A-DOOR
      layer A-ANNO
      layer A-FLOR
      review REVISAR
      suffixes -1
      rule layer=POR* -> A-DOOR
      rule kind=text -> A-ANNO
      rule layer=SOLEIRA* -> A-FLOR
      status layer=*-DEM -> -D
      status layer=*-NOVA -> -N
      """
    expect run_on(text, standard_text) == delivered(Report {
      layers: """
        LAYER     FROM          HIDDEN ON
        A-DOOR    POR           -
        A-DOOR-D  POR-DEM       -
        A-ANNO    TXT           -
        A-ANNO-D  TXT           -
        A-FLOR-N  SOLEIRA-NOVA  -
        """,
      duplicated: """
        SYMBOL  VERSION  INSERTED ON
        PORTA   PORTA    A-DOOR
        PORTA   PORTA_2  A-DOOR-D
        """,
    })

    expect written_layers() == ["0", "A-DOOR", "A-DOOR-D", "A-ANNO", "A-ANNO-D", "A-FLOR-N"]
  })
}

test "statuses and their conflicts are inherited, even from an insert that goes to review"
    with scenarios {
  with_tool(() => {
    text = """
      layer ALV
      layer ALV-DEM-NOVA
      layer BLOCO-DEM
      symbol CANTO
        object 1 line layer=ALV : 0,0 50,0
      end
      symbol SALA
        insert 1 CANTO layer=ALV : at 0,0
      end
      symbol NICHO
        object 1 arc layer=ALV : 0,0 r=30
      end
      insert 1 SALA layer=BLOCO-DEM : at 0,0
      insert 2 NICHO layer=ALV-DEM-NOVA : at 200,0
      object 3 text layer=ALV-DEM-NOVA : 200,50 "Refazer"
      sheet Planta

      """
    standard_text = """
      layer A-WALL
      layer A-ANNO
      review REVISAR
      suffixes -1
      rule layer=ALV* -> A-WALL
      rule kind=text -> A-ANNO
      status layer=*-DEM* -> -D
      status layer=*-NOVA -> -N
      """
    expect run_on(text, standard_text) == delivered_for_review(Report {
      layers: """
        LAYER     FROM          HIDDEN ON
        A-WALL-D  ALV           -
        REVISAR   ALV           -
                  ALV-DEM-NOVA
                  BLOCO-DEM
        """,
      conflicts: """
        ALV-DEM-NOVA -> REVISAR: insert of NICHO matches -D (line 7), -N (line 8)
          2
        ALV-DEM-NOVA -> REVISAR: text matches A-WALL (line 5), A-ANNO (line 6)
          3
        ALV -> REVISAR: arc matches -D (line 7), -N (line 8)
          NICHO/1
        """,
      unclassified: """
        BLOCO-DEM -> REVISAR: insert of SALA matches no rule
          1
        """,
    })

    expect written_layers() == ["0", "A-WALL-D", "REVISAR"]
  })
}

test "a standard is refused if a status is also a suffix" with scenarios {
  with_tool(() => {
    text = """
      layer ALV
      object 1 line layer=ALV : 0,0 300,0
      sheet Planta

      """
    standard_text = """
      layer A-WALL
      review REVISAR
      suffixes -1 -n
      rule layer=ALV* -> A-WALL
      status layer=*-DEM -> -D
      status layer=*-NOVA -> -N
      """
    expect refusal(text, standard_text)
      == "relayer: client:6: -N is a status, so it can't also be in `suffixes`\n"
  })
}

test "a standard is refused if a rule names a status layer" with scenarios {
  with_tool(() => {
    text = """
      layer ALV
      object 1 line layer=ALV : 0,0 300,0
      sheet Planta

      """
    standard_text = """
      layer A-WALL
      layer A-WALL-D
      review REVISAR
      rule layer=ALV* -> A-WALL
      rule layer=DRYWALL -> A-WALL-D
      status layer=*-DEM -> -D
      status layer=*-NOVA -> -N
      """
    expect refusal(text, standard_text)
      == "relayer: client:5: a rule can't name the status layer A-WALL-D, which is A-WALL with -D\n"
  })
}

test "a stray space doesn't let a rule name a status layer" with scenarios {
  with_tool(() => {
    standard_text = """
      layer "A-WALL "
      layer A-WALL-D color=yellow
      review REVISAR
      rule -> A-WALL
      rule layer=X -> A-WALL-D
      status layer=DEM -> -D
      """
    expect refusal("layer DEM\nobject 1 line layer=DEM : 0,0 600,0\nsheet Planta\n", standard_text)
      == "relayer: client:5: a rule can't name the status layer A-WALL-D, which is A-WALL with -D\n"
  })
}
