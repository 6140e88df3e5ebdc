// These tests run the real main on a simulated machine.
import server/scenarios {
  CommandResult, check_all_or_nothing, check_concurrent, read_file, run_command, write_file,
}

const plan = """
  layer Old
  object 1 line layer=0 : 0,0 1,1
  object 2 line layer=Old : 2,2 3,3
  sheet S hides=Old

  """

const client = "layer WALL\nreview CHECK\nsuffixes -A\nrule kind=line -> WALL\n"
const command = "plan --standard client --out new"

fn with_tool(scene: fn()) {
  scenarios.run(
    main,
    autostart: false,
    files: [("plan", plan), ("client", client), ("new", "earlier")],
    scene,
  )
}

test "the drawing is saved and the report is printed" with scenarios {
  with_tool(() => {
    result = run_command(command)
    expect result.exit_code == 0 and result.stderr == ""
    expect result.stdout.contains("Unclassified objects: none")
    expect read_file("new") == """
      layer 0 color=white linetype=continuous weight=default
      layer WALL color=white linetype=continuous weight=default
      layer WALL-A color=white linetype=continuous weight=default

      object 1 line layer=WALL : 0,0 1,1
      object 2 line layer=WALL-A : 2,2 3,3

      sheet S hides=WALL-A

      """
  })
}

test "objects for review are still written, and the exit code says so" with scenarios {
  with_tool(() => {
    write_file("client", client + "layer DEMO\nrule layer=old -> DEMO\n")
    result = run_command(command)
    expect result.exit_code == 1
    expect result.stderr == "relayer: some objects went to the review layer\n"
    expect read_file("new") is some(text) and text.contains("object 2 line layer=CHECK :")
  })
}

test "bad input is named, and nothing is written" with scenarios {
  with_tool(() => {
    expect run_command("x -s client -o new")
      == CommandResult { exit_code: 2, stderr: "relayer: \"x\": no such file or folder\n" }
    expect run_command("client -s plan -o new") == CommandResult {
      exit_code: 2,
      stderr: "relayer: plan:2: expected layer, review, suffixes, rule or status\n",
    }

    write_file("plan", [0xe7])
    expect run_command(command).exit_code == 2
    expect run_command("plan").exit_code == 2
    expect read_file("new") == "earlier"
  })
}

test "nothing is written when the suffixes run out" with scenarios {
  with_tool(() => {
    write_file("client", client.replace("-A", ""))
    result = run_command(command)
    expect result.exit_code == 3 and result.stdout == ""
    expect result.stderr.starts_with("WALL needs 1 more suffix")
    expect read_file("new") == "earlier"
  })
}

// WALL-EXT needs both suffixes, and WALL with the first spells WALL-EXT with the second.
test "a drawing isn't refused if another choice of suffixes would do" with scenarios {
  with_tool(() => {
    write_file(
      "client",
      """
        layer WALL
        layer WALL-EXT
        review CHECK
        suffixes -EXT-A -A
        rule kind=line -> WALL
        rule kind=arc -> WALL-EXT
        """,
    )
    write_file(
      "plan",
      """
        {plan}
        layer New
        object 3 arc layer=0 :
        object 4 arc layer=New :
        object 5 arc layer=Old :
        sheet T hides=New

        """,
    )
    expect run_command(command).exit_code == 0
    expect read_file("new") is some(text)
      and text.ends_with("sheet S hides=WALL-A,WALL-EXT-A\nsheet T hides=WALL-EXT-EXT-A\n")
  })
}

test "an input is never overwritten" with scenarios {
  with_tool(() => {
    input = each("plan", "client")
    expect run_command("plan -s client -o ./{input}")
      == CommandResult { exit_code: 2, stderr: "relayer: --out would overwrite {input}\n" }
    expect read_file("plan") == plan and read_file("client") == client
  })
}

test "a drawing that can't be saved gets no report" with scenarios {
  with_tool(() => {
    result = run_command("plan -s client -o missing/new")
    expect result.exit_code == 4 and result.stdout == ""
  })
}

test "whatever fails, the output is the old one or the new one" with scenarios {
  with_tool(() => check_all_or_nothing(command))
}

test "two runs at once act as if one ran after the other" with scenarios {
  with_tool(() => {
    write_file("other", "object 1 line layer=0 :\nsheet S\n")
    check_concurrent(command, "other -s client -o new")
  })
}

const walls = """
  layer PAREDES
  layer DEMOLIR
  object 1 line layer=PAREDES : 0,0 600,0
  object 2 line layer=DEMOLIR : 400,0 400,400

  """

// Its last line has no line feed, which a standard doesn't need.
const wall_standard = "layer A-WALL\nreview REVISAR\nsuffixes -A\nrule kind=line -> A-WALL"

fn run_on(drawing_bytes: [u8], standard_text: Str) -> CommandResult {
  write_file("plan", drawing_bytes)
  write_file("client", standard_text)
  run_command(command)
}

// Checks that the inputs are refused and that nothing is delivered, and returns the message.
fn refusal(drawing_bytes: [u8], standard_text: Str = wall_standard) -> Text {
  result = run_on(drawing_bytes, standard_text)
  expect result.exit_code == 2 and result.stdout == "" and read_file("new") == "earlier"
  result.stderr
}

test "an export that stops before its sheets is refused" with scenarios {
  with_tool(() => {
    expect refusal(each(walls, ""))
      == "relayer: plan:1: there's no sheet, so the file may have "
        + "been cut short. If the drawing has none, add a line such as `sheet Modelo`\n"
  })
}

test "an export that stops inside a line is refused" with scenarios {
  with_tool(() => {
    expect refusal(walls + each("sheet Nova", "sheet Nova hides=DEMOLIR\r"))
      == "relayer: plan:5: the last line has no line feed, so the file may have been cut short\n"
    expect refusal(walls + "sheet Nova\n" + each("# fim", " "))
      == "relayer: plan:6: the last line has no line feed, so the file may have been cut short\n"
  })
}

// The result of a run on one sheet that has only its layers to report.
fn clean_result(layer_rows: Str) -> CommandResult {
  report = """
    Checked 1 sheet: the same objects, geometry and styles as before.

    Layers:
    {layer_rows.lines().map(row => "  {row}").join("\n")}

    Conflicting rules: none

    Unclassified objects: none

    Style overrides: none

    Duplicated symbols: none

    Unused symbols, left out: none

    """
  CommandResult { exit_code: 0, stdout: report }
}

test "an export's lines may end with CR LF" with scenarios {
  with_tool(() => {
    text = (walls + "sheet Nova hides=DEMOLIR\n").replace("\n", "\r\n")
    expect run_on(text, wall_standard) == clean_result("""
      LAYER     FROM     HIDDEN ON
      A-WALL    PAREDES  -
      A-WALL-A  DEMOLIR  Nova
      """)
  })
}

test "a sheet that hides nothing is enough" with scenarios {
  with_tool(() => {
    expect run_on(walls + "sheet Modelo\n", wall_standard) == clean_result("""
      LAYER   FROM     HIDDEN ON
      A-WALL  DEMOLIR  -
              PAREDES
      """)
  })
}

test "a comment that touches a name is refused, in either file" with scenarios {
  with_tool(() => {
    advice = "a word ends in #: put a space before a comment, or quotes around a name\n"
    standard_text = wall_standard.replace("suffixes -A", "suffixes -A# demolição")
    expect refusal(walls + "sheet Nova hides=DEMOLIR\n", standard_text)
      == "relayer: client:3: {advice}"
    expect refusal(walls + "sheet Nova# hides=DEMOLIR\n") == "relayer: plan:5: {advice}"
  })
}

test "a name may have a # inside it, or at its end if it's in quotes" with scenarios {
  with_tool(() => {
    text = """
      layer AÇO#10
      layer DEMOLIR
      object 1 line layer=AÇO#10 : 0,0 600,0 barra#
      object 2 line layer=DEMOLIR : 400,0 400,400
      sheet Nova hides=DEMOLIR

      """
    standard_text = wall_standard.replace("suffixes -A", `suffixes "-A#" # nota#`)
    expect run_on(text, standard_text) == clean_result("""
      LAYER        FROM     HIDDEN ON
      A-WALL       AÇO#10   -
      "A-WALL-A#"  DEMOLIR  Nova
      """)
    expect read_file("new") == """
      layer 0 color=white linetype=continuous weight=default
      layer A-WALL color=white linetype=continuous weight=default
      layer "A-WALL-A#" color=white linetype=continuous weight=default

      object 1 line layer=A-WALL : 0,0 600,0 barra#
      object 2 line layer="A-WALL-A#" : 400,0 400,400

      sheet Nova hides="A-WALL-A#"

      """
  })
}
