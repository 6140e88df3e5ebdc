// Helpers for the tests that run the real main on a simulated machine.
import server/scenarios { CommandResult, read_file, run_command, write_file }
import /src/main

pub const command = "plan --standard client --out new"

// The machine starts with these two as the command's inputs, and with an earlier output.
pub const plan = """
  layer Old
  object 1 line layer=0 : 0,0 1,1
  object 2 line layer=Old : 2,2 3,3
  sheet S hides=Old

  """

pub const client = "layer WALL\nreview CHECK\nsuffixes -A\nrule kind=line -> WALL\n"

pub fn with_tool(scene: fn()) {
  scenarios.run(
    main.main,
    autostart: false,
    files: [("plan", plan), ("client", client), ("new", "earlier")],
    scene,
  )
}

pub fn run_on(drawing_text: Str, standard_text: Str) -> CommandResult {
  write_file("plan", drawing_text)
  write_file("client", standard_text)
  run_command(command)
}

// Checks that the inputs are refused and that nothing is delivered, and returns the message.
pub fn refusal(drawing_text: Str, standard_text: Str) -> Text {
  result = run_on(drawing_text, standard_text)
  expect result.exit_code == 2 and result.stdout == "" and read_file("new") == "earlier"
  result.stderr
}

// A whole report. Each section is given without its title, and one that's left out says "none".
pub data Report {
  sheets: Str = "1 sheet",
  layers: Str,
  conflicts: Str = "",
  unclassified: Str = "",
  overrides: Str = "",
  duplicated: Str = "",
  unused: Str = "",
  renamed: Str? = none,  // This section isn't printed at all unless it's given, even as "".
}

fn Report.text(self) -> Text {
  var parts: List<Text> = [
    "Checked {@sheets}: the same objects, geometry and styles as before.\n",
    section("Layers", @layers),
    section("Conflicting rules", @conflicts),
    section("Unclassified objects", @unclassified),
    section("Style overrides", @overrides),
    section("Duplicated symbols", @duplicated),
    section("Unused symbols, left out", @unused),
  ]
  if @renamed is some(rows) { parts.push(section("Renamed symbols", rows)) }
  parts.join("\n")
}

fn section(title: Str, body: Str) -> Text {
  if body.is_empty() { return "{title}: none\n" }
  "{title}:\n" + body.lines().map(line => "  {line}\n").join("")
}

// The result of a run that puts every object on a client's layer.
pub fn delivered(report: Report) -> CommandResult {
  CommandResult { exit_code: 0, stdout: report.text() }
}

// The result of a run that puts some on the review layer.
pub fn delivered_for_review(report: Report) -> CommandResult {
  stderr = "relayer: some objects went to the review layer\n"
  CommandResult { exit_code: 1, stdout: report.text(), stderr }
}
