// These tests run the real main on a simulated machine, to try its files and its exit codes. Those
// in command/ run it too, and each file there has one subject.
import server/scenarios {
  CommandResult, check_all_or_nothing, check_concurrent, read_file, run_command, write_file,
}
import ./command/helpers { client, command, plan, with_tool }

test "the drawing is saved and the report is printed" with scenarios {
  with_tool(() => {
    result = run_command(command)
    expect result.exit_code == 0 and result.stderr == ""
    expect result.stdout.contains("Unclassified objects: none")
    expect read_file("new") == """
      layer 0 color=white linetype=continuous weight=default
      layer WALL color=white linetype=continuous weight=default
      layer WALL-A color=white linetype=continuous weight=default

      object 1 line layer=WALL : 0,0 1,1
      object 2 line layer=WALL-A : 2,2 3,3

      sheet S hides=WALL-A

      """
  })
}

test "objects for review are still written, and the exit code says so" with scenarios {
  with_tool(() => {
    write_file("client", client + "layer DEMO\nrule layer=old -> DEMO\n")
    result = run_command(command)
    expect result.exit_code == 1
    expect result.stderr == "relayer: some objects went to the review layer\n"
    expect read_file("new") is some(text) and text.contains("object 2 line layer=CHECK :")
  })
}

test "bad input is named, and nothing is written" with scenarios {
  with_tool(() => {
    expect run_command("x -s client -o new")
      == CommandResult { exit_code: 2, stderr: "relayer: \"x\": no such file or folder\n" }
    expect run_command("client -s plan -o new") == CommandResult {
      exit_code: 2,
      stderr: "relayer: plan:2: expected layer, review, suffixes, rule, status or symbols\n",
    }

    write_file("plan", [0xe7])
    expect run_command(command).exit_code == 2
    expect run_command("plan").exit_code == 2
    expect read_file("new") == "earlier"
  })
}

test "an input is never overwritten" with scenarios {
  with_tool(() => {
    input = each("plan", "client")
    expect run_command("plan -s client -o ./{input}")
      == CommandResult { exit_code: 2, stderr: "relayer: --out would overwrite {input}\n" }
    expect read_file("plan") == plan and read_file("client") == client
  })
}

test "a run that would overwrite the standard changes no file" with scenarios {
  with_tool(() => {
    text = "object 1 line layer=0 : 0,0 600,0\nsheet Planta\n"
    standard_text = "layer A-WALL\nreview REVISAR\nrule -> A-WALL\n"
    write_file("plan", text)
    write_file("client", standard_text)
    expect run_command("plan --standard client --out ./client")
      == CommandResult { exit_code: 2, stderr: "relayer: --out would overwrite client\n" }
    expect read_file("plan") == text and read_file("client") == standard_text
    expect read_file("new") == "earlier"
  })
}

test "a drawing that can't be saved gets no report" with scenarios {
  with_tool(() => {
    result = run_command("plan -s client -o missing/new")
    expect result.exit_code == 4 and result.stdout == ""
  })
}

test "whatever fails, the output is the old one or the new one" with scenarios {
  with_tool(() => check_all_or_nothing(command))
}

test "two runs at once act as if one ran after the other" with scenarios {
  with_tool(() => {
    write_file("other", "object 1 line layer=0 :\nsheet S\n")
    check_concurrent(command, "other -s client -o new")
  })
}
