import ./style { default_style }

test "a standard has layers, a review layer, suffixes and rules" {
  text = """
    rule layer=PAREDE*,Divisória kind!=Text symbol=P? weight=.5 -> a-wall
    layer A-WALL color=Red
    review CHECK
    suffixes -A -B
    suffixes -C
    """
  conditions: List<Condition> = [
    Condition { subject: :layer, is_negated: false, patterns: ["parede*", "divisória"] },
    Condition { subject: :kind, is_negated: true, patterns: ["text"] },
    Condition { subject: :symbol, is_negated: false, patterns: ["p?"] },
    Condition { subject: :style(:weight), is_negated: false, patterns: ["0.50"] },
  ]
  expect read_standard(text) == Standard {
    styles: Map.of_pairs([
      ("A-WALL", Style { ..default_style, color: "red" }),
      ("CHECK", default_style),
    ]),
    review_layer: "CHECK",
    suffixes: ["-A", "-B", "-C"],
    rules: [Rule { line: 1, conditions, target: "A-WALL" }],
  }
}

fn refusal(last_line: Str) -> Text {
  _ = read_standard("layer A\nreview R\n{last_line}") catch e { return "{e.line}: {e.message}" }
  "accepted"
}

test "a standard that can't be followed is refused" {
  expect read_standard("layer A") fails InputError { .. }
  expect refusal("sheet S") == "3: expected layer, review, suffixes, rule, status or symbols"
  expect refusal("layer r") == "3: layer r is already declared on line 2"
  expect refusal("layer 0") == "3: layer 0 is kept for objects that inherit their layer"
  expect refusal("review S") == "3: there can only be one review layer"
  expect refusal("suffixes a=b") == "3: suffixes doesn't take a="
  expect refusal("rule layer=X A") == "3: expected: rule KEY=PATTERN ... -> LAYER"
  expect refusal("rule layer=X -> B") == "3: there's no layer B"
  expect refusal("rule layer=X -> r") == "3: a rule can't name the review layer"
  expect refusal("rule type=X -> A") == "3: rule doesn't take type="
  expect refusal("rule color=bylayer -> A") == "3: only an object can be bylayer"
}

test "a suffix that lacks its quotes is refused, and not read as other suffixes" {
  expect refusal(each(`suffixes -1/2" -3/4"`, `suffixes "-A"B`, "suffixes -A\u{a0}-B"))
    .starts_with("3: ")
}

test "a weight with a decimal comma isn't read as two weights" {
  expect refusal("rule weight=0,25 -> A").starts_with("3: a weight's decimals follow a point")
}

type Decimals = Int where 0 <= it <= 99

test "wherever a weight stands, it needs a point" (whole: u8, decimals: Decimals) {
  for line in [
    "layer B weight=_",
    "rule weight=_ -> A",
    "rule weight!=_,_ -> A",
    "rule weight=default,_,0.5 -> A",
    "rule weight=1,_,2 color=1,2 -> A",
  ] {
    expect refusal(line.replace("_", "{whole}.{decimals}")) == "accepted"
    expect refusal(line.replace("_", "{whole},{decimals}")).starts_with("3: ")
  }
}

test "a status line has a rule's conditions, and the spelling of its status's first line" {
  conditions = "layer=*-DEM,Velha kind!=Text symbol=P? weight=.5"
  standard = read_standard("""
    status {conditions} -> -Dé
    status -> -dÉ
    rule {conditions} -> A
    layer A
    review R
    """)
  expect standard.status_lines == [
    Rule { line: 1, conditions: standard.rules[0].conditions, target: "-Dé" },
    Rule { line: 2, conditions: [], target: "-Dé" },
  ]
}

test "a status layer follows its plain layer and has its style, unless it's declared" {
  standard = read_standard("""
    layer b-d color=yellow
    layer A color=red
    layer Unused
    review R
    layer B color=blue
    rule -> B
    rule -> a
    status -> -N
    status -> -D
    status -> -n
    """)
  expect standard.styles.map((name, style) => "{name} {style.color}").join(", ")
    == "b-d yellow, A red, A-N red, A-D red, Unused white, R white, B blue, B-N blue"
}

test "a malformed status line is refused" {
  expect refusal("status layer=X " + each("", "->", "-D", "-> -D -N", "-D ->", "-> -D : 0"))
    == "3: expected: status KEY=PATTERN ... -> STATUS"
  expect refusal("status type=X -> -D") == "3: status doesn't take type="
  expect refusal("status weight=0,25 -> -D").starts_with("3: a weight's decimals follow a point")
  expect refusal(`status -> " "`).starts_with("3: a name or value is missing")
}

test "a status can't also be a neutral suffix" {
  expect refusal("status -> -D\nsuffixes -1 " + each("-D", "-d", `"-D "`))
    == "3: -D is a status, so it can't also be in `suffixes`"
}

test "a neutral suffix may begin with a status" {
  expect refusal("rule -> A\nstatus -> -D\nsuffixes -DIV -D-1") == "accepted"
}

test "neither a rule nor the review line can name a status layer" {
  expect refusal("rule -> A-D\nlayer a-d\nrule -> A\nstatus -> -D")
    == "3: a rule can't name the status layer a-d, which is A with -D"
  expect refusal("rule -> A-D\nrule -> A\nstatus -> -D") == "3: there's no layer A-D"
  expect read_standard("layer A\nreview a-d\nrule -> A\nstatus -> -D") fails InputError {
    line: 2,
    message: "the review line can't name the status layer a-d, which is A with -D",
  }
}

test "two status layers can't have one name" {
  expect refusal("layer A-B\nrule -> A\nrule -> A-B\nstatus -> -b-D\nstatus -> -D")
    == "7: A-B-D would be both A with -b-D and A-B with -D"
}

test "a layer that no rule names has no status layers" {
  expect refusal("layer A-D\nrule -> A-D\nstatus -> -D") == "accepted"
  expect refusal("layer R-D\nrule -> R-D\nstatus -> -D") == "accepted"
  expect refusal("layer A-B\nrule -> A\nstatus -> -B-D\nstatus -> -D") == "accepted"
}

test "a standard may ask for unaccented symbols, any number of times" {
  count = each(0..3)
  standard = read_standard("review R" + "\nsymbols unaccented # for the checker".repeat(count))
  expect standard.wants_unaccented_symbols == (count > 0)
}

test "any other symbols line is refused" {
  rest =
    each("", "uppercase", "UNACCENTED", "unaccented unaccented", "unaccented=no", "unaccented :")
  expect refusal("symbols {rest}") == "3: expected: symbols unaccented"
  expect refusal("symbols unaccented\nsymbols {rest}") == "4: expected: symbols unaccented"
  expect refusal("symbols unaccented layer=A") == "3: symbols doesn't take layer="
}
