import ./style { default_style }

test "a standard has layers, a review layer, suffixes and rules" {
  text = """
    rule layer=PAREDE*,Divisória kind!=Text symbol=P? weight=.5 -> a-wall
    layer A-WALL color=Red
    review CHECK
    suffixes -A -B
    suffixes -C
    """
  conditions: List<Condition> = [
    Condition { subject: :layer, is_negated: false, patterns: ["parede*", "divisória"] },
    Condition { subject: :kind, is_negated: true, patterns: ["text"] },
    Condition { subject: :symbol, is_negated: false, patterns: ["p?"] },
    Condition { subject: :style(:weight), is_negated: false, patterns: ["0.50"] },
  ]
  expect read_standard(text) == Standard {
    styles: Map.of_pairs([
      ("A-WALL", Style { ..default_style, color: "red" }),
      ("CHECK", default_style),
    ]),
    review_layer: "CHECK",
    suffixes: ["-A", "-B", "-C"],
    rules: [Rule { line: 1, conditions, target: "A-WALL" }],
  }
}

fn refusal(last_line: Str) -> Text {
  _ = read_standard("layer A\nreview R\n{last_line}") catch e { return "{e.line}: {e.message}" }
  "accepted"
}

test "a standard that can't be followed is refused" {
  expect read_standard("layer A") fails InputError { .. }
  expect refusal("sheet S") == "3: expected layer, review, suffixes or rule"
  expect refusal("layer r") == "3: layer r is already declared on line 2"
  expect refusal("layer 0") == "3: layer 0 is kept for objects that inherit their layer"
  expect refusal("review S") == "3: there can only be one review layer"
  expect refusal("suffixes a=b") == "3: suffixes doesn't take a="
  expect refusal("rule layer=X A") == "3: expected: rule KEY=PATTERN ... -> LAYER"
  expect refusal("rule layer=X -> B") == "3: there's no layer B"
  expect refusal("rule layer=X -> r") == "3: a rule can't name the review layer"
  expect refusal("rule type=X -> A") == "3: rule doesn't take type="
  expect refusal("rule color=bylayer -> A") == "3: only an object can be bylayer"
}

test "a suffix that lacks its quotes is refused, and not read as other suffixes" {
  expect refusal(each(`suffixes -1/2" -3/4"`, `suffixes "-A"B`, "suffixes -A\u{a0}-B"))
    .starts_with("3: ")
}

test "a weight with a decimal comma isn't read as two weights" {
  expect refusal("rule weight=0,25 -> A").starts_with("3: a weight's decimals follow a point")
}

type Decimals = Int where 0 <= it <= 99

test "wherever a weight stands, it needs a point" (whole: u8, decimals: Decimals) {
  for line in [
    "layer B weight=_",
    "rule weight=_ -> A",
    "rule weight!=_,_ -> A",
    "rule weight=default,_,0.5 -> A",
    "rule weight=1,_,2 color=1,2 -> A",
  ] {
    expect refusal(line.replace("_", "{whole}.{decimals}")) == "accepted"
    expect refusal(line.replace("_", "{whole},{decimals}")).starts_with("3: ")
  }
}
