import ./style { default_style }

const wall = Facts {
  layer_key: "paredes",
  kind_key: "line",
  style_keys: StyleKeys.of(default_style),
  symbol_lists: [["p*"]],
}

fn when(subject: Subject, patterns: List<Text>, is_negated: Bool = false) -> Condition {
  Condition { subject, is_negated, patterns }
}

fn rule_for(line: Int, target: Str, conditions: List<Condition>) -> Rule {
  Rule { line, conditions, target }
}

test "a condition holds if any pattern matches the whole value" {
  expect when(:layer, ["x", "par*"]).holds(wall) and not when(:layer, ["par"]).holds(wall)
  expect when(:kind, ["l?ne"]).holds(wall) and not when(:kind, ["paredes"]).holds(wall)
  expect when(:symbol, ["p*"]).holds(wall) and not when(:symbol, ["q*"]).holds(wall)
  expect when(:style(:color), ["white"]).holds(wall)
  expect not when(:style(:weight), ["white"]).holds(wall)
}

test "a negated condition holds if no pattern matches" {
  expect when(:kind, ["text", "arc"], true).holds(wall)
  expect not when(:kind, ["text", "line"], true).holds(wall)
}

test "rules that agree map an object, and rules that disagree conflict" {
  by_layer = rule_for(1, "A", [when(:layer, ["*"])])
  by_kind = rule_for(2, "A", [when(:kind, ["line"])])
  rival = rule_for(3, "B", [when(:kind, ["line"])])
  half_true = rule_for(4, "C", [when(:layer, ["*"]), when(:kind, ["text"])])
  expect classify([by_layer, half_true, by_kind], wall) == :mapped("A")
  expect classify([by_layer, by_kind, half_true, rival], wall) == :conflict([
    Citation { line: 1, target: "A" },
    Citation { line: 2, target: "A" },
    Citation { line: 3, target: "B" },
  ])
  expect classify([half_true], wall) == :unclassified and classify([], wall) == :unclassified
}

test "only symbol conditions give symbol patterns" {
  rule = rule_for(1, "A", [when(:layer, ["*"]), when(:symbol, ["p*", "q*"], true)])
  lists = symbol_lists([rule, rule])
  expect lists == [["p*", "q*"]]
  expect lists_matching(lists, "Porta") == [0] and lists_matching(lists, "janela") == []
}
