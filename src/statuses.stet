// An object's status, and what it does to the layer that the rules name. Status lines are matched
// as rules are, so a status is a Verdict too, which is `:unclassified` if the object has none.
import ./guarantees { Status, agreed_rule, status_within }
import ./mapping { Facts, Rule, Verdict, classify }
import ./placed { Placed }
import ./standard { Standard }
import ./status_layers { StatusLayer }

// An object that matches no status line takes its insert's status, even if that's a conflict.
pub fn status_of(status_lines: [Rule], facts: Facts, outer_status: Verdict) -> Verdict {
  own = classify(status_lines, facts)
  if own is :unclassified { outer_status } else { own }
}

// An object that its rules send to review stays there for that reason, whatever its status.
pub fn with_status(by_rules: Verdict, status: Verdict, standard: Standard) -> Verdict {
  :mapped(plain) = by_rules else return by_rules
  match status {
    :unclassified => by_rules
    :mapped(name) => :mapped(standard.status_layers[StatusLayer { plain, status: name }])
    :conflict(_) => status
  }
}

pub spec fn stands_for(verdict: Verdict, status: Status) -> Bool {
  match verdict {
    :unclassified => status is :absent
    :mapped(name) => status == :agreed(name)
    :conflict(_) => status is :disputed
  }
}

pub spec fn is_right_verdict(
  verdict: Verdict,
  object: Placed,
  status: Status,
  standard: Standard,
) -> Bool {
  opaque
  rule = agreed_rule(object, standard.rules) else return verdict.is_right(standard.rules, object)
  match status {
    :absent => verdict.is_right(standard.rules, object)
    :agreed(name) => verdict is :mapped(layer)
      and standard.status_layers.get(StatusLayer { plain: rule.target, status: name }) == layer
    :disputed => verdict is :conflict(_)
  }
}

pub proof fn status_is_right(
  status_lines: [Rule],
  facts: Facts,
  outer_status: Verdict,
  object: Placed,
  outer: Status,
) {
  require facts.describe(object, status_lines), stands_for(outer_status, outer)
  claim if status_of(status_lines, facts, outer_status) returns status {
    stands_for(status, status_within(outer, object, status_lines))
  }

  mapping.classifies_rightly(status_lines, facts, object)
}
