// An object's status, and what it does to the layer that the rules name.
import ./guarantees { Status, agreed_rule, status_within }
import ./mapping { Citation, Facts, Rule, Verdict, cite_matching }
import ./placed { Placed }
import ./standard { Standard }
import ./status_layers { StatusLayer }

// A status as the code finds it. Unlike the claims' Status, it keeps a dispute's lines to report.
pub type FoundStatus = absent | agreed(name: Text) | disputed(lines: List<Citation>)

// An object that matches no status line takes its insert's status, even if that's disputed.
pub fn status_of(status_lines: [Rule], facts: Facts, outer_status: FoundStatus) -> FoundStatus {
  lines = cite_matching(status_lines, facts)
  first = lines.first() else return outer_status
  if lines.all(line => line.target == first.target) { return :agreed(first.target) }
  :disputed(lines)
}

// An object that its rules send to review stays there for that reason, whatever its status.
pub fn with_status(by_rules: Verdict, status: FoundStatus, standard: Standard) -> Verdict {
  :mapped(plain) = by_rules else return by_rules
  match status {
    :absent => by_rules
    :agreed(name) => :mapped(standard.status_layers[StatusLayer { plain, status: name }])
    :disputed(lines) => :conflict(lines)
  }
}

pub spec fn stands_for(found: FoundStatus, status: Status) -> Bool {
  match found {
    :absent => status is :absent
    :agreed(name) => status == :agreed(name)
    :disputed(_) => status is :disputed
  }
}

pub spec fn is_right_verdict(
  verdict: Verdict,
  object: Placed,
  status: Status,
  standard: Standard,
) -> Bool {
  opaque
  rule = agreed_rule(object, standard.rules) else return verdict.is_right(standard.rules, object)
  match status {
    :absent => verdict.is_right(standard.rules, object)
    :agreed(name) => verdict is :mapped(layer)
      and standard.status_layers.get(StatusLayer { plain: rule.target, status: name }) == layer
    :disputed => verdict is :conflict(_)
  }
}

pub proof fn status_is_right(
  status_lines: [Rule],
  facts: Facts,
  outer_status: FoundStatus,
  object: Placed,
  outer: Status,
) {
  require facts.describe(object, status_lines), stands_for(outer_status, outer)
  claim if status_of(status_lines, facts, outer_status) returns status {
    stands_for(status, status_within(outer, object, status_lines))
  }

  mapping.facts_decide(status_lines, facts, object)
}
