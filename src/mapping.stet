// The mapping rules, which say what client's layer an object belongs on.
import glob
import ./style { Property, Style }

pub type Subject = layer | kind | symbol | style(Property)

// Holds if any of the patterns matches, or if none does when it's negated.
pub data Condition { subject: Subject, is_negated: Bool, patterns: List<Text> }

pub data Rule { line: Int, conditions: List<Condition>, target: Text }

// All that a rule can ask about an object. Names and patterns are both in `unicode.name_key` form.
pub data Facts {
  layer: Text,
  kind: Text,
  style: Style,
  symbol_patterns: List<Text>,  // Those that match a symbol which the object inserts or lies in.
}

pub type Verdict = mapped(target: Text) | conflict(matching: List<Rule>) | unclassified

fn Facts.match_pattern(self, subject: Subject, pattern: Text) -> Bool {
  match subject {
    :layer => glob.matches_wildcard(pattern, @layer)
    :kind => glob.matches_wildcard(pattern, @kind)
    :symbol => @symbol_patterns.has(pattern)
    :style(property) => glob.matches_wildcard(pattern, @style.get(property))
  }
}

fn Condition.holds(self, facts: Facts) -> Bool {
  @patterns.any(pattern => facts.match_pattern(@subject, pattern)) != @is_negated
}

fn Rule.matches(self, facts: Facts) -> Bool { @conditions.all(condition => condition.holds(facts)) }

// No rule outranks another, so their order makes no difference.
pub fn classify(rules: [Rule], facts: Facts) -> Verdict {
  claim (result is :unclassified) == not rules.any(rule => rule.matches(facts))
  claim if result is :conflict(matching) {
    matching == rules.filter(rule => rule.matches(facts))
      and any rule in matching { rule.target != matching[0].target }
  }

  // An object is never put on a client's layer that no rule names for it, or against a rule.
  claim if result is :mapped(target) {
    every rule in rules {
      if rule.matches(facts) { rule.target == target }
    }
  }

  matching = rules.filter(rule => rule.matches(facts))
  first = matching.first() else return :unclassified
  if matching.all(rule => rule.target == first.target) { return :mapped(first.target) }
  :conflict(matching)
}

// Returns the rules' symbol patterns that match a symbol's name.
pub fn symbol_patterns_matching(rules: [Rule], name_key: Str) -> List<Text> {
  var found = List<Text>()
  for rule in rules {
    for condition in rule.conditions {
      if condition.subject is not :symbol { continue }
      found.append(condition.patterns.filter(pattern => glob.matches_wildcard(pattern, name_key)))
    }
  }

  found
}
