// The mapping rules, which say what client's layer an object belongs on.
import glob
import unicode { name_key }
import ./drawing { Object }
import ./placed { Placed }
import ./style { Property, StyleKeys }

pub type Subject = layer | kind | symbol | style(Property)

// Holds if any of the patterns matches, or if none does when it's negated.
pub data Condition { subject: Subject, is_negated: Bool, patterns: List<Text> }

pub data Rule { line: Int, conditions: List<Condition>, target: Text }

// All that a rule can ask about an object. Names and patterns are both in `unicode.name_key` form.
pub data Facts {
  layer_key: Text,
  kind_key: Text,
  style_keys: StyleKeys,
  symbol_lists: List<[Text]>,  // Those that match a symbol which the object inserts or lies in.
}

// All that a verdict keeps of a rule, whose lists of patterns may be long.
pub data Citation { line: Int, target: Text }

spec fn Citation.is_of(self, rule: Rule) -> Bool { @line == rule.line and @target == rule.target }

// Which of the client's layers an object belongs on, or why it goes to review.
pub type Verdict = mapped(layer: Text) | conflict(matching: List<Citation>) | unclassified

// When a rule matches an object of the drawing, as README.md says. The code only looks at Facts.
pub spec fn Rule.applies_to(self, placed: Placed) -> Bool {
  opaque
  every condition in @conditions {
    is_found = any pattern in condition.patterns { is_match(pattern, condition.subject, placed) }
    if condition.is_negated { not is_found } else { is_found }
  }
}

spec fn is_match(pattern: Text, subject: Subject, placed: Placed) -> Bool {
  match subject {
    :layer => matches_name(pattern, placed.appearance.layer)
    :kind => match placed.object.content {
      :shape(kind) => matches_name(pattern, kind)
      :insert(_) => glob.matches_wildcard(pattern, "insert")
    }
    :symbol => inserts_match(pattern, placed.chain)
    :style(property) => matches_name(pattern, placed.appearance.style.get(property))
  }
}

spec fn inserts_match(pattern: Text, chain: [Object]) -> Bool {
  any object in chain {
    object.content is :insert(symbol) and matches_name(pattern, symbol)
  }
}

spec fn matches_name(pattern: Text, name: Text) -> Bool {
  glob.matches_wildcard(pattern, name_key(name))
}

pub spec fn Verdict.is_right(self, rules: [Rule], placed: Placed) -> Bool {
  opaque
  match self {
    :unclassified => not any rule in rules { rule.applies_to(placed) }
    :mapped(target) => (any rule in rules { rule.applies_to(placed) }) and every rule in rules {
      if rule.applies_to(placed) { rule.target == target }
    }
    :conflict(matching) => (every cited in matching {
      any rule in rules { cited.is_of(rule) and rule.applies_to(placed) }
    })
      and (every rule in rules {
        if rule.applies_to(placed) {
          any cited in matching { cited.is_of(rule) }
        }
      })
      and any cited in matching { cited.target != matching[0].target }
  }
}

pub spec fn matches_symbol(list: [Text], symbol: Text) -> Bool {
  any pattern in list { matches_name(pattern, symbol) }
}

pub spec fn matches_chain(list: [Text], chain: [Object]) -> Bool {
  any object in chain {
    object.content is :insert(symbol) and matches_symbol(list, symbol)
  }
}

pub spec fn has_lists_of(lists: [List<Text>], rules: [Rule]) -> Bool {
  every rule in rules {
    every condition in rule.conditions {
      if condition.subject is :symbol { lists.has(condition.patterns) }
    }
  }
}

pub spec fn Facts.describe(self, placed: Placed, rules: [Rule]) -> Bool {
  @layer_key == name_key(placed.appearance.layer)
    and (if placed.object.content is :shape(kind) {
      @kind_key == name_key(kind)
    } else {
      @kind_key == "insert"
    })
    and (every property: Property {
      @style_keys.get(property) == name_key(placed.appearance.style.get(property))
    })
    and every rule in rules {
      every condition in rule.conditions {
        if condition.subject is :symbol {
          @symbol_lists.has(condition.patterns) == matches_chain(condition.patterns, placed.chain)
        }
      }
    }
}

pub proof fn facts_decide(rules: [Rule], facts: Facts, placed: Placed) {
  require facts.describe(placed, rules)
  claim every rule in rules { rule.matches(facts) == rule.applies_to(placed) }
}

fn matches_any(patterns: [Text], key: Text) -> Bool {
  patterns.any(pattern => glob.matches_wildcard(pattern, key))
}

fn Condition.holds(self, facts: Facts) -> Bool {
  is_found = match @subject {
    :layer => matches_any(@patterns, facts.layer_key)
    :kind => matches_any(@patterns, facts.kind_key)
    :symbol => facts.symbol_lists.has(@patterns)
    :style(property) => matches_any(@patterns, facts.style_keys.get(property))
  }

  is_found != @is_negated
}

fn Rule.matches(self, facts: Facts) -> Bool { @conditions.all(condition => condition.holds(facts)) }

// Cites the rules, or the status lines, that an object matches.
pub fn cite_matching(rules: [Rule], facts: Facts) -> List<Citation> {
  rules.filter_map(rule => {
    if rule.matches(facts) { Citation { line: rule.line, target: rule.target } } else { none }
  })
}

// No rule outranks another, so their order makes no difference.
pub fn classify(rules: [Rule], facts: Facts) -> Verdict {
  claim (result is :unclassified) == not rules.any(rule => rule.matches(facts))
  claim if result is :conflict(matching) {
    matching == rules
        .filter(rule => rule.matches(facts))
        .map(rule => Citation { line: rule.line, target: rule.target })
      and any cited in matching { cited.target != matching[0].target }
  }

  // An object is never put on a client's layer that no rule names for it, or against a rule.
  claim if result is :mapped(target) {
    every rule in rules {
      if rule.matches(facts) { rule.target == target }
    }
  }

  matching = cite_matching(rules, facts)
  first = matching.first() else return :unclassified
  if matching.all(cited => cited.target == first.target) { return :mapped(first.target) }
  :conflict(matching)
}

pub proof fn classifies_rightly(rules: [Rule], facts: Facts, placed: Placed) {
  require facts.describe(placed, rules)
  claim if classify(rules, facts) returns verdict { verdict.is_right(rules, placed) }

  facts_decide(rules, facts, placed)
}

// Returns each different list of patterns that the rules compare with symbols.
pub fn symbol_lists(rules: [Rule]) -> List<List<Text>> {
  claim has_lists_of(result, rules)

  conditions = rules.flat_map(rule => rule.conditions.filter(each => each.subject is :symbol))
  Set.of(conditions.map(condition => condition.patterns)).into_list()
}

// Returns the numbers of the lists that match a symbol's name.
pub fn lists_matching(lists: [List<Text>], symbol: Text) -> List<Int> {
  claim every number: Int {
    result.has(number) == (lists.get(number) is some(list) and matches_symbol(list, symbol))
  }

  key = name_key(symbol)
  var found = List<Int>()
  for number, list in lists {
    if matches_any(list, key) { found.push(number) }
  }

  found
}
