// An object's status, and what it does to the layer that the rules name. Status lines are matched
// as rules are, so a status is a Verdict too, which is `:unclassified` if the object has none.
import ./mapping { Facts, Rule, Verdict, classify }
import ./standard { Standard }
import ./status_layers { StatusLayer }

// An object that matches no status line takes its insert's status, even if that's a conflict.
pub fn status_of(status_lines: [Rule], facts: Facts, outer_status: Verdict) -> Verdict {
  own = classify(status_lines, facts)
  if own is :unclassified { outer_status } else { own }
}

// An object that its rules send to review stays there for that reason, whatever its status.
pub fn with_status(by_rules: Verdict, status: Verdict, standard: Standard) -> Verdict {
  :mapped(plain) = by_rules else return by_rules
  match status {
    :unclassified => by_rules
    :mapped(name) => :mapped(standard.status_layers[StatusLayer { plain, status: name }])
    :conflict(_) => status
  }
}
