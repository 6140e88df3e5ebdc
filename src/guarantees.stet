// Rules 1 to 6 of NOTES.md, stated of every object of the flattened drawings, and rule 10. They
// leave out that objects for review are listed, which is about the report.
import unicode { name_key }
import ./accents { is_unaccented }
import ./drawing { Content, Drawing }
import ./mapping { Rule }
import ./placed { Address, Placed, placed_at }
import ./standard { Standard }
import ./status_layers { StatusLayer, spells }

pub spec fn is_faithful(original: Drawing, standard: Standard, converted: Drawing) -> Bool {
  opaque
  prints_the_same(original, converted)
    and follows_the_rules(original, standard, converted)
    and keeps_groups_apart(original, standard, converted)
    and has_only_client_layers(converted, standard)
    and has_acceptable_symbols(converted, standard)
}

// Rules 1 to 3: no object is lost, added or moved, and each prints as it did on every sheet.
pub spec fn prints_the_same(original: Drawing, converted: Drawing) -> Bool {
  converted.sheets == original.sheets and every address: Address {
    match placed_at(original, address) {
      none => placed_at(converted, address) is none
      some(before) => placed_at(converted, address) is some(after) and look_alike(before, after)
    }
  }
}

pub spec fn look_alike(before: Placed, after: Placed) -> Bool {
  after.object.id == before.object.id
    and after.object.geometry == before.object.geometry
    and is_same_kind(before.object.content, after.object.content)
    and after.appearance.hidden_on == before.appearance.hidden_on
    and after.appearance.style == before.appearance.style
}

// An insert may name a copy of its symbol.
pub spec fn is_same_kind(before: Content, after: Content) -> Bool {
  if before is :insert(_) { after is :insert(_) } else { after == before }
}

// Rule 4: objects share a layer only if they're on the same sheets, and belong on the same layer.
pub spec fn keeps_groups_apart(original: Drawing, standard: Standard, converted: Drawing) -> Bool {
  every one: Address {
    every other: Address {
      if placed_at(converted, one) is some(first)
          and placed_at(converted, other) is some(second)
          and first.appearance.layer == second.appearance.layer {
        first.appearance.hidden_on == second.appearance.hidden_on
          and assigned_layer(original, one, standard) == assigned_layer(original, other, standard)
      }
    }
  }
}

// Rule 5: each object is on the layer for its rules and its status, or else on the review layer.
pub spec fn follows_the_rules(original: Drawing, standard: Standard, converted: Drawing) -> Bool {
  every address: Address {
    if placed_at(converted, address) is some(after) {
      is_name_for(after.appearance.layer, assigned_layer(original, address, standard), standard)
    }
  }
}

pub spec fn assigned_layer(original: Drawing, address: Address, standard: Standard) -> Text {
  opaque
  object = placed_at(original, address) else return standard.review_layer
  rule = agreed_rule(object, standard.rules) else return standard.review_layer
  match status_at(original, address, standard.status_lines) {
    :absent => rule.target
    :agreed(status) => standard.status_layers.get(StatusLayer { plain: rule.target, status })
      else standard.review_layer
    :disputed => standard.review_layer
  }
}

// This is none if no rule applies, or if two that do name different layers.
pub spec fn agreed_rule(object: Placed, rules: [Rule]) -> Rule? {
  opaque
  first = try rules.first_where(rule => rule.applies_to(object))
  if any rule in rules { rule.applies_to(object) and rule.target != first.target } { return none }
  first
}

pub type Status = absent | agreed(Text) | disputed

pub spec fn status_at(original: Drawing, address: Address, status_lines: [Rule]) -> Status {
  claim if result is :agreed(status) {
    any line in status_lines { line.target == status }
  }

  object = placed_at(original, address) else return :absent
  match address {
    :top_level(_) => status_within(:absent, object, status_lines)
    :inside(insert, _) =>
      status_within(status_at(original, insert, status_lines), object, status_lines)
  }
}

// An object has the status lines that apply to it, or its insert's if none does.
pub spec fn status_within(outer: Status, object: Placed, status_lines: [Rule]) -> Status {
  opaque
  if not any line in status_lines { line.applies_to(object) } { return outer }
  if agreed_rule(object, status_lines) is some(line) { :agreed(line.target) } else { :disputed }
}

pub spec fn needs_review(original: Drawing, standard: Standard) -> Bool {
  any address: Address {
    placed_at(original, address) is some(object)
      and (agreed_rule(object, standard.rules) is none
        or status_at(original, address, standard.status_lines) is :disputed)
  }
}

// Rule 5, as the client reads it: outside review, a layer's name has its objects' status, and new
// work never shares one with work to demolish.
pub spec fn shows_statuses(original: Drawing, standard: Standard, converted: Drawing) -> Bool {
  opaque
  every address: Address {
    status = status_at(original, address, standard.status_lines)
    if placed_at(original, address) is some(before)
        and placed_at(converted, address) is some(after)
        and agreed_rule(before, standard.rules) is some(rule)
        and status is not :disputed {
      base = assigned_layer(original, address, standard)
      is_name_for(after.appearance.layer, base, standard)
        and (if status is :agreed(name) {
          spells(base, rule.target, name)
        } else {
          base == rule.target
        })
        and base != standard.review_layer
        and every other: Address {
          if placed_at(converted, other) is some(neighbor)
              and neighbor.appearance.layer == after.appearance.layer {
            status_at(original, other, standard.status_lines) == status
          }
        }
    }
  }
}

pub proof fn faithful_drawing_shows_statuses(
  original: Drawing,
  standard: Standard,
  converted: Drawing,
) {
  require standard.is_unambiguous(), is_faithful(original, standard, converted)
  claim shows_statuses(original, standard, converted)
}

// Rule 6: apart from layer 0, each layer is one of the standard's, and has its style.
pub spec fn has_only_client_layers(converted: Drawing, standard: Standard) -> Bool {
  every name, layer in converted.layers {
    name == "0" or any base, style in standard.styles {
      is_name_for(name, base, standard) and layer.style == style
    }
  }
}

// A name with a suffix never spells another of the standard's layers.
pub spec fn is_name_for(name: Text, base: Text, standard: Standard) -> Bool {
  opaque
  if name == base { return true }
  if is_declared(name, standard) { return false }
  (any suffix in standard.suffixes { name == base + suffix })
    or (base == standard.review_layer and is_numbered(name, base))
}

pub spec fn is_declared(name: Text, standard: Standard) -> Bool {
  any declared, _ in standard.styles { name_key(declared) == name_key(name) }
}

pub spec fn is_numbered(name: [u8], base: [u8]) -> Bool {
  name.size > base.size + 1
    and name[..base.size] == base
    and name[base.size] == '-'
    and every at in base.size + 1..name.size { name[at] is '0'..='9' }
}

// Rule 10: if the standard asks, no symbol's name has an accent on a letter from A to Z.
pub spec fn has_acceptable_symbols(converted: Drawing, standard: Standard) -> Bool {
  if standard.wants_unaccented_symbols {
    every name, _ in converted.symbols { is_unaccented(name) }
  }
}
