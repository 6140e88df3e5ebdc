// Chooses the layers to deliver. Objects that belong on one of the client's layers are merged onto
// it if they're hidden on the same sheets, and are otherwise split over its suffixes.
import unicode { name_key }
import ./drawing { Drawing, HiddenOn, Layer, layer_zero }
import ./guarantees { agreed_rule, assigned_layer, is_name_for, is_numbered, status_at }
import ./placed { Address, placed_at }
import ./standard { Standard }
import ./style { default_style }
import ./survey { Placement, Survey }

// The objects that will share a layer. `base` is that layer's name before any suffix.
pub data Group { base: Text, hidden_on: HiddenOn }

pub data TooFewSuffixes { unnamed: List<Group> }

pub fn group_of(placement: Placement, standard: Standard) -> Group {
  claim result.hidden_on == placement.appearance.hidden_on
  claim if placement.verdict is :mapped(target) {
    result.base == target
  } else {
    result.base == standard.review_layer
  }

  base = match placement.verdict {
    :mapped(target) => target
    :conflict(_) | :unclassified => standard.review_layer
  }

  Group { base, hidden_on: placement.appearance.hidden_on }
}

pub proof fn group_is_assigned(
  original: Drawing,
  survey: Survey,
  standard: Standard,
  address: Address,
) {
  require survey.describes(original, standard)
  claim if placed_at(original, address) is some(object) {
    survey.number_at(address) is some(number)
      and survey.placements.get(number) is some(placement)
      and (placement.verdict is :mapped(_))
        == (agreed_rule(object, standard.rules) is not none
          and status_at(original, address, standard.status_lines) is not :disputed)
      and group_of(placement, standard).base == assigned_layer(original, address, standard)
  }
}

// Returns the groups in the order in which they choose names, so that the plain name goes to the
// one on the most sheets, and the order of the drawing's objects makes no difference.
pub fn groups_in_order(placements: [Placement], standard: Standard) -> List<Group> {
  var groups = Set.of(placements.map(placement => group_of(placement, standard))).into_list()
  groups.sort_by(group => {
    position = standard.styles.position(group.base) else panic("a rule names a declared layer")
    hidden_count = group.hidden_on.count(is_hidden => is_hidden)
    (group.base == standard.review_layer, position, hidden_count, group.hidden_on[..])
  })

  groups
}

spec fn are_permitted(names: Map<Group, Text>, standard: Standard) -> Bool {
  every group, name in names { is_name_for(name, group.base, standard) }
}

// Groups never share a layer, even in a CAD program that ignores case.
spec fn are_distinct(names: Map<Group, Text>) -> Bool {
  every group, name in names {
    every other, other_name in names {
      if group != other { name_key(name) != name_key(other_name) }
    }
  }
}

pub fn name_layers(groups: [Group], standard: Standard) -> Map<Group, Text> {
  claim if succeeds {
    every group in groups { result.has(group) }
  }

  claim if succeeds { are_distinct(result) }
  claim if succeeds { are_permitted(result, standard) }

  declared = Set.of(standard.styles.keys().map(name => name_key(name)))
  owners = allot_suffixed_names(groups, standard, declared)
  var names = Map<Group, Text>(), used = Set<Text>(), unnamed = List<Group>(), review_count = 0
  for group in groups {
    invariant every _, given in names { used.has(name_key(given)) }

    var name = permitted_name(group.base, standard.suffixes, used, declared, owners)
    if group.base == standard.review_layer {
      review_count += 1
      if name is none {
        name = numbered_name(group.base, review_count, used, declared)
      }
    }

    if name is some(chosen) {
      used.add(name_key(chosen))
      names[group] = chosen
    } else {
      unnamed.push(group)
    }
  }

  if not unnamed.is_empty() { fail TooFewSuffixes { unnamed } }
  names
}

// The layer that each suffixed name is kept for, by the name's key.
type Owners = Map<Text, Text>

// Two layers can spell the same name, as A does with -B-1 and A-B with -1. So the names are shared
// out first, to leave as few groups without one as can be. The review layer takes what's left.
fn allot_suffixed_names(groups: [Group], standard: Standard, declared: Set<Text>) -> Owners {
  var candidates = Map<Text, List<Text>>(), owners: Owners = Map()
  for group in groups {
    if group.base == standard.review_layer { continue }
    if candidates.has(group.base) {
      var asked = Set<Text>()
      _ = allot_another(group.base, candidates, edit owners, edit asked)
    } else {
      // A layer's first group takes its plain name.
      keys = standard.suffixes.map(suffix => name_key(group.base + suffix))
      candidates[group.base] = keys.filter(key => not declared.has(key))
    }
  }

  owners
}

// Gives a layer its first free name, or else one whose owner can get another in its place.
fn allot_another(
  base: Text,
  candidates: Map<Text, List<Text>>,
  edit owners: Owners,
  edit asked: Set<Text>,
) -> Bool {
  if not asked.add(base) { return false }
  if candidates[base].first_where(key => not owners.has(key)) is some(free) {
    owners[free] = base
    return true
  }

  for key in candidates[base] {
    if allot_another(copy owners[key], candidates, edit owners, edit asked) {
      owners[key] = base
      return true
    }
  }

  false
}

// A suffix is skipped if it would spell another declared layer, which means something else.
fn permitted_name(
  base: Text,
  suffixes: [Text],
  used: Set<Text>,
  declared: Set<Text>,
  owners: Owners,
) -> Text? {
  claim if result is some(name) {
    not used.has(name_key(name))
      and (name == base
        or (not declared.has(name_key(name)) and any suffix in suffixes { name == base + suffix }))
  }

  if not used.has(name_key(base)) { return base }
  for suffix in suffixes {
    name = base + suffix
    if owners.get(name_key(name)) is some(owner) and owner != base { continue }
    if is_free(name, used, declared) { return name }
  }

  none
}

fn numbered_name(base: Text, first_number: Int, used: Set<Text>, declared: Set<Text>) -> Text {
  claim not used.has(name_key(result)) and not declared.has(name_key(result))
  claim if first_number >= 0 { is_numbered(result, base) }

  var number = first_number
  loop {
    name = "{base}-{number}"
    if is_free(name, used, declared) { return name }
    number += 1
  }
}

fn is_free(name: Text, used: Set<Text>, declared: Set<Text>) -> Bool {
  key = name_key(name)
  not used.has(key) and not declared.has(key)
}

// Layer 0 is shown everywhere. Only objects that inherit their insert's layer are left on it.
pub fn declare_layers(
  names: Map<Group, Text>,
  standard: Standard,
  sheet_count: Size,
) -> Map<Text, Layer> {
  proved require are_distinct(names)
  claim every group, name in names {
    result.get(name) is some(layer)
      and layer.hidden_on == group.hidden_on
      and standard.styles.get(group.base) == layer.style
  }

  claim every name, _ in result {
    name == "0" or any _, given in names { given == name }
  }

  var layers = Map<Text, Layer>()
  layers[layer_zero] = Layer { style: default_style, hidden_on: List.filled(sheet_count, false) }
  for group, name in names {
    layers[name] = Layer { style: standard.styles[group.base], hidden_on: group.hidden_on }
  }

  layers
}
