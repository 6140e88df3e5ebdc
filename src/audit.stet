// Checks a new drawing against the original and the client's standard. It knows nothing of how one
// was made from the other, since the survey only describes the original.
import unicode { name_key }
import ./accents { without_accents }
import ./appearance { Appearance, appearance_of }
import ./batches { form_of }
import ./drawing { Drawing, Object, layer_zero }
import ./guarantees {
  assigned_layer, has_acceptable_symbols, has_only_client_layers, is_faithful, is_name_for,
  is_numbered, is_same_kind, look_alike,
}
import ./layer_plan { Group, group_of }
import ./placed { Address, paper, placed_at, printed }
import ./standard { Standard }
import ./survey { Survey }

part proofs/audit

pub type Difference =
  | sheets
  | object_count
  | object(id: Text)
  | visibility(id: Text)
  | style(id: Text)
  | shares_layer(id: Text)  // With an object that's on other sheets, or belongs on another layer.
  | wrong_layer(name: Text)
  | layer_style(name: Text)
  | unused_layer(name: Text)
  | accented_symbol(name: Text)

// An insert, as it is in each drawing.
data InsertPair { symbol: Text, placement: Int, new_symbol: Text, new_outer: Appearance }

// A batch of an original symbol, and a form that some of its objects have now.
data Rewrite { batch: Int, new_form: Object }

// The id of the first object that has each.
type Rewrites = Map<Rewrite, Text>

type Audit {
  survey: read Survey,
  standard: read Standard,
  converted: read Drawing,
  inserts: Set<InsertPair> = Set(),
  group_by_layer: Map<Text, Group> = Map(),  // Of the first object found on each new layer.
}

pub fn check_conversion(original: Drawing, survey: Survey, standard: Standard, converted: Drawing) {
  proved require survey.describes(original, standard)
  claim if succeeds { is_faithful(original, standard, converted) }

  if original.sheets != converted.sheets { fail Difference.sheets }

  var audit = Audit { survey, standard, converted }, done = 0
  top_level = appearance.top_level(converted.sheets.size)
  check_ids_and_geometry(original.objects, converted.objects)
  audit.compare_top_level(top_level)

  var rewrites_by_symbols = Map<(Text, Text), Rewrites>()
  while done < audit.inserts.size {
    invariant audit.is_about(survey, standard, converted) and 0 <= done <= audit.inserts.size
    invariant audit.has_compared_top_level(paper(converted))
    invariant every (symbol, new_symbol), rewrites in rewrites_by_symbols {
      are_rewrites_of(rewrites, symbol, new_symbol, original, survey, converted)
    }

    invariant every at in 0..done { audit.has_entered(audit.inserts.key_at(at), original) }

    pair = copy audit.inserts.key_at(done)
    symbols = (pair.symbol, pair.new_symbol)
    if not rewrites_by_symbols.has(symbols) {
      new_objects = converted.symbols[pair.new_symbol]
      check_ids_and_geometry(original.symbols[pair.symbol], new_objects)
      rewrites_by_symbols[symbols] =
        find_rewrites(survey.batches[pair.symbol].batch_by_object, new_objects)
    }

    audit.compare_batches(pair, rewrites_by_symbols[symbols])
    done += 1
  }

  check_layers(converted, audit.group_by_layer, standard)
  check_symbols(converted, standard)
  proof audit_is_complete(audit, original)
}

fn check_ids_and_geometry(objects: [Object], new_objects: [Object]) {
  claim if succeeds { have_same_ids_and_geometry(objects, new_objects) }

  if objects.size != new_objects.size { fail Difference.object_count }

  for at, object in objects {
    if new_objects[at].id != object.id or new_objects[at].geometry != object.geometry {
      fail Difference.object(object.id)
    }
  }
}

fn find_rewrites(batch_by_object: [Int], new_objects: [Object]) -> Rewrites {
  claim has_each_rewrite(result, batch_by_object, new_objects)

  var rewrites: Rewrites = Map()
  for at, new_object in new_objects {
    rewrite = Rewrite { batch: batch_by_object[at], new_form: form_of(new_object) }
    if not rewrites.has(rewrite) { rewrites[rewrite] = new_object.id }
  }

  rewrites
}

fn Audit.compare_top_level(edit self, new_outer: Appearance) {
  claim @extends(old self)
  claim if succeeds { @has_compared_top_level(new_outer) }

  for index, new_object in @converted.objects {
    invariant every at in 0..index {
      @survey.top_level.get(at) is some(placement)
        and @has_compared(placement, @converted.objects[at], new_outer)
    }

    @compare_object(new_object.id, @survey.top_level[index], new_object, new_outer)
  }
}

fn Audit.compare_batches(edit self, pair: InsertPair, rewrites: Rewrites) {
  claim @extends(old self)
  claim if succeeds { @has_compared_batches(pair, rewrites) }

  for rewrite, id in rewrites {
    placement = @survey.placements[pair.placement].placement_by_batch[rewrite.batch]
    @compare_object(id, placement, rewrite.new_form, pair.new_outer)
  }
}

// Compares all but the id and the geometry.
fn Audit.compare_object(
  edit self,
  id: Text,
  placement: Int,
  new_object: Object,
  new_outer: Appearance,
) {
  claim @extends(old self)
  claim if succeeds { @has_compared(placement, new_object, new_outer) }

  before = @survey.placements[placement]
  after = appearance_of(new_object, new_outer, @converted.layers)
  if after.hidden_on != before.appearance.hidden_on { fail Difference.visibility(id) }
  if after.style != before.appearance.style { fail Difference.style(id) }

  if before.content is :insert(symbol) and new_object.content is :insert(new_symbol) {
    @inserts.put(InsertPair { symbol, placement, new_symbol, new_outer: after })
  } else if new_object.content != before.content {
    fail Difference.object(id)
  }

  group = group_of(before, @standard)
  if @group_by_layer.get(after.layer) is some(first) {
    if first != group { fail Difference.shares_layer(id) }
  } else {
    @group_by_layer[after.layer] = group
  }
}

fn check_layers(converted: Drawing, group_by_layer: Map<Text, Group>, standard: Standard) {
  claim if succeeds {
    every name, group in group_by_layer { is_name_for(name, group.base, standard) }
  }

  claim if succeeds { has_only_client_layers(converted, standard) }

  declared = Set.of(standard.styles.keys().map(name => name_key(name)))
  for name, group in group_by_layer {
    invariant every seen, its in group_by_layer {
      _rest.has(seen)
        or (is_name_for(seen, its.base, standard)
          and converted.layers.get(seen) is some(layer)
          and standard.styles.get(its.base) == layer.style)
    }

    is_variant =
      has_permitted_suffix(name, group.base, standard) and not declared.has(name_key(name))
    if name != group.base and not is_variant { fail Difference.wrong_layer(name) }
    if converted.layers[name].style != standard.styles[group.base] {
      fail Difference.layer_style(name)
    }
  }

  for name, _ in converted.layers {
    if name != layer_zero and not group_by_layer.has(name) { fail Difference.unused_layer(name) }
  }
}

fn has_permitted_suffix(name: Text, base: Text, standard: Standard) -> Bool {
  claim result
    == ((any permitted in standard.suffixes { name == base + permitted })
      or (base == standard.review_layer and is_numbered(name, base)))

  suffix = name.strip_prefix(base) else return false
  is_number =
    suffix.size > 1 and suffix[0] == '-' and suffix.bytes[1..].all(byte => byte.is_digit())
  standard.suffixes.has(suffix) or (base == standard.review_layer and is_number)
}

fn check_symbols(converted: Drawing, standard: Standard) {
  claim if succeeds { has_acceptable_symbols(converted, standard) }

  if not standard.wants_unaccented_symbols { return }
  for name, _ in converted.symbols {
    if without_accents(name) != name { fail Difference.accented_symbol(name) }
  }
}
