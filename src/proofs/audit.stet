// Why comparing each pair of inserts once covers the whole of both flattened drawings.
part of audit

// Nothing that the audit has found is forgotten.
spec fn Audit.extends(self, earlier: Audit) -> Bool {
  @is_about(earlier.survey, earlier.standard, earlier.converted)
    and @inserts.size >= earlier.inserts.size
    and (every at in 0..earlier.inserts.size { @inserts.key_at(at) == earlier.inserts.key_at(at) })
    and (every pair: InsertPair {
      if earlier.inserts.has(pair) { @inserts.has(pair) }
    })
    and every name, group in earlier.group_by_layer { @group_by_layer.get(name) == group }
}

spec fn Audit.is_about(self, survey: Survey, standard: Standard, converted: Drawing) -> Bool {
  identical(@survey, survey) and identical(@standard, standard) and identical(@converted, converted)
}

spec fn Audit.has_compared(
  self,
  placement: Int,
  new_object: Object,
  new_outer: Appearance,
) -> Bool {
  opaque
  before = @survey.placements.get(placement) else return false
  after = printed(new_object, new_outer, @converted.layers) else return false
  is_same_kind(before.content, new_object.content)
    and after.hidden_on == before.appearance.hidden_on
    and after.style == before.appearance.style
    and @group_by_layer.get(after.layer) == group_of(before, @standard)
    and if before.content is :insert(symbol) and new_object.content is :insert(new_symbol) {
      @inserts.has(InsertPair { symbol, placement, new_symbol, new_outer: after })
    }
}

spec fn Audit.has_compared_top_level(self, new_outer: Appearance) -> Bool {
  every at, new_object in @converted.objects {
    @survey.top_level.get(at) is some(placement) and @has_compared(placement, new_object, new_outer)
  }
}

spec fn Audit.has_compared_rewrite(self, pair: InsertPair, rewrite: Rewrite) -> Bool {
  @survey.placements.get(pair.placement) is some(insert)
    and insert.placement_by_batch.get(rewrite.batch) is some(placement)
    and @has_compared(placement, rewrite.new_form, pair.new_outer)
}

spec fn Audit.has_compared_batches(self, pair: InsertPair, rewrites: Rewrites) -> Bool {
  every rewrite, _ in rewrites { @has_compared_rewrite(pair, rewrite) }
}

spec fn have_same_ids_and_geometry(objects: [Object], new_objects: [Object]) -> Bool {
  new_objects.size == objects.size and every at, object in objects {
    new_objects[at].id == object.id and new_objects[at].geometry == object.geometry
  }
}

spec fn has_each_rewrite(
  rewrites: Rewrites,
  batch_by_object: [Int],
  new_objects: [Object],
) -> Bool {
  every at, new_object in new_objects {
    batch_by_object.get(at) is some(batch)
      and rewrites.has(Rewrite { batch, new_form: form_of(new_object) })
  }
}

spec fn are_rewrites_of(
  rewrites: Rewrites,
  symbol: Text,
  new_symbol: Text,
  original: Drawing,
  survey: Survey,
  converted: Drawing,
) -> Bool {
  original.symbols.get(symbol) is some(objects)
    and survey.batches.get(symbol) is some(batches)
    and converted.symbols.get(new_symbol) is some(new_objects)
    and have_same_ids_and_geometry(objects, new_objects)
    and has_each_rewrite(rewrites, batches.batch_by_object, new_objects)
}

spec fn Audit.has_entered(self, pair: InsertPair, original: Drawing) -> Bool {
  original.symbols.get(pair.symbol) is some(objects)
    and @survey.batches.get(pair.symbol) is some(batches)
    and @converted.symbols.get(pair.new_symbol) is some(new_objects)
    and have_same_ids_and_geometry(objects, new_objects)
    and every at, new_object in new_objects {
      batches.batch_by_object.get(at) is some(batch)
        and @has_compared_rewrite(pair, Rewrite { batch, new_form: form_of(new_object) })
    }
}

spec fn Audit.has_finished(self, original: Drawing) -> Bool {
  @survey.describes(original, @standard)
    and have_same_ids_and_geometry(original.objects, @converted.objects)
    and @has_compared_top_level(paper(@converted))
    and every pair in @inserts { @has_entered(pair, original) }
}

spec fn Audit.covers(self, original: Drawing, address: Address) -> Bool {
  before = placed_at(original, address) else return placed_at(@converted, address) is none
  after = placed_at(@converted, address) else return false
  placement = @survey.number_at(address) else return false
  look_alike(before, after)
    and @group_by_layer.get(after.appearance.layer) is some(group)
    and group.base == assigned_layer(original, address, @standard)
    and group.hidden_on == after.appearance.hidden_on
    and if before.object.content is :insert(symbol)
        and after.object.content is :insert(new_symbol) {
          @inserts.has(InsertPair { symbol, placement, new_symbol, new_outer: after.appearance })
        }
}

proof fn address_is_covered(audit: Audit, original: Drawing, address: Address) {
  require audit.has_finished(original)
  claim audit.covers(original, address)

  layer_plan.group_is_assigned(original, audit.survey, audit.standard, address)
  if address is :inside(around, _) { address_is_covered(audit, original, around) }
}

proof fn audit_is_complete(audit: Audit, original: Drawing) {
  require audit.has_finished(original), audit.converted.sheets == original.sheets
  require every name, group in audit.group_by_layer {
    is_name_for(name, group.base, audit.standard)
  }

  require has_only_client_layers(audit.converted, audit.standard)
  require has_acceptable_symbols(audit.converted, audit.standard)
  claim is_faithful(original, audit.standard, audit.converted)

  prove every address: Address { audit.covers(original, address) } by {
    address_is_covered(audit, original, address)
  }
}
