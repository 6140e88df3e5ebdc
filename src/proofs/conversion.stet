// Why the conversion's steps add up to a drawing that keeps the rules.
part of conversion

// Each placement is to print as it did, on a permitted layer that only its own group has.
spec fn Conversion.is_planned(self, survey: Survey, standard: Standard) -> Bool {
  opaque
  @outcomes.size == survey.placements.size
    and has_only_client_layers(@drawing, standard)
    and every number, placement in survey.placements {
      wanted = @outcomes[number].appearance
      group = group_of(placement, standard)
      wanted.hidden_on == placement.appearance.hidden_on
        and wanted.style == placement.appearance.style
        and @drawing.layers.get(wanted.layer) is some(layer)
        and layer.hidden_on == wanted.hidden_on
        and standard.styles.has(group.base)
        and is_name_for(wanted.layer, group.base, standard)
        and every other, outcome in @outcomes {
          if outcome.appearance.layer == wanted.layer {
            group_of(survey.placements[other], standard) == group
          }
        }
    }
}

spec fn Conversion.has_no_symbols_yet(self, survey: Survey) -> Bool {
  @drawing.symbols.is_empty()
    and @outcomes.size == survey.placements.size
    and every number, outcome in @outcomes { outcome.content == survey.placements[number].content }
}

spec fn Conversion.keeps_plan(self, earlier: Conversion) -> Bool {
  identical(@drawing.layers, earlier.drawing.layers)
    and @drawing.sheets == earlier.drawing.sheets
    and @outcomes.size == earlier.outcomes.size
    and every number, outcome in @outcomes {
      outcome.appearance == earlier.outcomes[number].appearance
    }
}

// Symbols may be added, and these inserts pointed at them.
spec fn Conversion.only_changes(self, inserts: [Int], earlier: Conversion) -> Bool {
  @keeps_plan(earlier)
    and (every name, lines in earlier.drawing.symbols { @drawing.symbols.get(name) == lines })
    and every number, outcome in @outcomes {
      inserts.has(number) or outcome == earlier.outcomes[number]
    }
}

// Whichever of the choices is written, the placement gets its outcome.
spec fn Conversion.offers(self, choices: Choices, placement: Int, outer: Appearance) -> Bool {
  outcome = @outcomes.get(placement) else return false
  layer = @drawing.layers.get(outcome.appearance.layer) else return false
  choices.content == outcome.content
    and if outcome.appearance.layer != "0" {
      choices.reach(Goal { wanted: outcome.appearance, layer_style: layer.style, outer })
    }
}

spec fn narrows(fewer: Choices, more: Choices) -> Bool {
  fewer.content == more.content and every goal: Goal {
    if more.reach(goal) { fewer.reach(goal) }
  }
}

spec fn Conversion.is_served(
  self,
  version: Version,
  form_by_batch: [Object],
  survey: Survey,
) -> Bool {
  version.choices_by_batch.size == form_by_batch.size and every insert in version.inserts {
    @outcomes.get(insert) is some(outer)
      and survey.placements.get(insert) is some(placement)
      and every batch, choices in version.choices_by_batch {
        placement.placement_by_batch.get(batch) is some(inner)
          and @offers(choices, inner, outer.appearance)
      }
  }
}

spec fn Conversion.are_versions_for(
  self,
  versions: [Version],
  form_by_batch: [Object],
  inserts: [Int],
  survey: Survey,
) -> Bool {
  (every version in versions { @is_served(version, form_by_batch, survey) })
    and (every version in versions {
      every insert in version.inserts { inserts.has(insert) }
    })
    and every insert in inserts {
      any version in versions { version.inserts.has(insert) }
    }
}

spec fn Conversion.has_written(
  self,
  line: Object,
  object: Object,
  placement: Int,
  outer: Appearance,
) -> Bool {
  outcome = @outcomes.get(placement) else return false
  layer = @drawing.layers.get(outcome.appearance.layer) else return false
  line.id == object.id
    and line.geometry == object.geometry
    and line.content == outcome.content
    and if outcome.appearance.layer != "0" {
      reaches(line, Goal { wanted: outcome.appearance, layer_style: layer.style, outer })
    }
}

spec fn Conversion.has_written_all(
  self,
  lines: [Object],
  objects: [Object],
  placements: [Int],
  outer: Appearance,
) -> Bool {
  lines.size == objects.size and every index, line in lines {
    placements.get(index) is some(placement)
      and @has_written(line, objects[index], placement, outer)
  }
}

// The insert names a symbol whose lines give each of its objects their outcome.
spec fn Conversion.has_defined(self, insert: Int, objects: [Object], survey: Survey) -> Bool {
  @outcomes.get(insert) is some(outcome)
    and outcome.content is :insert(version)
    and @drawing.symbols.get(version) is some(lines)
    and lines.size == objects.size
    and every position, line in lines {
      survey.placement_of_object(insert, position) is some(inner)
        and @has_written(line, objects[position], inner, outcome.appearance)
    }
}

spec fn Conversion.has_settled(self, number: Int, original: Drawing, survey: Survey) -> Bool {
  placement = survey.placements.get(number) else return false
  match placement.content {
    :shape(_) => @outcomes.get(number) is some(outcome) and outcome.content == placement.content
    :insert(symbol) =>
      original.symbols.get(symbol) is some(objects) and @has_defined(number, objects, survey)
  }
}

spec fn are_inserts_of(inserts: [Int], symbol: Text, survey: Survey) -> Bool {
  every insert in inserts {
    survey.placements.get(insert) is some(placement) and placement.content == :insert(symbol)
  }
}

// None of these inserts lies directly in another.
spec fn are_apart(inserts: [Int], survey: Survey) -> Bool {
  every insert in inserts {
    survey.placements.get(insert) is some(placement)
      and every inner in placement.placement_by_batch { not inserts.has(inner) }
  }
}

spec fn has_contents_first(survey: Survey, original: Drawing) -> Bool {
  every number in 0..survey.placements.size { follows_its_contents(number, survey, original) }
}

spec fn follows_its_contents(number: Int, survey: Survey, original: Drawing) -> Bool {
  placement = survey.placements.get(number) else return false
  :insert(symbol) = placement.content else return true
  original.symbols.position(symbol) is some(at) and every inner in placement.placement_by_batch {
    survey.placements.get(inner) is some(held) and original.is_before(held.content, at)
  }
}

proof fn contents_come_first(original: Drawing, survey: Survey, standard: Standard) {
  require original.has_inner_symbols_first()
  require survey.describes(original, standard), survey.has_no_strays()
  claim has_contents_first(survey, original)

  prove every address: Address {
    if survey.number_at(address) is some(number) { follows_its_contents(number, survey, original) }
  } by {
    if survey.number_at(address) is some(number)
        and survey.placements.get(number) is some(placement) {
      prove every batch, inner in placement.placement_by_batch {
        survey.batch_by_object(placement).find(batch) is some(index)
          and survey.number_at(:inside(address, index)) == inner
          and placed_at(original, :inside(address, index)) is not none
      }
    }
  }
}

spec fn Conversion.has_finished(
  self,
  original: Drawing,
  survey: Survey,
  standard: Standard,
) -> Bool {
  survey.describes(original, standard)
    and not standard.styles.has("0")
    and not standard.styles.has("")
    and @is_planned(survey, standard)
    and has_acceptable_symbols(@drawing, standard)
    and @drawing.sheets == original.sheets
    and @has_written_all(@drawing.objects, original.objects, survey.top_level, paper(original))
    and every number in 0..survey.placements.size { @has_settled(number, original, survey) }
}

spec fn Conversion.covers(self, original: Drawing, survey: Survey, address: Address) -> Bool {
  before = placed_at(original, address) else return placed_at(@drawing, address) is none
  placed_at(@drawing, address) is some(after)
    and look_alike(before, after)
    and survey.number_at(address) is some(number)
    and @outcomes.get(number)
      == Outcome { appearance: after.appearance, content: after.object.content }
}

// The new layer is hidden just where the object was, and its insert is hidden nowhere else.
proof fn line_prints_as_planned(
  conversion: Conversion,
  original: Drawing,
  survey: Survey,
  standard: Standard,
  number: Int,
  object: Object,
  outer: Appearance,
  line: Object,
  new_outer: Appearance,
) {
  require conversion.is_planned(survey, standard)
  require not standard.styles.has("0") and not standard.styles.has("")
  require survey.placements.get(number) is some(placement)
    and printed(object, outer, original.layers) == placement.appearance
  require conversion.has_written(line, object, number, new_outer),
    new_outer.hidden_on == outer.hidden_on
  claim printed(line, new_outer, conversion.drawing.layers)
    == conversion.outcomes[number].appearance
}

proof fn address_is_covered(
  conversion: Conversion,
  original: Drawing,
  survey: Survey,
  standard: Standard,
  address: Address,
) {
  require conversion.has_finished(original, survey, standard)
  claim conversion.covers(original, survey, address)

  if address is :inside(around, _) {
    address_is_covered(conversion, original, survey, standard, around)
  }

  if placed_at(original, address) is some(before) and survey.number_at(address) is some(number) {
    if address is :top_level(index) {
      line_prints_as_planned(
        conversion,
        original,
        survey,
        standard,
        number,
        before.object,
        paper(original),
        conversion.drawing.objects[index],
        paper(original),
      )
    }

    if address is :inside(around, index)
        and placed_at(original, around) is some(outer)
        and placed_at(conversion.drawing, around) is some(new_outer)
        and new_outer.object.content is :insert(version) {
      line_prints_as_planned(
        conversion,
        original,
        survey,
        standard,
        number,
        before.object,
        outer.appearance,
        conversion.drawing.symbols[version][index],
        new_outer.appearance,
      )
    }
  }
}

proof fn conversion_is_complete(
  conversion: Conversion,
  original: Drawing,
  survey: Survey,
  standard: Standard,
) {
  require conversion.has_finished(original, survey, standard)
  claim is_faithful(original, standard, conversion.drawing)

  prove every address: Address { conversion.covers(original, survey, address) } by {
    address_is_covered(conversion, original, survey, standard, address)
  }

  prove every address: Address {
    if survey.number_at(address) is some(number) {
      group_of(survey.placements[number], standard).base
        == assigned_layer(original, address, standard)
    }
  }
}
