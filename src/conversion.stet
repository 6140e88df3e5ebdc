// Builds the remapped drawing from a survey of the original.
import ./appearance { Appearance }
import ./choices { Choices, Goal, reaches }
import ./drawing { Content, Drawing, Object }
import ./guarantees {
  assigned_layer, has_acceptable_symbols, has_only_client_layers, is_faithful, is_name_for,
  look_alike,
}
import ./layer_plan { group_of }
import ./placed { Address, paper, placed_at, printed }
import ./standard { Standard }
import ./survey { Survey }
import ./symbol_names { SymbolNames }

part proofs/conversion

// What became of a placement.
pub data Outcome { appearance: Appearance, content: Content }

pub data Conversion {
  drawing: Drawing,
  outcomes: List<Outcome>,  // One for each of the survey's placements.
  // The names of each original symbol's versions. The list is empty if the symbol is unused.
  versions: Map<Text, List<Text>> = Map(),
}

pub fn convert(original: Drawing, survey: Survey, standard: Standard) -> Conversion {
  require original.has_inner_symbols_first()

  // An object that's written on layer 0 takes its insert's layer, so no group may get that name. A
  // layer named "" would give it with the suffix 0. `read_standard` refuses both names.
  require not standard.styles.has("0") and not standard.styles.has("")
  proved require survey.describes(original, standard), survey.has_no_strays()
  claim if succeeds { is_faithful(original, standard, result.drawing) }

  proof contents_come_first(original, survey, standard)
  var conversion = plan_layers(original, survey, standard)
  conversion.convert_symbols(original, survey, standard)

  outer = appearance.top_level(original.sheets.size)
  conversion.drawing.objects = List.filled_by(original.objects.size, index => {
    object = original.objects[index]
    conversion.choices_for(object, survey.top_level[index], outer).rewrite(object)
  })

  prove conversion.has_written_all(
    conversion.drawing.objects,
    original.objects,
    survey.top_level,
    paper(original),
  )
  proof conversion_is_complete(conversion, original, survey, standard)
  conversion
}

// Starts a conversion that has its layers, but no symbols or objects yet.
fn plan_layers(original: Drawing, survey: Survey, standard: Standard) -> Conversion {
  claim if succeeds { result.has_no_symbols_yet(survey) }

  claim if succeeds {
    result.is_planned(survey, standard) and result.drawing.sheets == original.sheets
  }

  names = layer_plan.name_layers(layer_plan.groups_in_order(survey.placements, standard), standard)
  layers = layer_plan.declare_layers(names, standard, original.sheets.size)
  Conversion {
    drawing: Drawing { sheets: original.sheets, layers, symbols: Map(), objects: [] },
    outcomes: survey.placements.map(placement => Outcome {
      appearance: Appearance {
        ..placement.appearance,
        layer: names[group_of(placement, standard)],
      },
      content: placement.content,
    }),
  }
}

// Inner symbols come first, so an insert's version is settled before the insert is written.
fn Conversion.convert_symbols(edit self, original: Drawing, survey: Survey, standard: Standard) {
  proved require has_contents_first(survey, original), @has_no_symbols_yet(survey)
  claim @keeps_plan(old self)
  claim has_acceptable_symbols(@drawing, standard)
  claim every number in 0..survey.placements.size { @has_settled(number, original, survey) }

  inserts_of = inserts_by_symbol(survey)
  var names =
    SymbolNames(original.symbols.keys(), inserts_of.keys(), standard.wants_unaccented_symbols)
  for done in 0..original.symbols.size {
    invariant @keeps_plan(old self)
    invariant names.cover(@drawing)
    invariant every number, placement in survey.placements {
      if original.is_before(placement.content, done) { @has_settled(number, original, survey) }
    }

    name = original.symbols.key_at(done)
    objects = original.symbols[name]
    @versions[name] = []
    inserts = inserts_of.get(name) else continue
    @add_versions(name, objects, inserts, survey, edit names)
  }
}

fn inserts_by_symbol(survey: Survey) -> Map<Text, List<Int>> {
  claim every symbol, inserts in result { are_inserts_of(inserts, symbol, survey) }

  claim every number, placement in survey.placements {
    if placement.content is :insert(symbol) {
      result.get(symbol) is some(inserts) and inserts.has(number)
    }
  }

  var inserts_of = Map<Text, List<Int>>()
  for number, placement in survey.placements {
    if placement.content is :insert(symbol) { inserts_of.get_or_insert(symbol, []).push(number) }
  }

  inserts_of
}

// One definition of a symbol, and the placements of the inserts that it serves.
data Version { choices_by_batch: List<Choices>, inserts: List<Int> }

// Each insert joins the first version that can serve it too, or else starts a new one.
fn Conversion.plan_versions(
  self,
  form_by_batch: [Object],
  inserts: [Int],
  survey: Survey,
) -> List<Version> {
  claim @are_versions_for(result, form_by_batch, inserts, survey)

  var versions = List<Version>()
  for done, insert in inserts {
    invariant @are_versions_for(versions, form_by_batch, inserts[..done], survey)

    placement_by_batch = survey.placements[insert].placement_by_batch
    outer = @outcomes[insert].appearance
    needs_by_batch = List.filled_by(form_by_batch.size, batch => {
      @choices_for(form_by_batch[batch], placement_by_batch[batch], outer)
    })

    if edit versions.first_where(version => version.can_serve(needs_by_batch)) is some(version) {
      version.serve(insert, needs_by_batch)
    } else {
      versions.push(Version { choices_by_batch: needs_by_batch, inserts: [insert] })
    }
  }

  versions
}

fn Version.can_serve(self, needs_by_batch: [Choices]) -> Bool {
  every batch, need in needs_by_batch { @choices_by_batch[batch].overlaps(need) }
}

fn Version.serve(edit self, insert: Int, needs_by_batch: [Choices]) {
  proved require needs_by_batch.size == @choices_by_batch.size and @can_serve(needs_by_batch)
  claim @inserts == old @inserts + [insert] and @choices_by_batch.size == needs_by_batch.size
  claim every batch, shared in @choices_by_batch {
    narrows(shared, needs_by_batch[batch]) and narrows(shared, (old @choices_by_batch)[batch])
  }

  @choices_by_batch = List.filled_by(
    needs_by_batch.size,
    batch => @choices_by_batch[batch].shared_with(needs_by_batch[batch]),
  )
  @inserts.push(insert)
}

fn Conversion.choices_for(self, object: Object, placement: Int, outer: Appearance) -> Choices {
  claim @offers(result, placement, outer)

  Outcome { appearance: wanted, content } = @outcomes[placement]
  layer_style = @drawing.layers[wanted.layer].style
  choices.choices_for(object, content, Goal { wanted, layer_style, outer })
}

fn Conversion.add_versions(
  edit self,
  symbol: Text,
  objects: [Object],
  inserts: [Int],
  survey: Survey,
  edit names: SymbolNames,
) {
  proved require are_inserts_of(inserts, symbol, survey), are_apart(inserts, survey)
  proved require names.cover(@drawing)
  claim @only_changes(inserts, old self)
  claim every insert in inserts { @has_defined(insert, objects, survey) }
  claim names.cover(@drawing)

  first_name = names.give_first(symbol)
  form_by_batch = survey.batches[symbol].form_by_batch
  versions = @plan_versions(form_by_batch, inserts, survey)
  for index, version in versions {
    invariant @only_changes(inserts, old self)
    invariant every each in versions { @is_served(each, form_by_batch, survey) }
    invariant every at in 0..index {
      every insert in versions[at].inserts { @has_defined(insert, objects, survey) }
    }

    invariant names.cover(@drawing) and names.has_given(first_name)
    invariant if index == 0 { not @drawing.symbols.has(first_name) }

    name = if index == 0 { first_name } else { names.give_numbered(first_name) }
    @add_version(name, symbol, objects, version, survey)
    @versions[symbol].push(name)
  }
}

fn Conversion.add_version(
  edit self,
  name: Text,
  symbol: Text,
  objects: [Object],
  version: Version,
  survey: Survey,
) {
  proved require not @drawing.symbols.has(name)
  proved require survey.batches.has(symbol)
    and @is_served(version, survey.batches[symbol].form_by_batch, survey)
  proved require are_inserts_of(version.inserts, symbol, survey), are_apart(version.inserts, survey)
  claim @only_changes(version.inserts, old self)
  claim every insert in version.inserts { @has_defined(insert, objects, survey) }
  claim every other, _ in @drawing.symbols { other == name or (old @drawing.symbols).has(other) }

  batch_by_object = survey.batches[symbol].batch_by_object
  @drawing.symbols[name] = List.filled_by(objects.size, position => {
    version.choices_by_batch[batch_by_object[position]].rewrite(objects[position])
  })

  for insert in version.inserts { @outcomes[insert].content = :insert(name) }
}
