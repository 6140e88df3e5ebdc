// Builds the remapped drawing from a survey of the original.
import unicode { name_key }
import ./appearance { Appearance }
import ./choices { Choices, Goal }
import ./drawing { Content, Drawing, Object }
import ./guarantees { has_only_client_layers, is_name_for }
import ./layer_plan { group_of }
import ./standard { Standard }
import ./survey { Survey }

part proofs/conversion

// What became of a placement.
pub data Outcome { appearance: Appearance, content: Content }

pub data Conversion {
  drawing: Drawing,
  outcomes: List<Outcome>,  // One for each of the survey's placements.
  // Each original symbol's names now. None if it's unused.
  versions: Map<Text, List<Text>> = Map(),
}

pub fn convert(original: Drawing, survey: Survey, standard: Standard) -> Conversion {
  var conversion = plan_layers(original, survey, standard)
  conversion.convert_symbols(original, survey)

  outer = appearance.top_level(original.sheets.size)
  conversion.drawing.objects = List.filled_by(original.objects.size, index => {
    object = original.objects[index]
    conversion.choices_for(object, survey.top_level[index], outer).rewrite(object)
  })

  conversion
}

// Starts a conversion that has its layers, but no symbols or objects yet.
fn plan_layers(original: Drawing, survey: Survey, standard: Standard) -> Conversion {
  claim if succeeds {
    result.is_planned(survey, standard) and result.drawing.sheets == original.sheets
  }

  names = layer_plan.name_layers(layer_plan.groups_in_order(survey.placements, standard), standard)
  layers = layer_plan.declare_layers(names, standard, original.sheets.size)
  Conversion {
    drawing: Drawing { sheets: original.sheets, layers, symbols: Map(), objects: [] },
    outcomes: survey.placements.map(placement => Outcome {
      appearance: Appearance {
        ..placement.appearance,
        layer: names[group_of(placement, standard)],
      },
      content: placement.content,
    }),
  }
}

// Inner symbols come first, so an insert's version is settled before the insert is written.
fn Conversion.convert_symbols(edit self, original: Drawing, survey: Survey) {
  inserts_of = inserts_by_symbol(survey)
  var symbol_keys = Set.of(original.symbols.keys().map(name => name_key(name)))
  for name, members in original.symbols {
    @versions[name] = []
    inserts = inserts_of.get(name) else continue
    @add_versions(name, members, @plan_versions(members, inserts, survey), edit symbol_keys)
  }
}

fn inserts_by_symbol(survey: Survey) -> Map<Text, List<Int>> {
  var inserts_of = Map<Text, List<Int>>()
  for number, placement in survey.placements {
    if placement.content is :insert(symbol) { inserts_of.get_or_insert(symbol, []).push(number) }
  }

  inserts_of
}

// One definition of a symbol, and the placements of the inserts that it serves.
data Version { members: List<Choices>, inserts: List<Int> }

// Each insert joins the first version that can serve it too, or else starts a new one.
fn Conversion.plan_versions(
  self,
  members: [Object],
  inserts: [Int],
  survey: Survey,
) -> List<Version> {
  var versions = List<Version>()
  for insert in inserts {
    placed = survey.placements[insert].members
    outer = @outcomes[insert].appearance
    needs =
      List.filled_by(members.size, index => @choices_for(members[index], placed[index], outer))
    if edit versions.first_where(version => version.can_serve(needs)) is some(version) {
      for index, need in needs {
        version.members[index] = version.members[index].shared_with(need)
      }

      version.inserts.push(insert)
    } else {
      versions.push(Version { members: needs, inserts: [insert] })
    }
  }

  versions
}

fn Version.can_serve(self, needs: [Choices]) -> Bool {
  every index, need in needs { @members[index].overlaps(need) }
}

fn Conversion.choices_for(self, object: Object, placement: Int, outer: Appearance) -> Choices {
  Outcome { appearance: wanted, content } = @outcomes[placement]
  layer_style = @drawing.layers[wanted.layer].style
  choices.choices_for(object, content, Goal { wanted, layer_style, outer })
}

fn Conversion.add_versions(
  edit self,
  symbol: Text,
  members: [Object],
  versions: [Version],
  edit symbol_keys: Set<Text>,
) {
  for index, version in versions {
    name = if index == 0 { symbol } else { reserve_name(symbol, index + 1, edit symbol_keys) }
    @add_version(name, members, version)
    @versions[symbol].push(name)
  }
}

fn Conversion.add_version(edit self, name: Text, members: [Object], version: Version) {
  @drawing.symbols[name] =
    List.filled_by(members.size, at => version.members[at].rewrite(members[at]))
  for insert in version.inserts { @outcomes[insert].content = :insert(name) }
}

// Returns a name for a copy of a symbol that no other symbol has.
fn reserve_name(symbol: Str, first_number: Int, edit symbol_keys: Set<Text>) -> Text {
  var number = first_number
  while not symbol_keys.add(name_key("{symbol}_{number}")) { number += 1 }
  "{symbol}_{number}"
}
