import random
import ./drawing_reader { read_drawing }
import ./standard { read_standard }

// Each source layer has one object. They're hidden on 2, 0, 1, 1 and 1 sheets.
const five_layers = """
  layer P
  layer Q
  layer R
  layer S
  layer T
  object 1 line layer=P :
  object 2 line layer=Q :
  object 3 line layer=R :
  object 4 line layer=S :
  object 5 line layer=T :
  sheet One hides=P,R,S
  sheet Two hides=P,T

  """

// Returns the layer of each object.
fn planned(standard_text: Str) -> List<Text> {
  standard = read_standard("review CHECK\nlayer A\n{standard_text}")
  placements = survey.survey_drawing(read_drawing(five_layers), standard).placements
  names = name_layers(groups_in_order(placements, standard), standard)
  placements.map(placement => names[group_of(placement, standard)])
}

test "objects merge when they're on the same sheets, and the most shown get the plain name" {
  expect planned("suffixes -X -Y -Z\nrule -> A") == ["A-Z", "A", "A-Y", "A-Y", "A-X"]
}

test "a suffix that would spell another of the client's layers is skipped" {
  expect planned("layer a-x\nsuffixes -X -Y -y -Z -W\nrule -> A")
    == ["A-W", "A", "A-Z", "A-Z", "A-Y"]
}

test "running out of suffixes is a failure, and never a merge" {
  expect planned("suffixes -X -Y\nrule -> A") fails TooFewSuffixes {
    unnamed: [Group { base: "A", hidden_on: [true, true] }],
  }
}

test "the review layer goes on to numbers" {
  expect planned("layer CHECK-3\nsuffixes -X")
    == ["CHECK-5", "CHECK", "CHECK-4", "CHECK-4", "CHECK-X"]
}

// By Hall's theorem, this many groups go without in the best plan: the most by which any set of
// layers has more groups than names between them.
fn unavoidable_shortage(groups: [Group], standard: Standard) -> Int {
  var sets: List<List<Text>> = [[]]
  for base, _ in standard.styles { sets.append(sets.map(bases => bases + [base])) }

  var shortage = 0
  for bases in sets {
    suffixed = bases.flat_map(base => standard.suffixes.map(suffix => base + suffix))
    names = Set.of(bases + suffixed.filter(name => not standard.styles.has(name)))
    shortage = max(shortage, groups.count(group => bases.has(group.base)) - names.size)
  }

  shortage
}

// Every layer and suffix repeats -X, so most suffixed names could go to several layers.
test "no group goes without a name if some plan would give it one" (seed: u64) {
  var rng = random.new(seed), text = "review CHECK\n", groups = List<Group>()
  for repeats in rng.sample([0, 1, 2, 3, 4], rng.between(1, 4)) {
    base = "A" + "-X".repeat(repeats)
    text += "layer {base}\n"
    for sheet in 0..rng.between(1, 4) {
      groups.push(Group { base, hidden_on: List.filled_by(4, at => at == sheet) })
    }
  }

  for repeats in rng.sample([1, 2, 3, 4, 5, 6, 7], rng.between(0, 7)) {
    text += "suffixes {"-X".repeat(repeats)}\n"
  }

  standard = read_standard(text)
  var shortage = 0
  _ = name_layers(groups, standard) catch TooFewSuffixes { unnamed } { shortage = unnamed.size }
  expect shortage == unavoidable_shortage(groups, standard)
}
