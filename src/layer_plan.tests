import ./drawing_reader { read_drawing }
import ./standard { read_standard }

// Each source layer has one object. They're hidden on 2, 0, 1, 1 and 1 sheets.
const five_layers = """
  layer P
  layer Q
  layer R
  layer S
  layer T
  object 1 line layer=P :
  object 2 line layer=Q :
  object 3 line layer=R :
  object 4 line layer=S :
  object 5 line layer=T :
  sheet One hides=P,R,S
  sheet Two hides=P,T
  """

// Returns the layer of each object.
fn planned(standard_text: Str) -> List<Text> {
  standard = read_standard("review CHECK\nlayer A\n{standard_text}")
  placements = survey.survey_drawing(read_drawing(five_layers), standard.rules).placements
  names = name_layers(groups_in_order(placements, standard), standard)
  placements.map(placement => names[group_of(placement, standard)])
}

test "objects merge when they're on the same sheets, and the most shown get the plain name" {
  expect planned("suffixes -X -Y -Z\nrule -> A") == ["A-Z", "A", "A-Y", "A-Y", "A-X"]
}

test "a suffix that would spell another of the client's layers is skipped" {
  expect planned("layer a-x\nsuffixes -X -Y -y -Z -W\nrule -> A")
    == ["A-W", "A", "A-Z", "A-Z", "A-Y"]
}

test "running out of suffixes is a failure, and never a merge" {
  expect planned("suffixes -X -Y\nrule -> A") fails TooFewSuffixes {
    unnamed: [Group { base: "A", hidden_on: [true, true] }],
  }
}

test "the review layer goes on to numbers" {
  expect planned("layer CHECK-3\nsuffixes -X")
    == ["CHECK-5", "CHECK", "CHECK-4", "CHECK-4", "CHECK-X"]
}
