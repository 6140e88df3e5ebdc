// Finds each different way in which objects are placed, and classifies it. The drawing is never
// flattened: a symbol that's placed a million times in the same way is looked into once.
import unicode
import ./appearance { Appearance, appearance_of }
import ./drawing { Content, Drawing, Object }
import ./mapping { Facts, Rule, Verdict }

// All that decides what becomes of a placed object and, for an insert, of what's in it.
data Situation { content: Content, appearance: Appearance, symbol_patterns: List<Text> }

// Stands for all the placed objects that are in the same situation.
pub data Placement {
  content: Content,
  appearance: Appearance,
  verdict: Verdict,
  members: List<Int>,  // For an insert, the placement of each of its symbol's objects.
}

pub data Survey {
  placements: List<Placement>,
  top_level: List<Int>,  // The placement of each of the drawing's own objects.
}

pub fn survey_drawing(drawing: Drawing, rules: [Rule]) -> Survey {
  var surveyor = Surveyor { drawing }
  for name, _ in drawing.symbols {
    surveyor.patterns_by_symbol[name] =
      mapping.symbol_patterns_matching(rules, unicode.name_key(name))
  }

  top_level = surveyor.place(drawing.objects, appearance.top_level(drawing.sheets.size), [])

  // Looking into an insert may add situations, which this loop reaches in their turn.
  var placements = List<Placement>()
  while placements.size < surveyor.situations.size {
    situation = copy surveyor.situations.key_at(placements.size)
    members: List<Int> = match situation.content {
      :shape(_) => []
      :insert(symbol) =>
        surveyor.place(drawing.symbols[symbol], situation.appearance, situation.symbol_patterns)
    }

    placements.push(Placement {
      content: situation.content,
      appearance: situation.appearance,
      verdict: mapping.classify(rules, situation.facts()),
      members,
    })
  }

  Survey { placements, top_level }
}

type Surveyor {
  drawing: read Drawing,
  patterns_by_symbol: Map<Text, List<Text>> = Map(),
  situations: Set<Situation> = Set(),
}

// Returns the number of each object's situation, inside an insert that's described by the rest.
fn Surveyor.place(
  edit self,
  objects: [Object],
  outer: Appearance,
  outer_patterns: [Text],
) -> List<Int> {
  var numbers = List<Int>()
  for object in objects {
    var symbol_patterns = copy outer_patterns
    if object.content is :insert(symbol) {
      symbol_patterns.extend(@patterns_by_symbol[symbol])
      symbol_patterns.sort()
      symbol_patterns.dedup()
    }

    situation = Situation {
      content: object.content,
      appearance: appearance_of(object, outer, @drawing.layers),
      symbol_patterns,
    }

    number = @situations.position(situation) else @situations.size
    if number == @situations.size { @situations.put(situation) }
    numbers.push(number)
  }

  numbers
}

fn Situation.facts(self) -> Facts {
  Facts {
    layer: unicode.name_key(@appearance.layer),
    kind: match @content {
      :shape(kind) => unicode.name_key(kind)
      :insert(_) => "insert"
    },
    style: @appearance.style,
    symbol_patterns: @symbol_patterns,
  }
}
