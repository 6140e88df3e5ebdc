// Finds each different way in which objects are placed, and classifies it. The drawing is never
// flattened: a symbol that's placed a million times in the same way is looked into once.
import unicode
import ./appearance { Appearance, appearance_of }
import ./batches { Batches, batches_of }
import ./drawing { Content, Drawing, Object }
import ./guarantees { Status, status_at, status_within }
import ./mapping { Facts, Rule, Verdict, has_lists_of, matches_chain, matches_symbol }
import ./placed { Address, Placed, paper, placed_at, printed }
import ./standard { Standard }
import ./statuses { FoundStatus, is_right_verdict, stands_for, status_of, with_status }
import ./style { StyleKeys }

part proofs/survey

// All that decides what becomes of a placed object and, for an insert, of what's in it.
// `matched_lists` has the numbers of the rules' symbol lists that match it or an insert around it.
// Which of a list's patterns matched is left out, since that can differ for every path to a symbol.
data Situation {
  content: Content,
  appearance: Appearance,
  matched_lists: List<Int>,
  outer_status: FoundStatus,  // That of the insert that it lies in.
}

// Stands for all the placed objects that are in the same situation.
pub data Placement {
  content: Content,
  appearance: Appearance,
  verdict: Verdict,
  placement_by_batch: List<Int>,  // Of an insert's symbol. It's empty for a shape.
}

pub data Survey {
  placements: List<Placement>,
  top_level: List<Int>,         // The placement of each of the drawing's own objects.
  batches: Map<Text, Batches>,  // Of each symbol.
}

pub spec fn Survey.number_at(self, address: Address) -> Int? {
  match address {
    :top_level(index) => @top_level.get(index)
    :inside(around, index) => @placement_of_object(try @number_at(around), index)
  }
}

// The placement of the object that has this position in an insert's symbol.
pub spec fn Survey.placement_of_object(self, insert: Int, position: Int) -> Int? {
  placement = try @placements.get(insert)
  placement.placement_by_batch.get(try @batch_by_object(placement).get(position))
}

pub spec fn Survey.batch_by_object(self, placement: Placement) -> [Int] {
  if placement.content is :insert(symbol) and @batches.get(symbol) is some(batches) {
    batches.batch_by_object
  } else {
    []
  }
}

// Each object of the flattened drawing has a placement, which says how it prints and what the rules
// and the status lines make of it.
pub spec fn Survey.describes(self, drawing: Drawing, standard: Standard) -> Bool {
  every address: Address {
    match placed_at(drawing, address) {
      none => @number_at(address) is none
      some(object) => @number_at(address) is some(number)
        and @placements.get(number) is some(placement)
        and placement.content == object.object.content
        and placement.appearance == object.appearance
        and is_right_verdict(
          placement.verdict,
          object,
          status_at(drawing, address, standard.status_lines),
          standard,
        )
    }
  }
}

// Each placement stands for some object, so an unused symbol never calls for a review.
pub spec fn Survey.has_no_strays(self) -> Bool {
  @has_no_empty_batch() and every number in 0..@placements.size {
    any address: Address { @number_at(address) == number }
  }
}

spec fn Survey.has_no_empty_batch(self) -> Bool {
  every placement in @placements {
    every batch in 0..placement.placement_by_batch.size { @batch_by_object(placement).has(batch) }
  }
}

pub fn survey_drawing(drawing: Drawing, standard: Standard) -> Survey {
  claim result.describes(drawing, standard)
  claim result.has_no_strays()

  lists = mapping.symbol_lists(standard.rules + standard.status_lines)
  var surveyor = Surveyor { drawing, lists }, batches = Map<Text, Batches>()
  for name, objects in drawing.symbols {
    batches[name] = batches_of(objects)
    surveyor.lists_by_symbol[name] = mapping.lists_matching(surveyor.lists, name)
  }

  prove are_batches_of(batches, drawing)

  outer = appearance.top_level(drawing.sheets.size)
  top_level = surveyor.place(drawing.objects, outer, [], :absent)

  // Looking into an insert may add situations, which this loop reaches in their turn.
  var placements = List<Placement>()
  while placements.size < surveyor.situations.size {
    invariant surveyor.knows_lists(standard)
    invariant surveyor.has_placed(top_level, drawing.objects, paper(drawing), [], :absent)
    invariant every number, placement in placements {
      surveyor.has_examined(number, placement, batches, standard)
    }

    // Each situation was met in the drawing or in an earlier one, which is why none is a stray.
    invariant every number in 0..surveyor.situations.size {
      is_reached(number, top_level, placements)
    }

    situation = copy surveyor.situations.key_at(placements.size)
    facts = situation.facts(surveyor.lists)
    status = status_of(standard.status_lines, facts, situation.outer_status)
    verdict = with_status(mapping.classify(standard.rules, facts), status, standard)
    placement_by_batch: List<Int> = match situation.content {
      :shape(_) => []
      :insert(symbol) => surveyor.place(
        batches[symbol].form_by_batch,
        situation.appearance,
        situation.matched_lists,
        status,
      )
    }

    placements.push(Placement {
      content: situation.content,
      appearance: situation.appearance,
      verdict,
      placement_by_batch,
    })
  }

  survey = Survey { placements, top_level, batches }
  proof survey_is_complete(surveyor, survey, standard)
  survey
}

type Surveyor {
  drawing: read Drawing,
  lists: List<List<Text>>,
  lists_by_symbol: Map<Text, List<Int>> = Map(),
  situations: Set<Situation> = Set(),
}

// Returns the number of each object's situation, inside an insert that's described by the rest.
fn Surveyor.place(
  edit self,
  objects: [Object],
  outer: Appearance,
  outer_lists: [Int],
  outer_status: FoundStatus,
) -> List<Int> {
  claim @extends(old self)
  claim @has_placed(result, objects, outer, outer_lists, outer_status)
  claim every number in old @situations.size..@situations.size { result.has(number) }

  var numbers = List<Int>()
  for done, object in objects {
    invariant @has_placed(numbers, objects[..done], outer, outer_lists, outer_status)

    var matched_lists = copy outer_lists
    if object.content is :insert(symbol) {
      matched_lists.extend(@lists_by_symbol[symbol])
      matched_lists.sort()
      matched_lists.dedup()
    }

    situation = Situation {
      content: object.content,
      appearance: appearance_of(object, outer, @drawing.layers),
      matched_lists,
      outer_status,
    }

    number = @situations.position(situation) else @situations.size
    if number == @situations.size { @situations.put(situation) }
    numbers.push(number)
  }

  numbers
}

fn Situation.facts(self, lists: [List<Text>]) -> Facts {
  Facts {
    layer_key: unicode.name_key(@appearance.layer),
    kind_key: match @content {
      :shape(kind) => unicode.name_key(kind)
      :insert(_) => "insert"
    },
    style_keys: StyleKeys.of(@appearance.style),
    symbol_lists: @matched_lists.map(number => lists[number][..]),
  }
}
