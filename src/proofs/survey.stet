// Why looking into each situation once covers the whole flattened drawing.
part of survey

spec fn Surveyor.knows_lists(self, rules: [Rule]) -> Bool {
  has_lists_of(@lists, rules) and every symbol, numbers in @lists_by_symbol {
    every number: Int {
      numbers.has(number) == (@lists.get(number) is some(list) and matches_symbol(list, symbol))
    }
  }
}

// Situations are only ever added, so their numbers stay good.
spec fn Surveyor.extends(self, earlier: Surveyor) -> Bool {
  identical(@drawing, earlier.drawing)
    and identical(@lists, earlier.lists)
    and identical(@lists_by_symbol, earlier.lists_by_symbol)
    and @situations.size >= earlier.situations.size
    and every number in 0..earlier.situations.size {
      @situations.key_at(number) == earlier.situations.key_at(number)
    }
}

spec fn Surveyor.has_placed(
  self,
  numbers: [Int],
  objects: [Object],
  outer: Appearance,
  outer_lists: [Int],
) -> Bool {
  numbers.size == objects.size and every index, number in numbers {
    0 <= number < @situations.size
      and @situations.key_at(number)
        .is_of(objects[index], outer, outer_lists, @drawing, @lists_by_symbol)
  }
}

spec fn Situation.is_of(
  self,
  object: Object,
  outer: Appearance,
  outer_lists: [Int],
  drawing: Drawing,
  lists_by_symbol: Map<Text, List<Int>>,
) -> Bool {
  opaque
  @content == object.content
    and printed(object, outer, drawing.layers) == @appearance
    and match object.content {
      :shape(_) => @matched_lists == outer_lists
      :insert(symbol) => lists_by_symbol.get(symbol) is some(added) and every number: Int {
        @matched_lists.has(number) == (outer_lists.has(number) or added.has(number))
      }
    }
}

spec fn Situation.fits(self, object: Placed, lists: [List<Text>]) -> Bool {
  @content == object.object.content and @appearance == object.appearance and every number: Int {
    @matched_lists.has(number)
      == (lists.get(number) is some(list) and matches_chain(list, object.chain))
  }
}

spec fn Situation.deserves(self, verdict: Verdict, rules: [Rule], lists: [List<Text>]) -> Bool {
  opaque
  @facts(lists) returns _
    and mapping.classify(rules, @facts(lists)) returns _
    and mapping.classify(rules, @facts(lists)) == verdict
}

proof fn verdict_fits(
  situation: Situation,
  verdict: Verdict,
  object: Placed,
  rules: [Rule],
  lists: [List<Text>],
) {
  about situation.deserves(verdict, rules, lists), verdict.is_right(rules, object)

  require situation.deserves(verdict, rules, lists), situation.fits(object, lists)
  require has_lists_of(lists, rules)

  claim verdict.is_right(rules, object)

  mapping.classifies_rightly(rules, situation.facts(lists), object)
}

spec fn Surveyor.has_examined(self, number: Int, placement: Placement, rules: [Rule]) -> Bool {
  if not 0 <= number < @situations.size { return false }
  situation = @situations.key_at(number)
  placement.content == situation.content
    and placement.appearance == situation.appearance
    and situation.deserves(placement.verdict, rules, @lists)
    and match situation.content {
      :shape(_) => placement.members.size == 0
      :insert(symbol) => @drawing.symbols.get(symbol) is some(objects)
        and @has_placed(placement.members, objects, situation.appearance, situation.matched_lists)
    }
}

spec fn is_reached(number: Int, top_level: [Int], placements: [Placement]) -> Bool {
  top_level.has(number)
    or any earlier, placement in placements { earlier < number and placement.members.has(number) }
}

spec fn Surveyor.has_finished(self, survey: Survey, rules: [Rule]) -> Bool {
  @knows_lists(rules)
    and @has_placed(survey.top_level, @drawing.objects, paper(@drawing), [])
    and survey.placements.size == @situations.size
    and every number, placement in survey.placements { @has_examined(number, placement, rules) }
}

proof fn situation_fits(surveyor: Surveyor, survey: Survey, rules: [Rule], address: Address) {
  require surveyor.has_finished(survey, rules)
  claim match placed_at(surveyor.drawing, address) {
    none => survey.number_at(address) is none
    some(object) => survey.number_at(address) is some(number)
      and 0 <= number < surveyor.situations.size
      and surveyor.situations.key_at(number).fits(object, surveyor.lists)
  }

  if address is :inside(around, _) { situation_fits(surveyor, survey, rules, around) }
}

proof fn has_an_address(survey: Survey, number: Int) {
  require every each in 0..survey.placements.size {
    is_reached(each, survey.top_level, survey.placements)
  }

  require 0 <= number < survey.placements.size
  decreases number
  claim any address: Address { survey.number_at(address) == number }

  if survey.top_level.find(number) is some(index) {
    prove survey.number_at(:top_level(index)) == number
  } else {
    if survey.placements.find_where(placement => placement.members.has(number)) is some(insert)
        and survey.placements[insert].members.find(number) is some(index) {
      has_an_address(survey, insert)
      prove every around: Address {
        if survey.number_at(around) == insert { survey.number_at(:inside(around, index)) == number }
      }
    }
  }
}

proof fn survey_is_complete(surveyor: Surveyor, survey: Survey, standard: Standard) {
  require surveyor.has_finished(survey, standard.rules)
  require every each in 0..survey.placements.size {
    is_reached(each, survey.top_level, survey.placements)
  }

  claim survey.describes(surveyor.drawing, standard)
  claim every number in 0..survey.placements.size {
    any address: Address { survey.number_at(address) == number }
  } by {
    has_an_address(survey, number)
  }

  prove every address: Address {
    match placed_at(surveyor.drawing, address) {
      none => survey.number_at(address) is none
      some(object) => survey.number_at(address) is some(number)
        and 0 <= number < surveyor.situations.size
        and surveyor.situations.key_at(number).fits(object, surveyor.lists)
    }
  } by {
    situation_fits(surveyor, survey, standard.rules, address)
  }
}
