// Why looking into each situation once covers the whole flattened drawing.
part of survey

spec fn Surveyor.knows_lists(self, standard: Standard) -> Bool {
  has_lists_of(@lists, standard.rules)
    and has_lists_of(@lists, standard.status_lines)
    and every symbol, numbers in @lists_by_symbol {
      every number: Int {
        numbers.has(number) == (@lists.get(number) is some(list) and matches_symbol(list, symbol))
      }
    }
}

// Situations are only ever added, so their numbers stay good.
spec fn Surveyor.extends(self, earlier: Surveyor) -> Bool {
  identical(@drawing, earlier.drawing)
    and identical(@lists, earlier.lists)
    and identical(@lists_by_symbol, earlier.lists_by_symbol)
    and @situations.size >= earlier.situations.size
    and every number in 0..earlier.situations.size {
      @situations.key_at(number) == earlier.situations.key_at(number)
    }
}

spec fn Surveyor.has_placed(
  self,
  numbers: [Int],
  objects: [Object],
  outer: Appearance,
  outer_lists: [Int],
  outer_status: FoundStatus,
) -> Bool {
  numbers.size == objects.size and every index, number in numbers {
    0 <= number < @situations.size
      and @situations.key_at(number)
        .is_of(objects[index], outer, outer_lists, @drawing, @lists_by_symbol)
      and @situations.key_at(number).outer_status == outer_status
  }
}

spec fn Situation.is_of(
  self,
  object: Object,
  outer: Appearance,
  outer_lists: [Int],
  drawing: Drawing,
  lists_by_symbol: Map<Text, List<Int>>,
) -> Bool {
  opaque
  @content == object.content
    and printed(object, outer, drawing.layers) == @appearance
    and match object.content {
      :shape(_) => @matched_lists == outer_lists
      :insert(symbol) => lists_by_symbol.get(symbol) is some(added) and every number: Int {
        @matched_lists.has(number) == (outer_lists.has(number) or added.has(number))
      }
    }
}

spec fn Situation.fits(self, object: Placed, lists: [List<Text>]) -> Bool {
  @content == object.object.content and @appearance == object.appearance and every number: Int {
    @matched_lists.has(number)
      == (lists.get(number) is some(list) and matches_chain(list, object.chain))
  }
}

spec fn Situation.status(self, standard: Standard, lists: [List<Text>]) -> FoundStatus? {
  opaque
  if @facts(lists) returns _
      and status_of(standard.status_lines, @facts(lists), @outer_status) returns _ {
    status_of(standard.status_lines, @facts(lists), @outer_status)
  } else {
    none
  }
}

spec fn Situation.deserves(
  self,
  verdict: Verdict,
  standard: Standard,
  lists: [List<Text>],
) -> Bool {
  opaque
  @status(standard, lists) is some(status)
    and @facts(lists) returns _
    and mapping.classify(standard.rules, @facts(lists)) returns _
    and with_status(mapping.classify(standard.rules, @facts(lists)), status, standard) returns _
    and with_status(mapping.classify(standard.rules, @facts(lists)), status, standard) == verdict
}

proof fn verdict_fits(
  situation: Situation,
  verdict: Verdict,
  object: Placed,
  outer: Status,
  standard: Standard,
  lists: [List<Text>],
) {
  require situation.deserves(verdict, standard, lists), situation.fits(object, lists)
  require stands_for(situation.outer_status, outer)
  require has_lists_of(lists, standard.rules), has_lists_of(lists, standard.status_lines)

  claim situation.status(standard, lists) is some(status)
    and stands_for(status, status_within(outer, object, standard.status_lines))
  claim is_right_verdict(
    verdict,
    object,
    status_within(outer, object, standard.status_lines),
    standard,
  )

  facts = situation.facts(lists)
  mapping.classifies_rightly(standard.rules, facts, object)
  statuses.status_is_right(standard.status_lines, facts, situation.outer_status, object, outer)
}

spec fn Surveyor.has_examined(
  self,
  number: Int,
  placement: Placement,
  batches: Map<Text, Batches>,
  standard: Standard,
) -> Bool {
  if not 0 <= number < @situations.size { return false }
  situation = @situations.key_at(number)
  placement.content == situation.content
    and placement.appearance == situation.appearance
    and situation.deserves(placement.verdict, standard, @lists)
    and match situation.content {
      :shape(_) => placement.placement_by_batch.size == 0
      :insert(symbol) => batches.get(symbol) is some(inner)
        and situation.status(standard, @lists) is some(status)
        and @has_placed(
          placement.placement_by_batch, inner.form_by_batch, situation.appearance,
          situation.matched_lists, status,
        )
    }
}

spec fn is_reached(number: Int, top_level: [Int], placements: [Placement]) -> Bool {
  top_level.has(number) or any earlier, placement in placements {
    earlier < number and placement.placement_by_batch.has(number)
  }
}

spec fn are_batches_of(batches: Map<Text, Batches>, drawing: Drawing) -> Bool {
  every symbol, inner in batches {
    drawing.symbols.get(symbol) is some(objects) and inner.divide(objects)
  }
}

spec fn Surveyor.has_finished(self, survey: Survey, standard: Standard) -> Bool {
  @knows_lists(standard)
    and are_batches_of(survey.batches, @drawing)
    and @has_placed(survey.top_level, @drawing.objects, paper(@drawing), [], :absent)
    and survey.placements.size == @situations.size
    and every number, placement in survey.placements {
      @has_examined(number, placement, survey.batches, standard)
    }
}

proof fn situation_fits(surveyor: Surveyor, survey: Survey, standard: Standard, address: Address) {
  require surveyor.has_finished(survey, standard)
  claim match placed_at(surveyor.drawing, address) {
    none => survey.number_at(address) is none
    some(object) => survey.number_at(address) is some(number)
      and 0 <= number < surveyor.situations.size
      and surveyor.situations.key_at(number).fits(object, surveyor.lists)
  }

  if address is :inside(around, _) { situation_fits(surveyor, survey, standard, around) }
}

spec fn Surveyor.covers(self, survey: Survey, standard: Standard, address: Address) -> Bool {
  object = placed_at(@drawing, address) else return survey.number_at(address) is none
  status = status_at(@drawing, address, standard.status_lines)
  survey.number_at(address) is some(number)
    and 0 <= number < @situations.size
    and @situations.key_at(number).fits(object, @lists)
    and @situations.key_at(number).status(standard, @lists) is some(found)
    and stands_for(found, status)
    and survey.placements.get(number) is some(placement)
    and is_right_verdict(placement.verdict, object, status, standard)
}

proof fn address_is_covered(
  surveyor: Surveyor,
  survey: Survey,
  standard: Standard,
  address: Address,
) {
  require surveyor.has_finished(survey, standard)
  claim surveyor.covers(survey, standard, address)

  situation_fits(surveyor, survey, standard, address)
  if address is :inside(around, _) { address_is_covered(surveyor, survey, standard, around) }
  if placed_at(surveyor.drawing, address) is some(object)
      and survey.number_at(address) is some(number) {
    outer: Status = match address {
      :top_level(_) => :absent
      :inside(around, _) => status_at(surveyor.drawing, around, standard.status_lines)
    }

    situation = surveyor.situations.key_at(number)
    verdict_fits(
      situation,
      survey.placements[number].verdict,
      object,
      outer,
      standard,
      surveyor.lists,
    )
  }
}

proof fn has_an_address(survey: Survey, number: Int) {
  require every each in 0..survey.placements.size {
    is_reached(each, survey.top_level, survey.placements)
  }

  require survey.has_no_empty_batch(), 0 <= number < survey.placements.size
  decreases number
  claim any address: Address { survey.number_at(address) == number }

  if survey.top_level.find(number) is some(index) {
    prove survey.number_at(:top_level(index)) == number
  } else if survey.placements.find_where(placement => placement.placement_by_batch.has(number))
      is some(insert) {
    has_an_address(survey, insert)
    batch_has_an_address(survey, insert, number)
  }
}

proof fn batch_has_an_address(survey: Survey, insert: Int, number: Int) {
  require survey.has_no_empty_batch()
  require survey.placements.get(insert) is some(placement)
    and placement.placement_by_batch.has(number)
  require any around: Address { survey.number_at(around) == insert }
  claim any address: Address { survey.number_at(address) == number }

  placement = survey.placements[insert]
  if placement.placement_by_batch.find(number) is some(batch) {
    prove survey.batch_by_object(placement).has(batch)
    if survey.batch_by_object(placement).find(batch) is some(index) {
      prove every around: Address {
        if survey.number_at(around) == insert { survey.number_at(:inside(around, index)) == number }
      }
    }
  }
}

proof fn survey_is_complete(surveyor: Surveyor, survey: Survey, standard: Standard) {
  require surveyor.has_finished(survey, standard)
  require every each in 0..survey.placements.size {
    is_reached(each, survey.top_level, survey.placements)
  }

  claim survey.describes(surveyor.drawing, standard)
  claim every number in 0..survey.placements.size {
    any address: Address { survey.number_at(address) == number }
  } by {
    has_an_address(survey, number)
  }

  prove every address: Address { surveyor.covers(survey, standard, address) } by {
    address_is_covered(surveyor, survey, standard, address)
  }
}
