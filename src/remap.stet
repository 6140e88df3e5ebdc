// The whole job, from a drawing and a standard to the texts that the user gets.
import ./audit
import ./conversion
import ./drawing { Drawing }
import ./drawing_reader { read_drawing }
import ./drawing_writer { write_drawing }
import ./guarantees { is_faithful, needs_review, shows_statuses }
import ./layer_plan { TooFewSuffixes }
import ./report
import ./standard { Standard }
import ./survey { Survey, survey_drawing }

pub data Delivery { text: Text, report: Text, needs_review: Bool }

pub data SuffixShortage { explanation: Text }

pub fn remap(original: Drawing, standard: Standard) -> Delivery {
  proved require standard.is_unambiguous()
  claim if succeeds { is_faithful(original, standard, read_drawing(result.text)) }
  claim if succeeds {
    shows_statuses(original, standard, read_drawing(result.text))
  }

  claim if succeeds { result.needs_review == needs_review(original, standard) }

  surveyed = survey_drawing(original, standard)
  delivery = prepare(original, surveyed, standard)
  if audit_text(original, surveyed, standard, delivery.text) is some(problem) {
    panic("the new drawing failed its audit: {problem}")
  }

  proof guarantees.faithful_drawing_shows_statuses(original, standard, read_drawing(delivery.text))
  delivery
}

fn prepare(original: Drawing, surveyed: Survey, standard: Standard) -> Delivery {
  proved require surveyed.describes(original, standard), surveyed.has_no_strays()
  claim if succeeds { result.needs_review == needs_review(original, standard) }

  proof review_shows_in_survey(original, surveyed, standard)
  converted = conversion.convert(original, surveyed, standard) catch TooFewSuffixes { unnamed } {
    fail SuffixShortage {
      explanation: report.explain_shortage(unnamed, original, surveyed, standard),
    }
  }

  Delivery {
    text: write_drawing(converted.drawing),
    report: report.write_report(original, surveyed, standard, converted),
    needs_review: surveyed.placements.any(placement => placement.verdict is not :mapped(_)),
  }
}

proof fn review_shows_in_survey(original: Drawing, surveyed: Survey, standard: Standard) {
  require surveyed.describes(original, standard), surveyed.has_no_strays()
  claim needs_review(original, standard)
    == any placement in surveyed.placements { placement.verdict is not :mapped(_) }
}

// The text is read back, so that the audit covers the writer too.
fn audit_text(original: Drawing, surveyed: Survey, standard: Standard, text: Str) -> Text? {
  proved require surveyed.describes(original, standard)
  claim if result is none { is_faithful(original, standard, read_drawing(text)) }

  audit.check_conversion(original, surveyed, standard, read_drawing(text)) catch e { return "{e}" }
  none
}
