// The whole job, from a drawing and a standard to the texts that the user gets.
import ./audit
import ./conversion
import ./drawing { Drawing }
import ./drawing_reader { read_drawing }
import ./drawing_writer { write_drawing }
import ./layer_plan { TooFewSuffixes }
import ./report
import ./standard { Standard }
import ./survey

pub data Delivery { text: Text, report: Text, needs_review: Bool }

pub data SuffixShortage { explanation: Text }

pub fn remap(original: Drawing, standard: Standard) -> Delivery {
  claim if succeeds { audit_text(original, result.text) is none }

  delivery = prepare(original, standard)
  if audit_text(original, delivery.text) is some(problem) {
    panic("the new drawing failed its audit: {problem}")
  }

  delivery
}

fn prepare(original: Drawing, standard: Standard) -> Delivery {
  surveyed = survey.survey_drawing(original, standard.rules)
  converted = conversion.convert(original, surveyed, standard) catch TooFewSuffixes { unnamed } {
    fail SuffixShortage {
      explanation: report.explain_shortage(unnamed, original, surveyed, standard),
    }
  }

  Delivery {
    text: write_drawing(converted.drawing),
    report: report.write_report(original, surveyed, converted),
    needs_review: surveyed.placements.any(placement => placement.verdict is not :mapped(_)),
  }
}

// The text is read back, so that the audit covers the writer too.
fn audit_text(original: Drawing, text: Str) -> Text? {
  audit.check_prints_the_same(original, read_drawing(text)) catch e { return "{e}" }
  none
}
