// Picks the disputes that a question needs searched. Each is a position in the remainder's list.

import ./question { Question }
import ./remainder { Remainder }
import ./rules { Label }

// The disputes in which these outcomes go against a pin. It doesn't look at the others.
pub fn unmet_disputes(remainder: Remainder, question: Question, outcomes: [Label]) -> List<Size> {
  var unmet = Set<Size>()
  for node, label in question.pins {
    if remainder.label(node, outcomes) != label { unmet.add(remainder.dispute_of(node)) }
  }

  unmet.keys()
}
