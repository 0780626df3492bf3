// Picks the disputes that a question needs searched, and their order. Each is a position in the
// remainder's list.

import ./question { Question }
import ./remainder { Remainder }
import ./rules { Label }

// The disputes in which these outcomes go against a pin. It doesn't look at the others.
pub fn unmet_disputes(remainder: Remainder, question: Question, outcomes: [Label]) -> List<Size> {
  var unmet = Set<Size>()
  for node, label in question.pins {
    if remainder.label(node, outcomes) != label { unmet.add(remainder.dispute_of(node)) }
  }

  smallest_first(remainder, unmet.keys())
}

// Every dispute. Those that may have no way come first, since one such ends the search.
pub fn all_disputes(remainder: Remainder, question: Question) -> List<Size> {
  var may_fail = List.filled(remainder.disputes.size, question.goal is :total)
  for node, _ in question.pins { may_fail[remainder.dispute_of(node)] = true }

  all = List.filled_by(remainder.disputes.size, at => Size(at))
  smallest_first(remainder, all.filter(at => may_fail[at])) + all.filter(at => not may_fail[at])
}

// A small dispute can't be a tangle, so it holds up nothing that comes after it.
fn smallest_first(remainder: Remainder, take disputes: List<Size>) -> List<Size> {
  disputes.sort_by_int(at => remainder.disputes[at].size())
  disputes
}
