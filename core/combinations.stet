// Settles the whole remainder, by combining one way to settle each dispute. The choices turn over
// like an odometer's digits, and a dispute is only searched as far as they need.

import ./attack_graph { AttackGraph }
import ./budget { Budget }
import ./dispute_search { DisputeSearch, Goal }
import ./remainder { Remainder }
import ./rules { Label }

type Digit { search: DisputeSearch, choice: Size = 0 }

pub type Combinations { goal: Goal, digits: List<Digit> = [], has_started: Bool = false }

pub fn Combinations.new(goal: Goal) -> Combinations { Combinations { goal } }

// Returns a label for each of the remainder's nodes. Don't call it again once it has returned none,
// or run out of steps.
pub fn Combinations.next(
  edit self,
  graph: AttackGraph,
  remainder: Remainder,
  edit budget: Budget,
) -> List<Label>? {
  proved require remainder.is_of(graph)

  is_found = if @has_started {
    @advance(edit budget)
  } else {
    @start(graph, remainder, edit budget)
  }

  if not is_found { return none }

  budget.spend(remainder.nodes.size)
  var outcomes = List<Label>()
  for digit in @digits { outcomes.extend(digit.search.ways[digit.choice]) }
  outcomes
}

fn Combinations.start(
  edit self,
  graph: AttackGraph,
  remainder: Remainder,
  edit budget: Budget,
) -> Bool {
  proved require remainder.is_of(graph)

  @has_started = true
  for dispute in remainder.disputes {
    var search = DisputeSearch.new(graph, remainder, dispute, @goal, edit budget)
    if not search.reach(0, edit budget) { return false }
    @digits.push(Digit { search })
  }

  true
}

fn Combinations.advance(edit self, edit budget: Budget) -> Bool {
  for edit digit in reverse @digits {
    digit.choice += 1
    if digit.search.reach(digit.choice, edit budget) { return true }
    digit.choice = 0
  }

  false
}
