// An alliance is a set of claims, none of which attacks another. It holds its own in a labeling if
// none of them is defeated, and each of their attackers is defeated or is attacked by one of them.
// They could then all be accepted, so a maximal settlement leaves none of them undecided.

import ./attack_graph { AttackGraph }
import ./budget { Budget, steps_to_encode }
import ./remainder { Dispute, Remainder }
import ./rules { Label }
import ./solver { Literal, Solver }

// Returns the nodes of an alliance that holds its own in this way to settle the dispute, and that
// the way leaves undecided. No smaller part of it would do. There's none if the way is maximal.
pub fn find_alliance(
  graph: AttackGraph,
  remainder: Remainder,
  dispute: Dispute,
  way: [Label],
  edit budget: Budget,
) -> List<Size>? {
  claim budget.spent_since(old budget) >= 0

  budget.spend(way.size)
  open = List
    .filled_by(way.size, member => member)
    .filter(member => way[member] is :undecided)
    .map(member => remainder.nodes[dispute.start + member])

  // A claim that's alone in being undecided attacks itself.
  if open.size < 2 { return none }
  var numbers = Map<Size, Size>()
  for number, node in open {
    budget.spend(steps_to_encode * (1 + graph.attackers[node].size))
    numbers[node] = number
  }

  // The solver makes as many variables true as it can, so they're worded to keep the alliance
  // small.
  var solver = Solver.new(2 * open.size)
  solver.add_clause(List.filled_by(open.size, number => outside(number).negated()))
  for number, node in open {
    attackers = graph.attackers[node].filter_map(attacker => numbers.get(attacker))
    solver.add_clause([outside(number), unanswered(number)])
    solver.add_clause([unanswered(number)] + attackers.map(other => outside(other).negated()))
    for attacker in attackers {
      solver.add_clause([outside(number), unanswered(attacker).negated()])
    }
  }

  if not solver.find_next(edit budget) { return none }
  numbers.filter_map((node, number) => if solver.is_true(outside(number)) { none } else { node })
}

// The claim isn't in the alliance.
fn outside(number: Size) -> Literal { Literal.of(2 * number) }

// The alliance doesn't have to attack the claim.
fn unanswered(number: Size) -> Literal { Literal.of(2 * number + 1) }
