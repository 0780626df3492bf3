// Finds the ways to settle one dispute, by writing the rules as clauses for the solver.

import cost
import ./attack_graph { AttackGraph }
import ./budget { Budget }
import ./remainder { Dispute, Remainder }
import ./rules { Label }
import ./solver { Literal, Solver }

pub type Goal = consistent | maximal | total

// A way to settle the dispute has a label for each of its members, which are numbered from 0.
pub type DisputeSearch {
  goal: Goal,
  size: Size,
  solver: Solver,
  pub readonly ways: List<List<Label>> = [],
}

pub fn DisputeSearch.new(
  graph: AttackGraph,
  remainder: Remainder,
  dispute: Dispute,
  goal: Goal,
  edit budget: Budget,
) -> DisputeSearch {
  claim budget.spent_since(old budget) >= 0
  claim cost.steps() <= 4 * budget.spent_since(old budget) + 4
  claim if succeeds { result.debt() == 0 }

  nodes = remainder.nodes[dispute.start..dispute.end]
  for member, node in nodes {
    invariant budget.spent_since(old budget) == steps_to_encode * graph.weight(nodes[..member])

    budget.spend(steps_to_encode * (1 + graph.attackers[node].size))
  }

  var search = DisputeSearch { goal, size: nodes.size, solver: Solver.new(2 * nodes.size) }
  for member, node in nodes {
    invariant cost.steps() <= 20 * graph.weight(nodes) + 20 * graph.weight(nodes[..member]) + 4

    // An undecided node's other attackers are all defeated, so they make no difference.
    attackers = graph.attackers[node]
      .filter(attacker => remainder.default_labels[attacker] is :undecided)
      .map(attacker => Size(remainder.slots[attacker] - dispute.start))

    search.add_rules(member, attackers)
  }

  search
}

// About what the clauses for one claim or one attack cost, beside a step of the solver.
const steps_to_encode = 10

// Each member has two variables. Those for being accepted come first, and decide the others.
fn accepted(member: Size) -> Literal { Literal.of(member) }

fn DisputeSearch.defeated(self, member: Size) -> Literal { Literal.of(@size + member) }

fn DisputeSearch.add_rules(edit self, member: Size, attackers: [Size]) {
  claim cost.steps() <= 16 * (1 + attackers.size)

  is_accepted = accepted(member)
  is_defeated = @defeated(member)
  @solver.add_clause([is_accepted.negated(), is_defeated.negated()])
  if @goal is :total { @solver.add_clause([is_accepted, is_defeated]) }

  // It's accepted exactly when all its attackers are defeated.
  @solver.add_clause([is_accepted] + attackers.map(attacker => @defeated(attacker).negated()))
  for attacker in attackers {
    @solver.add_clause([is_accepted.negated(), @defeated(attacker)])
  }

  // It's defeated exactly when one of its attackers is accepted.
  @solver.add_clause([is_defeated.negated()] + attackers.map(accepted))
  for attacker in attackers {
    @solver.add_clause([is_defeated, accepted(attacker).negated()])
  }
}

// Says whether `ways` has an item at `index`, searching until it does or there are no more.
pub fn DisputeSearch.reach(edit self, index: Size, edit budget: Budget) -> Bool {
  claim budget.spent_since(old budget) >= 0
  claim cost.steps() + @debt() - (old self).debt() <= 20 * budget.spent_since(old budget) + 20

  while @ways.size <= index {
    if not @solver.find_next(edit budget) { return false }
    budget.spend(@size)
    @ways.push(List.filled_by(@size, member => @label(member)))

    // A way that accepts more comes before any that accepts a subset of it, so the ways that aren't
    // subsets of earlier ones are exactly the maximal ones.
    if @goal is :maximal { @solver.exclude_subsets(@size, edit budget) }
  }

  true
}

fn DisputeSearch.label(self, member: Size) -> Label {
  if @solver.is_true(accepted(member)) { return :accepted }
  if @solver.is_true(@defeated(member)) { :defeated } else { :undecided }
}

pub spec fn DisputeSearch.debt(self) -> Int { @solver.debt() }
