// Finds one settlement that answers a question, or shows that there's none.
//
// With a claim pinned as undecided, the solver's way is only maximal among those that leave it so.
// If some alliances would take it further, the search starts over with a clause for each, which has
// it accepted wherever it holds its own. The clause names only the alliance and its attackers, so
// it rules out the same fault whichever way the rest is settled.

part of dispute_search

// Returns a label for each of the remainder's nodes.
pub fn find_outcomes(
  graph: AttackGraph,
  remainder: Remainder,
  question: Question,
  edit budget: Budget,
) -> List<Label>? {
  proved require remainder.is_of(graph)

  claim every labels: List<Label> {
    if succeeds and is_sought(graph, remainder, question, labels) { result is not none }
  }

  var outcomes = List<Label>()
  for dispute in remainder.disputes {
    outcomes.extend(try find_way(graph, remainder, dispute, question, edit budget))
  }

  outcomes
}

fn find_way(
  graph: AttackGraph,
  remainder: Remainder,
  dispute: Dispute,
  question: Question,
  edit budget: Budget,
) -> List<Label>? {
  proved require remainder.is_of(graph) and remainder.disputes.has(dispute)

  claim every labels: List<Label> {
    if succeeds and is_sought(graph, remainder, question, labels) { result is not none }
  }

  var search = DisputeSearch.new(graph, remainder, dispute, question, edit budget)
  nodes = remainder.nodes[dispute.start..dispute.end]
  may_fall_short =
    question.goal is :maximal and nodes.any(node => question.pins.get(node) == :undecided)
  var known = Set<List<Size>>()
  loop {
    decreases budget.steps_left

    if not search.solver.find_next(edit budget) { return none }
    budget.spend(search.size)
    way = List.filled_by(search.size, member => search.label(member))
    if not may_fall_short { return way }
    open = nodes.filter(node => way[remainder.slots[node] - dispute.start] is :undecided)
    alliances = find_alliances(graph, open, edit budget)
    if alliances.is_empty() { return way }

    search.solver.start_over(edit budget)
    for alliance in alliances {
      if not known.add(alliance) { continue }
      clause = search.clause_for(graph, remainder, dispute, alliance, edit budget)
      search.solver.add_clause(clause)
    }
  }
}

// The alliance's first claim is accepted, unless one of its claims is defeated, or an attacker that
// it doesn't answer is left standing. This trusts nothing about how the alliance was found.
fn DisputeSearch.clause_for(
  self,
  graph: AttackGraph,
  remainder: Remainder,
  dispute: Dispute,
  alliance: [Size],
  edit budget: Budget,
) -> List<Literal> {
  var answered = Set<Size>()
  for node in alliance {
    budget.spend(1 + graph.targets[node].size + graph.attackers[node].size)
    answered.extend(graph.targets[node])
  }

  if alliance.any(node => answered.has(node)) { panic("the alliance attacks itself") }

  var literals = Set.of([accepted(remainder.slots[alliance[0]] - dispute.start)])
  for node in alliance {
    literals.add(@defeated(remainder.slots[node] - dispute.start))
    for attacker in graph.attackers[node] {
      if remainder.default_labels[attacker] is :undecided and not answered.has(attacker) {
        literals.add(@defeated(remainder.slots[attacker] - dispute.start).negated())
      }
    }
  }

  literals.keys()
}

// The proofs above are written in these terms.

// These labels are a settlement that answers the question.
pub spec fn is_sought(
  graph: AttackGraph,
  remainder: Remainder,
  question: Question,
  labels: [Label],
) -> Bool {
  remainder.allows(graph, labels)
    and question.is_met_by(labels)
    and (question.goal is not :maximal or is_maximal(graph, labels))
}
