// Finds one settlement that answers a question, or shows that there's none.
//
// With a claim pinned as undecided, the solver's way is only maximal among those that leave it so.
// If some alliances would take it further, the search starts over with a clause for each, which has
// it accepted wherever it holds its own. The clause names only the alliance and its attackers, so
// it rules out the same fault whichever way the rest is settled.

part of dispute_search

// Returns a label for each of the remainder's nodes. Any dispute can be left undecided in a
// consistent settlement, so for that goal it searches just those that a pin says can't be.
pub fn find_outcomes(
  graph: AttackGraph,
  remainder: Remainder,
  question: Question,
  edit budget: Budget,
) -> List<Label>? {
  proved require remainder.is_of(graph)

  claim every labels: List<Label> {
    if succeeds and is_sought(graph, remainder, question, labels) { result is not none }
  }

  claim budget.spent_since(old budget) >= 0

  var outcomes = List.filled(remainder.nodes.size, Label.undecided)
  disputes = match question.goal {
    :consistent => schedule.unmet_disputes(remainder, question, outcomes)
    :maximal | :total => schedule.all_disputes(remainder, question)
  }

  for at in disputes {
    dispute = remainder.disputes[at]
    way = try find_way(graph, remainder, dispute, question, edit budget)
    outcomes[dispute.start..dispute.end].copy_from(way)
  }

  outcomes
}

fn find_way(
  graph: AttackGraph,
  remainder: Remainder,
  dispute: Dispute,
  question: Question,
  edit budget: Budget,
) -> List<Label>? {
  proved require remainder.is_of(graph) and remainder.disputes.has(dispute)

  claim every labels: List<Label> {
    if succeeds and is_sought(graph, remainder, question, labels) { result is not none }
  }

  claim budget.spent_since(old budget) >= 0

  var search = DisputeSearch.new(graph, remainder, dispute, question, edit budget)
  nodes = remainder.nodes_of(dispute)
  may_fall_short =
    question.goal is :maximal and nodes.any(node => question.pins.get(node) == :undecided)
  var known = Set<List<Size>>()
  loop {
    // No alliance's clause has ruled out a settlement that's sought.
    invariant every labels: List<Label> {
      if is_sought(graph, remainder, question, labels) {
        search.solver.will_list(encoded(remainder.way_in(labels, dispute)))
      }
    }

    decreases budget.steps_left

    spec at_start = budget
    if not search.solver.find_next(edit budget) { return none }
    budget.spend(search.size)
    way = List.filled_by(search.size, member => search.label(member))
    if not may_fall_short { return way }
    open = nodes.filter(node => way[remainder.member_of(dispute, node)] is :undecided)
    alliances = find_alliances(graph, open, edit budget)
    if alliances.is_empty() { return way }

    search.solver.start_over(edit budget)
    for alliance in alliances {
      invariant every labels: List<Label> {
        if is_sought(graph, remainder, question, labels) {
          search.solver.will_list(encoded(remainder.way_in(labels, dispute)))
        }
      }

      invariant budget.spent_since(at_start) >= 1

      if not known.add(alliance) { continue }
      clause = search.clause_for(graph, remainder, alliance, 0, edit budget)
      search.solver.add_clause(clause)
    }
  }
}

// The alliance's claim at `at` is accepted, unless one of its claims is defeated, or a threat
// isn't.
fn DisputeSearch.clause_for(
  self,
  graph: AttackGraph,
  remainder: Remainder,
  alliance: [Size],
  at: Size,
  edit budget: Budget,
) -> List<Literal> {
  require at < alliance.size
  proved require remainder.is_of(graph)

  // It rules out no maximal settlement.
  claim every labels: List<Label> {
    if succeeds and remainder.allows(graph, labels) and is_maximal(graph, labels) {
      encoded(remainder.way_in(labels, @dispute)).satisfies(result)
    }
  }

  claim budget.spent_since(old budget) >= 0

  threats = threats_to(graph, alliance, edit budget)
    .filter(node => remainder.default_labels[node] is not :defeated)
  allies = remainder.members_of(@dispute, alliance)
  rivals = remainder.members_of(@dispute, threats)
  prove every labels: List<Label> {
    if remainder.allows(graph, labels) and is_maximal(graph, labels) {
      way = remainder.way_in(labels, @dispute)
      way.get(allies[at]) == :accepted
        or (any ally in allies { way[ally] is :defeated })
        or any rival in rivals { way[rival] is not :defeated }
    }
  }

  clause = [accepted(allies[at])]
    + allies.map(ally => @defeated(ally))
    + rivals.map(rival => @defeated(rival).negated())

  prove every ally in allies { ally < @size and clause.has(@defeated(ally)) }
  prove every rival in rivals { rival < @size and clause.has(@defeated(rival).negated()) }
  prove every way: List<Label> {
    if way.size == @size and not encoded(way).satisfies(clause) {
      way[allies[at]] is not :accepted
        and (every ally in allies { way[ally] is not :defeated })
        and every rival in rivals { way[rival] is :defeated }
    }
  }

  clause
}

// The proofs above are written in these terms.

// These labels are a settlement that answers the question.
pub spec fn is_sought(
  graph: AttackGraph,
  remainder: Remainder,
  question: Question,
  labels: [Label],
) -> Bool {
  remainder.allows(graph, labels)
    and question.is_met_by(labels)
    and (question.goal is not :maximal or is_maximal(graph, labels))
}
