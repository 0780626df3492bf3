// Finds one settlement that answers a question, or shows that there's none.
//
// With a claim pinned as undecided, the solver's way is only maximal among those that leave it so.
// If some alliances would take it further, the search starts over with a clause for each, which has
// it accepted wherever it holds its own.

part of dispute_search

// Returns a label for each of the remainder's nodes. Any dispute can be left undecided in a
// consistent settlement, so for that goal it searches just those that a pin says can't be.
pub fn find_outcomes(
  graph: AttackGraph,
  remainder: Remainder,
  question: Question,
  edit budget: Budget,
) -> List<Label>? {
  proved require remainder.is_of(graph)

  claim every labels: List<Label> {
    if succeeds and fits_question(graph, remainder, question, labels) { result is not none }
  }

  claim budget.spent_since(old budget) >= 0

  var outcomes = List.filled(remainder.nodes.size, Label.undecided)
  disputes = match question.goal {
    :consistent => schedule.unmet_disputes(remainder, question, outcomes)
    :maximal | :total => schedule.all_disputes(remainder, question)
  }

  for at in disputes {
    dispute = remainder.disputes[at]
    way = try find_way(graph, remainder, dispute, question, edit budget)
    outcomes[dispute.start..dispute.end].copy_from(way)
  }

  outcomes
}

fn find_way(
  graph: AttackGraph,
  remainder: Remainder,
  dispute: Dispute,
  question: Question,
  edit budget: Budget,
) -> List<Label>? {
  proved require remainder.is_of(graph) and remainder.disputes.has(dispute)

  claim every labels: List<Label> {
    if succeeds and fits_question(graph, remainder, question, labels) { result is not none }
  }

  claim budget.spent_since(old budget) >= 0

  var search = DisputeSearch.new(graph, remainder, dispute, question, edit budget)
  nodes = remainder.nodes_of(dispute)
  may_fall_short =
    question.goal is :maximal and nodes.any(node => question.pins.get(node) == :undecided)
  var known = Set<List<Size>>()
  loop {
    // No alliance's clause has ruled out a settlement that fits.
    invariant every labels: List<Label> {
      if fits_question(graph, remainder, question, labels) {
        search.solver.will_list(encoded(remainder.way_in(labels, dispute)))
      }
    }

    decreases budget.steps_left

    spec at_start = budget
    way = try search.next_way(edit budget)
    if not may_fall_short { return way }
    open = nodes.filter(node => way[remainder.member_of(dispute, node)] is :undecided)
    alliances = find_alliances(graph, open, edit budget)
    if alliances.is_empty() { return way }

    search.solver.start_over(edit budget)
    for alliance in alliances {
      invariant every labels: List<Label> {
        if fits_question(graph, remainder, question, labels) {
          search.solver.will_list(encoded(remainder.way_in(labels, dispute)))
        }
      }

      invariant budget.spent_since(at_start) >= 1

      if not known.add(alliance) { continue }
      clause = search.clause_for(graph, remainder, alliance, 0, edit budget)
      search.solver.add_clause(clause)
    }
  }
}
