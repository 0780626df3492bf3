// Writes the clause that has an alliance accepted wherever it holds its own. The searches for a
// maximal witness and for a list of maximal ways both use it.
//
// The clause names only the alliance and its attackers, so it rules out the same fault whichever
// way the rest is settled.

part of dispute_search

// The alliance's claim at `at` is accepted, unless one of its claims is defeated, or a threat
// isn't.
fn DisputeSearch.clause_for(
  self,
  graph: AttackGraph,
  remainder: Remainder,
  alliance: [Size],
  at: Size,
  edit budget: Budget,
) -> List<Literal> {
  require at < alliance.size
  proved require remainder.is_of(graph)

  // It rules out no maximal settlement.
  claim every labels: List<Label> {
    if succeeds and remainder.allows(graph, labels) and is_maximal(graph, labels) {
      encoded(remainder.way_in(labels, @dispute)).satisfies(result)
    }
  }

  claim budget.spent_since(old budget) >= 0

  threats = threats_to(graph, alliance, edit budget)
    .filter(node => remainder.default_labels[node] is not :defeated)
  allies = remainder.members_of(@dispute, alliance)
  rivals = remainder.members_of(@dispute, threats)
  prove every labels: List<Label> {
    if remainder.allows(graph, labels) and is_maximal(graph, labels) {
      way = remainder.way_in(labels, @dispute)
      way.get(allies[at]) == :accepted
        or (any ally in allies { way[ally] is :defeated })
        or any rival in rivals { way[rival] is not :defeated }
    }
  }

  layout = @layout()
  clause = [layout.accepted(allies[at])]
    + allies.map(ally => layout.defeated(ally))
    + rivals.map(rival => layout.defeated(rival).negated())

  prove every ally in allies { ally < @size and clause.has(layout.defeated(ally)) }
  prove every rival in rivals {
    rival < @size and clause.has(layout.defeated(rival).negated())
  }

  prove every way: List<Label> {
    if way.size == @size and not encoded(way).satisfies(clause) {
      way[allies[at]] is not :accepted
        and (every ally in allies { way[ally] is not :defeated })
        and every rival in rivals { way[rival] is :defeated }
    }
  }

  clause
}
