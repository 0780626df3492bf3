// Keeps a list of ways to the maximal ones.
//
// A way that accepts more defeats at least as much, so it comes before any that accepts a subset of
// it. The ways that aren't subsets of earlier ones are then exactly the maximal ones.
//
// One long clause rules out a way's subsets, but the solver would visit one for each earlier way.
// So a way can be split instead into alliances, which many ways share. Any subset leaves out part
// of an alliance that holds its own there, so the clauses for those rule it out too.

part of dispute_search

// An alliance takes a clause for each of its claims, so a large one waits until it has come up
// enough to pay for them. Each sighting pays for as many as a small dispute has claims, so that an
// alliance within one never waits, and a plan on small disputes needs few long clauses.
const clauses_per_sighting = small_dispute

// Rules out the ways that accept less than the latest, which the solver is at.
fn DisputeSearch.exclude_lesser_ways(
  edit self,
  graph: AttackGraph,
  remainder: Remainder,
  edit budget: Budget,
) {
  proved require remainder.is_of(graph)

  claim every way: List<Label> {
    if succeeds
        and (old self).owes_maximal(graph, remainder, way)
        and (old @solver).is_exceeded_by(encoded(way), @size) {
      @solver.will_list(encoded(way))
    }
  }

  claim budget.spent_since(old budget) >= 0

  // While the list is short, its long clauses cost less than a split. But one would tie together
  // the pieces that an agenda keeps apart.
  nodes = remainder.nodes_of(@dispute)
  should_split = @ways.size > graph.steps_to_check(nodes) or @solver.has_agenda()
  if should_split and @remember_alliances(graph, remainder, edit budget) {
    @solver.skip_subsets(@layout().accepted_count(), edit budget)
  } else {
    @solver.exclude_subsets(@layout().accepted_count(), edit budget)
  }
}

// Returns whether each alliance of the latest way now has its clauses.
fn DisputeSearch.remember_alliances(
  edit self,
  graph: AttackGraph,
  remainder: Remainder,
  edit budget: Budget,
) -> Bool {
  proved require remainder.is_of(graph)

  claim @is_as_good_as(graph, remainder, old self) and budget.spent_since(old budget) >= 0

  nodes = remainder.nodes_of(@dispute)
  var has_all = true
  for alliance in alliances_of(graph, nodes, @ways[@ways.size - 1], edit budget) {
    invariant @is_as_good_as(graph, remainder, old self)

    needed = alliance.size.ceil_div(clauses_per_sighting)
    @sightings.increment(alliance)
    count = @sightings.get(alliance) else panic("it was just counted")
    if count < needed { has_all = false }
    if count != needed { continue }
    for at in 0..alliance.size {
      @solver.add_clause(@clause_for(graph, remainder, alliance, at, edit budget))
    }
  }

  has_all
}

// The proofs above are written in these terms.

// This way is part of a maximal settlement, and the solver has yet to come to it.
spec fn DisputeSearch.owes_maximal(
  self,
  graph: AttackGraph,
  remainder: Remainder,
  way: [Label],
) -> Bool {
  is_way_for_goal(graph, remainder, @dispute, :maximal, way) and @solver.will_list(encoded(way))
}

// The solver is at the same solution as before, and has lost no maximal way.
spec fn DisputeSearch.is_as_good_as(
  self,
  graph: AttackGraph,
  remainder: Remainder,
  before: DisputeSearch,
) -> Bool {
  (every variable in 0..@size { @solver.value(variable) == before.solver.value(variable) })
    and every way: List<Label> {
      if before.owes_maximal(graph, remainder, way) { @solver.will_list(encoded(way)) }
    }
}
