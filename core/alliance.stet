// An alliance is a set of claims, none of which attacks another. It holds its own in a labeling if
// none of them is defeated, and each of their attackers is defeated or is attacked by one of them.
// They could then all be accepted, so a maximal settlement leaves none of them undecided.

import graph as graphs
import ./attack_graph { AttackGraph }
import ./budget { Budget, steps_to_encode, steps_to_split }
import ./hubs { agenda_for }
import ./layout { Layout }
import ./rules { Label, is_consistent, is_maximal }
import ./solver { Solver }

// Takes the nodes that a way to settle a dispute leaves undecided, and returns alliances that could
// take it further. At least one already holds its own. There are none just if the way is maximal.
pub fn find_alliances(graph: AttackGraph, open: [Size], edit budget: Budget) -> List<List<Size>> {
  claim budget.spent_since(old budget) >= 0

  budget.spend(steps_to_encode * graph.steps_to_check(open))

  // From here on, a claim is a position in `open`. Its attackers that aren't there are all
  // defeated.
  (attackers, degrees) = attacks_among(graph, open)
  layout = Layout { member_count: open.size }
  var solver = solver_for(layout, attackers)
  var alliances = split(find_allies(edit solver, layout, edit budget), attackers, degrees)

  // The busiest ally has a part in the most attacks. If it's a plan, its alliance may take in some
  // of each dispute around it, and be one of exponentially many. Those that do without it may rule
  // out far more.
  partners = alliances.filter(alliance => alliance.size > 1).join([])
  if partners.max_by(at => degrees[at]) is some(busiest) {
    solver.start_over(edit budget)
    solver.assume(layout.accepted(busiest).negated())
    alliances += split(find_allies(edit solver, layout, edit budget), attackers, degrees)
  }

  alliances.map(alliance => alliance.map(at => open[at]))
}

// Takes a dispute's nodes and a way to settle them, and splits those that it accepts into
// alliances. Each holds its own once the ones that it relies on are accepted, and none relies on
// itself through others.
pub fn alliances_of(
  graph: AttackGraph,
  nodes: [Size],
  way: [Label],
  edit budget: Budget,
) -> List<List<Size>> {
  claim budget.spent_since(old budget) >= 0

  budget.spend(steps_to_split * graph.steps_to_check(nodes))
  (attackers, degrees) = attacks_among(graph, nodes)
  allies = List.filled_by(nodes.size, at => Size(at)).filter(at => way[at] is :accepted)
  split(allies, attackers, degrees).map(alliance => alliance.map(at => nodes[at]))
}

// Returns the positions of each node's attackers among these, and how many attacks it has a part
// in.
fn attacks_among(graph: AttackGraph, nodes: [Size]) -> (List<List<Size>>, List<Int>) {
  var positions = Map<Size, Size>()
  for at, node in nodes { positions[node] = at }

  attackers = nodes.map(node => graph.attackers[node].filter_map(other => positions.get(other)))
  (attackers, nodes.map(node => graph.attackers[node].size + graph.targets[node].size))
}

// Returns the attackers that the alliance doesn't answer. It trusts nothing about how the alliance
// was found.
pub fn threats_to(graph: AttackGraph, alliance: [Size], edit budget: Budget) -> List<Size> {
  claim every labels: List<Label> {
    if succeeds
        and is_consistent(graph, labels)
        and is_maximal(graph, labels)
        and (every ally in alliance { labels.get(ally) != :defeated })
        and (every threat in result { labels.get(threat) == :defeated }) {
      every ally in alliance { labels.get(ally) == :accepted }
    }
  }

  claim budget.spent_since(old budget) >= 0

  budget.spend(alliance.sum(node => 1 + graph.targets[node].size + graph.attackers[node].size))
  answered = Set.of(alliance.flat_map(node => graph.targets[node]))
  if alliance.any(node => answered.has(node)) { panic("the alliance attacks itself") }

  attackers = Set.of(alliance.flat_map(node => graph.attackers[node]))
  threats = attackers.keys().filter(node => not answered.has(node))
  prove every node in 0..graph.size() {
    answered.has(node) == rules.is_answered_by(graph, node, alliance)
  }

  prove every ally in alliance {
    ally < graph.size() and every attacker in graph.attackers[ally] { attackers.has(attacker) }
  }

  prove every ally in alliance {
    not rules.is_answered_by(graph, ally, alliance) and every attacker in graph.attackers[ally] {
      threats.has(attacker) or rules.is_answered_by(graph, attacker, alliance)
    }
  }

  prove every labels: List<Label> {
    if is_consistent(graph, labels)
        and is_maximal(graph, labels)
        and (every ally in alliance { labels.get(ally) != :defeated })
        and (every threat in threats { labels.get(threat) == :defeated }) {
      every ally in alliance { labels.get(ally) == :accepted }
    }
  } by {
    rules.maximal_accepts(graph, labels, alliance)
  }

  threats
}

// Its solutions are the alliances that answer all their attackers, including the empty one. An ally
// counts as accepted, and a claim can only count as defeated if an ally answers it.
fn solver_for(layout: Layout, attackers: [List<Size>]) -> Solver {
  agenda = agenda_for(layout, attackers, has_undecided_pin: false)
  var solver = Solver.new(layout.variable_count(), agenda)
  for at, others in attackers {
    is_ally = layout.accepted(at)
    is_answered = layout.defeated(at)
    solver.add_clause([is_ally.negated(), is_answered.negated()])
    solver.add_clause([is_answered.negated()] + others.map(other => layout.accepted(other)))
    for other in others {
      solver.add_clause([is_ally.negated(), layout.defeated(other)])
    }
  }

  solver
}

// No solution has all of the first one's allies and more, so that's only empty if they all are.
fn find_allies(edit solver: Solver, layout: Layout, edit budget: Budget) -> List<Size> {
  if not solver.find_next(edit budget) { panic("the empty alliance was missed") }
  List
    .filled_by(layout.member_count, at => Size(at))
    .filter(at => solver.is_true(layout.accepted(at)))
}

// Each ally relies on one other to answer each of its attackers, and picks the least busy. Returns
// alliances, in each of which the allies rely on each other.
fn split(allies: [Size], attackers: [List<Size>], degrees: [Int]) -> List<List<Int>> {
  var is_ally = List.filled(attackers.size, false)
  for at in allies { is_ally[at] = true }
  answers = attackers.map(others => others.filter(at => is_ally[at]).min_by(at => degrees[at]))

  var relies_on = List.filled(attackers.size, List<Int>())
  for at in allies {
    relies_on[at] = attackers[at].map(other => Int(answers[other] else panic("it has no answer")))
  }

  alliances = graphs.Graph.of_lists(relies_on).strongly_connected_components().to_lists()
  alliances.filter(alliance => is_ally[alliance[0]]).map(alliance => alliance.sorted())
}
