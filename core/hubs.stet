// Has the search settle the pieces around a hub one at a time.
//
// A hub, such as a plan, has many attackers that it can't affect. One long clause says that if it's
// defeated, one of them is accepted. A lesson that's drawn from that clause names a guess about
// each piece, and the search could need one for each combination. If it tries a piece's attackers
// before it guesses anything else there, each lesson is about that piece alone, and lasts.

import graph as graphs
import ./agenda { Agenda, Turn }
import ./layout { Layout }

// The most claims in a small dispute. None of them has more attackers, so none is taken for a hub.
pub const small_dispute = 8

// Takes each member's attackers, and whether the search has to leave some member undecided. Returns
// none if there's no hub, or none of its attackers is worth trying first.
pub fn agenda_for(layout: Layout, attackers: [List<Size>], has_undecided_pin: Bool) -> Agenda? {
  if attackers.all(others => others.size <= small_dispute) { return none }
  (hubs, pieces) = find_hubs(attackers)

  // If a piece has many attackers, guessing them all would keep the search from its dead ends.
  by_piece = Set.of(hubs.flat_map(hub => attackers[hub])).keys().group_by(member => pieces[member])
  to_try_first = by_piece.values().filter(members => members.size <= small_dispute).join([])
  if to_try_first.is_empty() { return none }

  // Each piece has an odd stage, and what's to be tried first there has the even one before it.
  var accepting = pieces.map(piece => Turn { stage: 2 * piece + 1 })
  var defeating = accepting
  for attacker in to_try_first {
    stage = 2 * pieces[attacker]
    accepting[attacker] = Turn { stage }

    // Another long clause says that if the hub is undecided, one of its attackers isn't defeated.
    if has_undecided_pin { defeating[attacker] = Turn { stage, first_value: false } }
  }

  // The hubs come last, when their attackers have decided them.
  for hub in hubs {
    accepting[hub] = Turn { stage: 2 * pieces.size }
    defeating[hub] = accepting[hub]
  }

  Agenda.new(layout.by_variable(accepting, defeating))
}

// Returns the hubs, and each member's piece. A piece is what attacks join once the hubs are taken
// away, and they're numbered in the order of their first members.
fn find_hubs(attackers: [List<Size>]) -> (List<Int>, List<Int>) {
  hangs_on = graphs.Graph.of(attackers, (edit graph, others) => {
    for other in others { graph.add(other) }
  })

  circles = hangs_on.strongly_connected_components().labels
  is_hub = List.filled_by(attackers.size, member => {
    attackers[member].count(other => circles[other] != circles[member]) > small_dispute
  })

  links = hangs_on.filter_edges((member, edge) => not is_hub[member] and not is_hub[edge.target])
  hubs = List.filled_by(attackers.size, member => member).filter(member => is_hub[member])
  (hubs, links.connected_components().labels.map(piece => Int(piece)))
}
