// Checks a search's answer. It trusts nothing about the search.

import ./attack_graph { AttackGraph }
import ./independence { is_in, obeys, others_still_obey }
import ./remainder { Dispute, Remainder }
import ./rules { Label, is_consistent }

// Checks both rules for each of the remainder's nodes.
pub fn is_settled_by(remainder: Remainder, graph: AttackGraph, outcomes: [Label]) -> Bool {
  proved require is_consistent(graph, remainder.default_labels)

  claim if result {
    outcomes.size == remainder.nodes.size and is_consistent(graph, remainder.labels(outcomes))
  }

  outcomes.size == remainder.nodes.size
    and remainder.nodes.all(node => obeys_rules(remainder, graph, node, outcomes))
}

// Settles one dispute in another way, and panics if that breaks the rules. No other dispute is
// affected, so none is checked again.
pub fn replace_way(
  remainder: Remainder,
  graph: AttackGraph,
  dispute: Dispute,
  way: [Label],
  edit outcomes: [Label],
) {
  proved require remainder.is_of(graph) and remainder.disputes.has(dispute)
  proved require outcomes.size == remainder.nodes.size
    and is_consistent(graph, remainder.labels(outcomes))

  claim is_consistent(graph, remainder.labels(outcomes))
  claim every label in outcomes { way.has(label) or (old outcomes).has(label) }

  outcomes[dispute.start..dispute.end].copy_from(way)
  if not remainder.nodes_of(dispute).all(node => obeys_rules(remainder, graph, node, outcomes)) {
    panic("the search broke the rules")
  }

  prove every node in 0..graph.size() {
    is_in(remainder, dispute, node)
      or remainder.labels(outcomes)[node] == remainder.labels(old outcomes)[node]
  }

  prove every node in remainder.nodes_of(dispute) { obeys(graph, remainder.labels(outcomes), node) }
  prove every node in 0..graph.size() {
    if is_in(remainder, dispute, node) {
      remainder.nodes_of(dispute)[remainder.slots[node] - dispute.start] == node
    }
  }

  proof others_still_obey(
    remainder,
    graph,
    dispute,
    remainder.labels(old outcomes),
    remainder.labels(outcomes),
  )
}

fn obeys_rules(remainder: Remainder, graph: AttackGraph, node: Size, outcomes: [Label]) -> Bool {
  attackers = graph.attackers[node]
  all_defeated = attackers.all(attacker => remainder.label(attacker, outcomes) is :defeated)
  any_accepted = attackers.any(attacker => remainder.label(attacker, outcomes) is :accepted)
  label = remainder.label(node, outcomes)
  (label is :accepted) == all_defeated and (label is :defeated) == any_accepted
}
