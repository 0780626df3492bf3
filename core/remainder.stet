// The nodes that the default labeling leaves undecided, grouped into disputes. No attack runs
// between two disputes, so each can be settled without regard to the others.

import graph as graphs
import ./attack_graph { AttackGraph }
import ./rules { Label }

pub type Remainder {
  pub readonly default_labels: List<Label>,
  pub readonly nodes: List<Size>,  // The undecided nodes, one dispute after another.
  pub readonly disputes: List<Dispute>,
  pub readonly slots: List<Size>,  // For an undecided node, its position in `nodes`.
}

// A range of the remainder's nodes.
pub data Dispute { start: Size, end: Size }

pub fn Remainder.new(graph: AttackGraph, take default_labels: List<Label>) -> Remainder {
  var undecided = List<Size>(), linked = graphs.UnionFind.new()
  for node, label in default_labels {
    if label is not :undecided { continue }
    undecided.push(node)
    for attacker in graph.attackers[node] {
      if default_labels[attacker] is :undecided { _ = linked.union(attacker, node) }
    }
  }

  var nodes = List<Size>(), disputes = List<Dispute>()
  for _, members in undecided.group_by(node => linked.find(node)) {
    disputes.push(Dispute { start: nodes.size, end: nodes.size + members.size })
    nodes.extend(members)
  }

  var slots = List<Size>.filled(default_labels.size, 0)
  for slot, node in nodes { slots[node] = slot }
  Remainder { default_labels, nodes, disputes, slots }
}

// A node's label, if each of the remainder's nodes gets the outcome in its slot.
pub fn Remainder.label(self, node: Size, outcomes: [Label]) -> Label {
  if @default_labels[node] is :undecided { outcomes[@slots[node]] } else { @default_labels[node] }
}
