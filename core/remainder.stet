// The nodes that the default labeling leaves undecided, split into disputes. No attack runs
// between two disputes, so each can be settled without regard to the others.

import ./attack_graph { AttackGraph }
import ./disputes { find_disputes, is_closed }
import ./lists { has_no_repeats }
import ./rules { Label, extends, is_consistent }

pub type Remainder {
  pub readonly default_labels: List<Label>,
  pub readonly nodes: List<Size>,  // The undecided nodes, one dispute after another.
  pub readonly disputes: List<Dispute>,
  pub readonly slots: List<Size>,  // For an undecided node, its position in `nodes`.
}
  claim @slots.size == @default_labels.size
  claim every slot, node in @nodes {
    node < @default_labels.size and @default_labels[node] is :undecided and @slots[node] == slot
  }
  claim every node, label in @default_labels {
    if label is :undecided { @slots[node] < @nodes.size and @nodes[@slots[node]] == node }
  }
  // The disputes cover the nodes, from end to end.
  claim every at, dispute in @disputes {
    dispute.start == end_of(@disputes, at) and dispute.start < dispute.end <= @nodes.size
  }
  claim end_of(@disputes, @disputes.size) == @nodes.size

// A range of the remainder's slots. Its members are the nodes in them, numbered from 0.
pub data Dispute { start: Size, end: Size }

pub fn Dispute.size(self) -> Int { @end - @start }

pub fn Remainder.new(graph: AttackGraph, take default_labels: List<Label>) -> Remainder {
  proved require default_labels.size == graph.size()

  claim result.default_labels == old default_labels
  claim result.is_split_well(graph)

  node_lists = find_disputes(graph, default_labels)
  var nodes = List<Size>(), disputes = List<Dispute>()
  for at, dispute_nodes in node_lists {
    invariant every done, dispute in disputes {
      dispute.start == end_of(disputes, done)
        and dispute.start < dispute.end <= nodes.size
        and nodes[dispute.start..dispute.end] == node_lists[done]
    }

    invariant has_no_repeats(nodes)
    invariant every node in nodes {
      any done in 0..at { node_lists[done].has(node) }
    }

    disputes.push(Dispute { start: nodes.size, end: nodes.size + dispute_nodes.size })
    nodes.extend(dispute_nodes)
  }

  var slots = List<Size>.filled(default_labels.size, 0)
  for slot, node in nodes {
    invariant every done in 0..slot { slots[nodes[done]] == done }

    slots[node] = slot
  }

  Remainder { default_labels, nodes, disputes, slots }
}

// A node's label, if each of the remainder's nodes gets the outcome in its slot.
pub fn Remainder.label(self, node: Size, outcomes: [Label]) -> Label {
  if @default_labels[node] is :undecided { outcomes[@slots[node]] } else { @default_labels[node] }
}

// The position of an undecided node's dispute.
pub fn Remainder.dispute_of(self, node: Size) -> Size {
  @disputes.partition_point(dispute => dispute.end <= @slots[node])
}

// All the disputes, taken as one.
pub fn Remainder.whole(self) -> Dispute { Dispute { start: 0, end: @nodes.size } }

// The node of each of the dispute's members.
pub fn Remainder.nodes_of(self, dispute: Dispute) -> [Size] { @nodes[dispute.start..dispute.end] }

pub fn Remainder.member_of(self, dispute: Dispute, node: Size) -> Size {
  require @default_labels[node] is :undecided
  require dispute.start <= @slots[node] < dispute.end

  @slots[node] - dispute.start
}

pub fn Remainder.members_of(self, dispute: Dispute, nodes: [Size]) -> List<Size> {
  claim result.size == nodes.size and every at, member in result {
    dispute.start + member < dispute.end and @nodes.get(dispute.start + member) == nodes[at]
  }

  nodes.map(node => @member_of(dispute, node))
}

// The proofs are written in these terms.

// Every node's label, if each of the remainder's nodes gets the outcome in its slot.
pub spec fn Remainder.labels(self, outcomes: [Label]) -> [Label] {
  range_list(0, @default_labels.size).map(node => {
    if @default_labels[node] is :undecided {
      outcomes.get(@slots[node]) else :undecided
    } else {
      @default_labels[node]
    }
  })
}

// The default labels obey both rules in this graph, and none of its attacks joins two disputes.
pub spec fn Remainder.is_of(self, graph: AttackGraph) -> Bool {
  is_consistent(graph, @default_labels) and @is_split_well(graph)
}

// No attack runs between two disputes.
pub spec fn Remainder.is_split_well(self, graph: AttackGraph) -> Bool {
  every dispute in @disputes { is_closed(graph, @default_labels, @nodes_of(dispute)) }
}

// Where the first `count` disputes end.
pub spec fn end_of(disputes: [Dispute], count: Int) -> Int { disputes.get(count - 1)?.end else 0 }

// These labels obey both rules, and overturn nothing that was decided by default.
pub spec fn Remainder.allows(self, graph: AttackGraph, labels: [Label]) -> Bool {
  is_consistent(graph, labels) and extends(labels, @default_labels)
}

// The labels of one dispute's members.
pub spec fn Remainder.way_in(self, labels: [Label], dispute: Dispute) -> [Label] {
  opaque

  claim result.size == max(dispute.end - dispute.start, 0)
  claim every member, label in result {
    label == (labels.get(@nodes.get(dispute.start + member) else 0) else :undecided)
  }

  range_list(dispute.start, dispute.end)
    .map(slot => labels.get(@nodes.get(slot) else 0) else :undecided)
}

pub spec fn Remainder.ways_in(self, labels: [Label]) -> [List<Label>] {
  @disputes.map(dispute => @way_in(labels, dispute))
}
