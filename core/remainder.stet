// The nodes that the default labeling leaves undecided, grouped into disputes. No attack runs
// between two disputes, so each can be settled without regard to the others.

import graph as graphs
import ./attack_graph { AttackGraph }
import ./rules { Label, extends, is_consistent }

pub type Remainder {
  pub readonly default_labels: List<Label>,
  pub readonly nodes: List<Size>,  // The undecided nodes, one dispute after another.
  pub readonly disputes: List<Dispute>,
  pub readonly slots: List<Size>,  // For an undecided node, its position in `nodes`.
}
  claim @slots.size == @default_labels.size
  claim every slot, node in @nodes {
    node < @default_labels.size and @default_labels[node] is :undecided and @slots[node] == slot
  }
  claim every node, label in @default_labels {
    if label is :undecided { @slots[node] < @nodes.size and @nodes[@slots[node]] == node }
  }
  // The disputes cover the nodes, from end to end.
  claim every at, dispute in @disputes {
    dispute.start == end_of(@disputes, at) and dispute.start < dispute.end <= @nodes.size
  }
  claim end_of(@disputes, @disputes.size) == @nodes.size

// A range of the remainder's slots. Its members are the nodes in them, numbered from 0.
pub data Dispute { start: Size, end: Size }

pub fn Dispute.size(self) -> Int { @end - @start }

pub fn Remainder.new(graph: AttackGraph, take default_labels: List<Label>) -> Remainder {
  proved require default_labels.size == graph.size()

  claim result.default_labels == old default_labels
  claim result.is_split_well(graph)

  groups = group_undecided(graph, default_labels)
  var nodes = List<Size>(), disputes = List<Dispute>()
  for at, members in groups {
    invariant every done, dispute in disputes {
      dispute.start == end_of(disputes, done)
        and dispute.start < dispute.end <= nodes.size
        and nodes[dispute.start..dispute.end] == groups[done]
    }

    invariant has_no_repeats(nodes)
    invariant every node in nodes {
      any done in 0..at { groups[done].has(node) }
    }

    disputes.push(Dispute { start: nodes.size, end: nodes.size + members.size })
    nodes.extend(members)
  }

  var slots = List<Size>.filled(default_labels.size, 0)
  for slot, node in nodes {
    invariant every done in 0..slot { slots[nodes[done]] == done }

    slots[node] = slot
  }

  Remainder { default_labels, nodes, disputes, slots }
}

// Puts each undecided node in one group, with the others that attacks link it to.
fn group_undecided(graph: AttackGraph, labels: [Label]) -> List<List<Size>> {
  proved require labels.size == graph.size()

  claim every node, label in labels {
    if label is :undecided {
      any group in result { group.has(node) }
    }
  }

  claim every group in result {
    has_no_repeats(group) and every node in group { labels.get(node) == :undecided }
  }

  claim every group in result { not group.is_empty() and is_closed(graph, labels, group) }

  claim every later in 0..result.size {
    every earlier in 0..later {
      every node in result[earlier] { not result[later].has(node) }
    }
  }

  var undecided = List<Size>(), linked = graphs.UnionFind.new()
  for node, label in labels {
    invariant every other in 0..node { labels[other] is not :undecided or undecided.has(other) }
    invariant has_no_repeats(undecided) and every other in undecided { other < node }
    invariant every other in 0..node {
      is_linked(graph, labels, linked, other, graph.attackers[other].size)
    }

    if label is not :undecided { continue }
    undecided.push(node)
    for attacker in graph.attackers[node] {
      if labels[attacker] is :undecided { _ = linked.union(attacker, node) }
    }
  }

  roots = linked.labels(labels.size)
  undecided.group_by(node => roots[node]).values()
}

// A node's label, if each of the remainder's nodes gets the outcome in its slot.
pub fn Remainder.label(self, node: Size, outcomes: [Label]) -> Label {
  if @default_labels[node] is :undecided { outcomes[@slots[node]] } else { @default_labels[node] }
}

// The position of an undecided node's dispute.
pub fn Remainder.dispute_of(self, node: Size) -> Size {
  @disputes.partition_point(dispute => dispute.end <= @slots[node])
}

// The node of each of the dispute's members.
pub fn Remainder.nodes_of(self, dispute: Dispute) -> [Size] { @nodes[dispute.start..dispute.end] }

pub fn Remainder.member_of(self, dispute: Dispute, node: Size) -> Size {
  require @default_labels[node] is :undecided
  require dispute.start <= @slots[node] < dispute.end

  @slots[node] - dispute.start
}

pub fn Remainder.members_of(self, dispute: Dispute, nodes: [Size]) -> List<Size> {
  claim result.size == nodes.size and every at, member in result {
    dispute.start + member < dispute.end and @nodes.get(dispute.start + member) == nodes[at]
  }

  nodes.map(node => @member_of(dispute, node))
}

// Checks both rules for each of the remainder's nodes. It trusts nothing about the search.
pub fn Remainder.is_settled_by(self, graph: AttackGraph, outcomes: [Label]) -> Bool {
  proved require is_consistent(graph, @default_labels)

  claim if result {
    outcomes.size == @nodes.size and is_consistent(graph, @labels(outcomes))
  }

  outcomes.size == @nodes.size and @nodes.all(node => @obeys_rules(graph, node, outcomes))
}

// Settles one dispute in another way, and panics if that breaks the rules. No other dispute is
// affected, so none is checked again.
pub fn Remainder.replace_way(
  self,
  graph: AttackGraph,
  dispute: Dispute,
  way: [Label],
  edit outcomes: [Label],
) {
  proved require @is_of(graph) and @disputes.has(dispute)
  proved require outcomes.size == @nodes.size and is_consistent(graph, @labels(outcomes))

  claim is_consistent(graph, @labels(outcomes))
  claim every label in outcomes { way.has(label) or (old outcomes).has(label) }

  outcomes[dispute.start..dispute.end].copy_from(way)
  if not @nodes_of(dispute).all(node => @obeys_rules(graph, node, outcomes)) {
    panic("the search broke the rules")
  }

  prove every node in 0..graph.size() {
    @is_in(dispute, node) or @labels(outcomes)[node] == @labels(old outcomes)[node]
  }

  prove every node in @nodes_of(dispute) { obeys(graph, @labels(outcomes), node) }
  prove every node in 0..graph.size() {
    if @is_in(dispute, node) { @nodes_of(dispute)[@slots[node] - dispute.start] == node }
  }

  proof others_still_obey(self, graph, dispute, @labels(old outcomes), @labels(outcomes))
}

fn Remainder.obeys_rules(self, graph: AttackGraph, node: Size, outcomes: [Label]) -> Bool {
  attackers = graph.attackers[node]
  all_defeated = attackers.all(attacker => @label(attacker, outcomes) is :defeated)
  any_accepted = attackers.any(attacker => @label(attacker, outcomes) is :accepted)
  label = @label(node, outcomes)
  (label is :accepted) == all_defeated and (label is :defeated) == any_accepted
}

pub spec fn Remainder.labels(self, outcomes: [Label]) -> [Label] {
  range_list(0, @default_labels.size).map(node => {
    if @default_labels[node] is :undecided {
      outcomes.get(@slots[node]) else :undecided
    } else {
      @default_labels[node]
    }
  })
}

pub spec fn has_no_repeats<T: Exact + Equal>(items: [T]) -> Bool {
  every later in 0..items.size {
    every earlier in 0..later { items[earlier] != items[later] }
  }
}

pub spec fn Remainder.is_of(self, graph: AttackGraph) -> Bool {
  is_consistent(graph, @default_labels) and @is_split_well(graph)
}

// No attack runs between two disputes.
pub spec fn Remainder.is_split_well(self, graph: AttackGraph) -> Bool {
  every dispute in @disputes { is_closed(graph, @default_labels, @nodes_of(dispute)) }
}

spec fn Remainder.is_in(self, dispute: Dispute, node: Int) -> Bool {
  @default_labels.get(node) == :undecided and dispute.start <= @slots[node] < dispute.end
}

// No node in this range of the remainder has an undecided attacker outside it.
spec fn Remainder.encloses(self, graph: AttackGraph, start: Int, end: Int) -> Bool {
  @default_labels.size == graph.size() and every slot, node in @nodes {
    every attacker in graph.attackers[node] {
      if start <= slot < end and @default_labels[attacker] is :undecided {
        start <= @slots[attacker] < end
      }
    }
  }
}

spec fn obeys(graph: AttackGraph, labels: [Label], node: Int) -> Bool {
  labels.size == graph.size() and labels.get(node) == rules.ruling(graph, labels, node)
}

// A change within one dispute can't break the rules anywhere else.
proof fn others_still_obey(
  remainder: Remainder,
  graph: AttackGraph,
  dispute: Dispute,
  before: [Label],
  after: [Label],
) {
  require remainder.is_of(graph), remainder.disputes.has(dispute), remainder.allows(graph, before)
  require after.size == before.size and every node, label in after {
    if remainder.is_in(dispute, node) { obeys(graph, after, node) } else { label == before[node] }
  }

  claim is_consistent(graph, after)

  attacks_no_other(remainder, graph, dispute)
}

proof fn attacks_no_other(remainder: Remainder, graph: AttackGraph, dispute: Dispute) {
  require remainder.is_of(graph), remainder.disputes.has(dispute)

  claim every node in 0..graph.size() {
    every attacker in graph.attackers[node] {
      if remainder.is_in(dispute, attacker) {
        remainder.is_in(dispute, node) or remainder.default_labels[node] is not :undecided
      }
    }
  }

  at = remainder.disputes.find(dispute) else 0
  run_is_enclosed(remainder, graph, 0, at)
  run_is_enclosed(remainder, graph, at + 1, remainder.disputes.size)
}

// What holds for each dispute holds for those from `first` up to `last`, taken together.
proof fn run_is_enclosed(remainder: Remainder, graph: AttackGraph, first: Int, last: Int) {
  require remainder.is_of(graph), 0 <= first <= last <= remainder.disputes.size
  decreases last

  claim remainder.encloses(
    graph,
    end_of(remainder.disputes, first),
    end_of(remainder.disputes, last),
  )

  if first < last {
    run_is_enclosed(remainder, graph, first, last - 1)
    dispute = remainder.disputes[last - 1]
    prove remainder.encloses(graph, dispute.start, dispute.end)
  }
}

// The group has all the undecided attackers of its members.
spec fn is_closed(graph: AttackGraph, labels: [Label], group: [Size]) -> Bool {
  labels.size == graph.size() and every node in group {
    node < graph.size() and every attacker in graph.attackers[node] {
      labels[attacker] is not :undecided or group.has(attacker)
    }
  }
}

// If the node is undecided, it's in one set with those of its first `count` attackers that are too.
spec fn is_linked(
  graph: AttackGraph,
  labels: [Label],
  sets: graphs.UnionFind,
  node: Size,
  count: Int,
) -> Bool {
  labels.size == graph.size()
    and node < graph.size()
    and every at, attacker in graph.attackers[node] {
      if at < count and labels[node] is :undecided and labels[attacker] is :undecided {
        sets.smallest_in_set(attacker) == sets.smallest_in_set(node)
      }
    }
}

// Where the first `count` disputes end.
pub spec fn end_of(disputes: [Dispute], count: Int) -> Int { disputes.get(count - 1)?.end else 0 }

// These labels obey both rules, and overturn nothing that was decided by default.
pub spec fn Remainder.allows(self, graph: AttackGraph, labels: [Label]) -> Bool {
  is_consistent(graph, labels) and extends(labels, @default_labels)
}

// The labels of one dispute's members.
pub spec fn Remainder.way_in(self, labels: [Label], dispute: Dispute) -> [Label] {
  opaque

  claim result.size == max(dispute.end - dispute.start, 0)
  claim every member, label in result {
    label == (labels.get(@nodes.get(dispute.start + member) else 0) else :undecided)
  }

  range_list(dispute.start, dispute.end)
    .map(slot => labels.get(@nodes.get(slot) else 0) else :undecided)
}

pub spec fn Remainder.ways_in(self, labels: [Label]) -> [List<Label>] {
  @disputes.map(dispute => @way_in(labels, dispute))
}

pub spec fn Remainder.whole(self) -> Dispute { Dispute { start: 0, end: @nodes.size } }
