// Works out which of the undecided nodes are in a dispute together.

import graph as graphs
import ./attack_graph { AttackGraph }
import ./lists { has_no_repeats }
import ./rules { Label }

// Returns each dispute's nodes. Each undecided node is in one, with the others that attacks link it
// to.
pub fn find_disputes(graph: AttackGraph, labels: [Label]) -> List<List<Size>> {
  proved require labels.size == graph.size()

  claim every node, label in labels {
    if label is :undecided {
      any dispute in result { dispute.has(node) }
    }
  }

  claim every dispute in result {
    has_no_repeats(dispute) and every node in dispute { labels.get(node) == :undecided }
  }

  claim every dispute in result { not dispute.is_empty() and is_closed(graph, labels, dispute) }

  claim every later in 0..result.size {
    every earlier in 0..later {
      every node in result[earlier] { not result[later].has(node) }
    }
  }

  var undecided = List<Size>(), linked = graphs.UnionFind.new()
  for node, label in labels {
    invariant every other in 0..node { labels[other] is not :undecided or undecided.has(other) }
    invariant has_no_repeats(undecided) and every other in undecided { other < node }
    invariant every other in 0..node {
      is_linked(graph, labels, linked, other, graph.attackers[other].size)
    }

    if label is not :undecided { continue }
    undecided.push(node)
    for attacker in graph.attackers[node] {
      if labels[attacker] is :undecided { _ = linked.union(attacker, node) }
    }
  }

  roots = linked.labels(labels.size)
  undecided.group_by(node => roots[node]).values()
}

// The proofs are written in these terms.

// The dispute has all the undecided attackers of its nodes.
pub spec fn is_closed(graph: AttackGraph, labels: [Label], dispute: [Size]) -> Bool {
  labels.size == graph.size() and every node in dispute {
    node < graph.size() and every attacker in graph.attackers[node] {
      labels[attacker] is not :undecided or dispute.has(attacker)
    }
  }
}

// If the node is undecided, it's in one set with those of its first `count` attackers that are too.
spec fn is_linked(
  graph: AttackGraph,
  labels: [Label],
  sets: graphs.UnionFind,
  node: Size,
  count: Int,
) -> Bool {
  labels.size == graph.size()
    and node < graph.size()
    and every at, attacker in graph.attackers[node] {
      if at < count and labels[node] is :undecided and labels[attacker] is :undecided {
        sets.smallest_in_set(attacker) == sets.smallest_in_set(node)
      }
    }
}
