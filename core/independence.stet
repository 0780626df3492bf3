// Proves that disputes are independent, so that only the one that changed has to be checked again.

import ./attack_graph { AttackGraph }
import ./remainder { Dispute, Remainder, end_of }
import ./rules { Label, is_consistent }

// A change within one dispute can't break the rules anywhere else.
pub proof fn others_still_obey(
  remainder: Remainder,
  graph: AttackGraph,
  dispute: Dispute,
  before: [Label],
  after: [Label],
) {
  require remainder.is_of(graph), remainder.disputes.has(dispute), remainder.allows(graph, before)
  require after.size == before.size and every node, label in after {
    if is_in(remainder, dispute, node) { obeys(graph, after, node) } else { label == before[node] }
  }

  claim is_consistent(graph, after)

  attacks_no_other(remainder, graph, dispute)
}

proof fn attacks_no_other(remainder: Remainder, graph: AttackGraph, dispute: Dispute) {
  require remainder.is_of(graph), remainder.disputes.has(dispute)

  claim every node in 0..graph.size() {
    every attacker in graph.attackers[node] {
      if is_in(remainder, dispute, attacker) {
        is_in(remainder, dispute, node) or remainder.default_labels[node] is not :undecided
      }
    }
  }

  at = remainder.disputes.find(dispute) else 0
  run_is_enclosed(remainder, graph, 0, at)
  run_is_enclosed(remainder, graph, at + 1, remainder.disputes.size)
}

// What holds for each dispute holds for those from `first` up to `last`, taken together.
proof fn run_is_enclosed(remainder: Remainder, graph: AttackGraph, first: Int, last: Int) {
  require remainder.is_of(graph), 0 <= first <= last <= remainder.disputes.size
  decreases last

  claim encloses(
    remainder,
    graph,
    end_of(remainder.disputes, first),
    end_of(remainder.disputes, last),
  )

  if first < last {
    run_is_enclosed(remainder, graph, first, last - 1)
    dispute = remainder.disputes[last - 1]
    prove encloses(remainder, graph, dispute.start, dispute.end)
  }
}

// The proofs are written in these terms.

spec fn is_in(remainder: Remainder, dispute: Dispute, node: Int) -> Bool {
  remainder.default_labels.get(node) == :undecided
    and dispute.start <= remainder.slots[node] < dispute.end
}

pub spec fn obeys(graph: AttackGraph, labels: [Label], node: Int) -> Bool {
  labels.size == graph.size() and labels.get(node) == rules.ruling(graph, labels, node)
}

// No node in this range of the remainder has an undecided attacker outside it.
spec fn encloses(remainder: Remainder, graph: AttackGraph, start: Int, end: Int) -> Bool {
  remainder.default_labels.size == graph.size() and every slot, node in remainder.nodes {
    every attacker in graph.attackers[node] {
      if start <= slot < end and remainder.default_labels[attacker] is :undecided {
        start <= remainder.slots[attacker] < end
      }
    }
  }
}
