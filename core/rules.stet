// What it means for a labeling to be right.

import ./attack_graph { AttackGraph }

pub type Label = accepted | defeated | undecided

// A node is accepted exactly when all its attackers are defeated, and defeated exactly when an
// accepted node attacks it.
pub spec fn is_consistent(graph: AttackGraph, labels: [Label]) -> Bool {
  labels.size == graph.size() and every node in 0..graph.size() {
    (labels[node] is :accepted)
        == (every attacker in graph.attackers[node] { labels[attacker] is :defeated })
      and (labels[node] is :defeated)
        == (any attacker in graph.attackers[node] { labels[attacker] is :accepted })
  }
}

// Each decision rests only on decisions from earlier rounds, so that none can rest on itself.
pub spec fn is_well_founded(graph: AttackGraph, labels: [Label], rounds: [Size]) -> Bool {
  labels.size == graph.size() and rounds.size == graph.size() and every node in 0..graph.size() {
    match labels[node] {
      :accepted => every attacker in graph.attackers[node] {
        labels[attacker] is :defeated and rounds[attacker] < rounds[node]
      }
      :defeated => any attacker in graph.attackers[node] {
        labels[attacker] is :accepted and rounds[attacker] < rounds[node]
      }
      :undecided => true
    }
  }
}

// `more` keeps every decision of `less`.
pub spec fn extends(more: [Label], less: [Label]) -> Bool {
  more.size == less.size
    and every node, label in less { label is :undecided or more[node] == label }
}
