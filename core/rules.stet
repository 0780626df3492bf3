// What it means for a labeling to be right.

import ./attack_graph { AttackGraph }

pub type Label = accepted | defeated | undecided

// A node is accepted exactly when all its attackers are defeated, and defeated exactly when an
// accepted node attacks it.
pub spec fn is_consistent(graph: AttackGraph, labels: [Label]) -> Bool {
  labels.size == graph.size() and every node in 0..graph.size() {
    (labels[node] is :accepted)
        == (every attacker in graph.attackers[node] { labels[attacker] is :defeated })
      and (labels[node] is :defeated)
        == (any attacker in graph.attackers[node] { labels[attacker] is :accepted })
  }
}

// Each decision rests only on decisions from earlier rounds, so that none can rest on itself.
pub spec fn is_well_founded(graph: AttackGraph, labels: [Label], rounds: [Size]) -> Bool {
  labels.size == graph.size() and rounds.size == graph.size() and every node in 0..graph.size() {
    match labels[node] {
      :accepted => every attacker in graph.attackers[node] {
        labels[attacker] is :defeated and rounds[attacker] < rounds[node]
      }
      :defeated => any attacker in graph.attackers[node] {
        labels[attacker] is :accepted and rounds[attacker] < rounds[node]
      }
      :undecided => true
    }
  }
}

// `more` keeps every decision of `less`.
pub spec fn extends(more: [Label], less: [Label]) -> Bool {
  more.size == less.size
    and every node, label in less { label is :undecided or more[node] == label }
}

// No other consistent labeling takes this one further.
pub spec fn is_maximal(graph: AttackGraph, labels: [Label]) -> Bool {
  every other: List<Label> {
    if is_consistent(graph, other) and extends(other, labels) { other == labels }
  }
}

// Every consistent labeling keeps the decisions that are well founded.
pub proof fn founded_decisions_stand(
  graph: AttackGraph,
  founded: [Label],
  rounds: [Size],
  labels: [Label],
) {
  require is_well_founded(graph, founded, rounds), is_consistent(graph, labels)

  claim extends(labels, founded)

  prove every node in 0..graph.size() {
    founded[node] is :undecided or labels[node] == founded[node]
  } by {
    founded_decision_stands(graph, founded, rounds, labels, node)
  }
}

proof fn founded_decision_stands(
  graph: AttackGraph,
  founded: [Label],
  rounds: [Size],
  labels: [Label],
  node: Size,
) {
  require is_well_founded(graph, founded, rounds), is_consistent(graph, labels), node < graph.size()
  decreases rounds[node]

  claim founded[node] is :undecided or labels[node] == founded[node]

  prove every attacker in graph.attackers[node] {
    if rounds[attacker] < rounds[node] {
      founded[attacker] is :undecided or labels[attacker] == founded[attacker]
    }
  } by {
    founded_decision_stands(graph, founded, rounds, labels, attacker)
  }
}
