// What it means for a labeling to be right.

import ./attack_graph { AttackGraph }

pub type Label = accepted | defeated | undecided

// A node is accepted exactly when all its attackers are defeated, and defeated exactly when an
// accepted node attacks it.
pub spec fn is_consistent(graph: AttackGraph, labels: [Label]) -> Bool {
  labels.size == graph.size() and every node in 0..graph.size() {
    (labels[node] is :accepted)
        == (every attacker in graph.attackers[node] { labels[attacker] is :defeated })
      and (labels[node] is :defeated)
        == (any attacker in graph.attackers[node] { labels[attacker] is :accepted })
  }
}

// Each decision rests only on decisions from earlier rounds, so that none can rest on itself.
pub spec fn is_well_founded(graph: AttackGraph, labels: [Label], rounds: [Size]) -> Bool {
  labels.size == graph.size() and rounds.size == graph.size() and every node in 0..graph.size() {
    match labels[node] {
      :accepted => every attacker in graph.attackers[node] {
        labels[attacker] is :defeated and rounds[attacker] < rounds[node]
      }
      :defeated => any attacker in graph.attackers[node] {
        labels[attacker] is :accepted and rounds[attacker] < rounds[node]
      }
      :undecided => true
    }
  }
}

// `more` keeps every decision of `less`.
pub spec fn extends(more: [Label], less: [Label]) -> Bool {
  more.size == less.size
    and every node, label in less { label is :undecided or more[node] == label }
}

// No other consistent labeling takes this one further.
pub spec fn is_maximal(graph: AttackGraph, labels: [Label]) -> Bool {
  every other: List<Label> {
    if is_consistent(graph, other) and extends(other, labels) { other == labels }
  }
}

// Every consistent labeling keeps the decisions that are well founded.
pub proof fn founded_decisions_stand(
  graph: AttackGraph,
  founded: [Label],
  rounds: [Size],
  labels: [Label],
) {
  require is_well_founded(graph, founded, rounds), is_consistent(graph, labels)

  claim extends(labels, founded)

  prove every node in 0..graph.size() {
    founded[node] is :undecided or labels[node] == founded[node]
  } by {
    founded_decision_stands(graph, founded, rounds, labels, node)
  }
}

proof fn founded_decision_stands(
  graph: AttackGraph,
  founded: [Label],
  rounds: [Size],
  labels: [Label],
  node: Size,
) {
  require is_well_founded(graph, founded, rounds), is_consistent(graph, labels), node < graph.size()
  decreases rounds[node]

  claim founded[node] is :undecided or labels[node] == founded[node]

  prove every attacker in graph.attackers[node] {
    if rounds[attacker] < rounds[node] {
      founded[attacker] is :undecided or labels[attacker] == founded[attacker]
    }
  } by {
    founded_decision_stands(graph, founded, rounds, labels, attacker)
  }
}

// Each decision has its reason, though some that follow may not have been made.
spec fn is_admissible(graph: AttackGraph, labels: [Label]) -> Bool {
  labels.size == graph.size() and every node in 0..graph.size() {
    labels[node] is :undecided or labels[node] == ruling(graph, labels, node)
  }
}

// The label that the two rules give a node, from the labels of its attackers.
pub spec fn ruling(graph: AttackGraph, labels: [Label], node: Int) -> Label {
  attackers = graph.attackers.get(node) else []
  if every attacker in attackers { labels.get(attacker) == :defeated } { return :accepted }
  if any attacker in attackers { labels.get(attacker) == :accepted } {
    :defeated
  } else {
    :undecided
  }
}

// One of the alliance's nodes attacks this one.
pub spec fn is_answered_by(graph: AttackGraph, node: Int, alliance: [Size]) -> Bool {
  0 <= node < graph.size() and any ally in alliance { graph.attackers[node].has(ally) }
}

// No ally is defeated or is attacked by another, and each attacker of one is defeated or answered.
pub spec fn holds_its_own(graph: AttackGraph, labels: [Label], alliance: [Size]) -> Bool {
  labels.size == graph.size() and every ally in alliance {
    ally < graph.size()
      and labels[ally] is not :defeated
      and not is_answered_by(graph, ally, alliance)
      and every attacker in graph.attackers[ally] {
        labels[attacker] is :defeated or is_answered_by(graph, attacker, alliance)
      }
  }
}

// A maximal labeling accepts each alliance that holds its own in it.
pub proof fn maximal_accepts(graph: AttackGraph, labels: [Label], alliance: [Size]) {
  require is_consistent(graph, labels), is_maximal(graph, labels)
  require holds_its_own(graph, labels, alliance)

  claim every ally in alliance { labels[ally] is :accepted }

  more = range_list(0, graph.size()).map(node => {
    if alliance.has(node) {
      Label.accepted
    } else if is_answered_by(graph, node, alliance) {
      :defeated
    } else {
      labels[node]
    }
  })

  prove extends(more, labels)
  prove is_admissible(graph, more)
  nothing_goes_past_maximal(graph, labels, more)
}

// Making the decisions that follow, one at a time, ends in a consistent labeling.
proof fn nothing_goes_past_maximal(graph: AttackGraph, labels: [Label], more: [Label]) {
  require is_maximal(graph, labels), is_admissible(graph, more), extends(more, labels)
  decreases more.count(label => label is :undecided)

  claim more == labels

  if range_list(0, more.size).find_where(at => more[at] != ruling(graph, more, at)) is some(node) {
    further = more[..node] + [ruling(graph, more, node)] + more[node + 1..]
    nothing_goes_past_maximal(graph, labels, further)
  }
}

// Some maximal labeling takes any consistent one as far as it can go.
pub proof fn extends_to_maximal(graph: AttackGraph, labels: [Label]) {
  require is_consistent(graph, labels)
  decreases labels.count(label => label is :undecided)

  claim any more: List<Label> {
    is_consistent(graph, more) and is_maximal(graph, more) and extends(more, labels)
  }

  prove every other: List<Label> {
    if is_consistent(graph, other) and extends(other, labels) and other != labels {
      any more: List<Label> {
        is_consistent(graph, more) and is_maximal(graph, more) and extends(more, labels)
      }
    }
  } by {
    extends_to_maximal(graph, other)
  }
}
