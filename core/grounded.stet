// Works out the default labels, which the literature calls the grounded labeling.

import ./attack_graph { AttackGraph }
import ./rules { Label }

// `rounds` says when each node was decided. Even rounds accept nodes, and odd rounds defeat them.
pub data Labeling { labels: List<Label>, rounds: List<Size> }

// Accepts the unattacked, defeats whatever they attack, and repeats until nothing changes. A round
// only looks at the targets of the round before it, so the time is linear in the graph's size.
pub fn label_all(graph: AttackGraph) -> Labeling {
  var labeling = Labeling {
    labels: List.filled(graph.size(), Label.undecided),
    rounds: List.filled(graph.size(), 0),
  }

  var answered = List<Size>.filled(graph.size(), 0), round: Size = 0
  var accepted = labeling.accept_unattacked(graph)
  while not accepted.is_empty() {
    defeated = labeling.defeat_targets(graph, accepted, round + 1)
    accepted = labeling.accept_defended(graph, defeated, round + 2, edit answered)
    round += 2
  }

  labeling
}

// This and the next two each run one round, and return the nodes that it decided.
fn Labeling.accept_unattacked(edit self, graph: AttackGraph) -> List<Size> {
  var accepted = List<Size>()
  for node, attackers in graph.attackers {
    if attackers.is_empty() {
      @labels[node] = :accepted
      accepted.push(node)
    }
  }

  accepted
}

fn Labeling.defeat_targets(
  edit self,
  graph: AttackGraph,
  accepted: [Size],
  round: Size,
) -> List<Size> {
  var defeated = List<Size>()
  for attacker in accepted {
    for target in graph.targets[attacker] {
      if @labels[target] is :undecided {
        @labels[target] = :defeated
        @rounds[target] = round
        defeated.push(target)
      }
    }
  }

  defeated
}

// `answered` counts how many of each node's attackers, from the first, are known to be defeated, so
// that a node with many attackers doesn't have them all looked at again in each round.
fn Labeling.accept_defended(
  edit self,
  graph: AttackGraph,
  defeated: [Size],
  round: Size,
  edit answered: [Size],
) -> List<Size> {
  var accepted = List<Size>()
  for attacker in defeated {
    for target in graph.targets[attacker] {
      if @labels[target] is not :undecided { continue }
      answered[target] = skip_defeated(@labels, graph.attackers[target], answered[target])
      if answered[target] == graph.attackers[target].size {
        @labels[target] = :accepted
        @rounds[target] = round
        accepted.push(target)
      }
    }
  }

  accepted
}

// Returns the position of the first attacker from `start` on that isn't defeated, or else the end.
fn skip_defeated(labels: [Label], attackers: [Size], start: Size) -> Size {
  var at = start
  while at < attackers.size and labels[attackers[at]] is :defeated { at += 1 }
  at
}
