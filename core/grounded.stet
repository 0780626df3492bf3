// Works out the default labels, which the literature calls the grounded labeling.

import ./attack_graph { AttackGraph }
import ./rules { Label, is_consistent, is_well_founded }

// `rounds` says when each node was decided. Even rounds accept nodes, and odd rounds defeat them.
pub data Labeling { labels: List<Label>, rounds: List<Size> }

// Accepts the unattacked, defeats whatever they attack, and repeats until nothing changes. A round
// only looks at the targets of the round before it, so the time is linear in the graph's size.
pub fn label_all(graph: AttackGraph) -> Labeling {
  claim is_consistent(graph, result.labels)
  claim is_well_founded(graph, result.labels, result.rounds)
  claim terminates

  var labeling = Labeling {
    labels: List.filled(graph.size(), Label.undecided),
    rounds: List.filled(graph.size(), 0),
  }

  var answered = List<Size>.filled(graph.size(), 0), round: Size = 0
  var accepted = labeling.accept_unattacked(graph)
  while not accepted.is_empty() {
    // All that's decided is sound, and all that could be decided next follows from `accepted`. So
    // once that's empty, the labels are final.
    invariant labeling.is_sound(graph, round) and labeling.decided(accepted, :accepted, round)
    invariant labeling.has_defeated_all(graph, accepted) and labeling.has_accepted_all(graph, [])
    invariant round <= 2 * (graph.size() - labeling.undecided_count() - accepted.size)
    decreases labeling.undecided_count() + accepted.size

    defeated = labeling.defeat_targets(graph, accepted, round + 1)
    accepted = labeling.accept_defended(graph, defeated, round + 2, edit answered)
    round += 2
  }

  labeling
}

// This and the next two each run one round, and return the nodes that it decided.
fn Labeling.accept_unattacked(edit self, graph: AttackGraph) -> List<Size> {
  proved require @labels.size == graph.size() and @rounds.size == graph.size()
  proved require every node in 0..graph.size() {
    @labels[node] is :undecided and @rounds[node] == 0
  }

  claim @is_sound(graph, 0) and @decided(result, :accepted, 0)
  claim @has_defeated_all(graph, result) and @has_accepted_all(graph, [])
  claim @undecided_count() + result.size <= graph.size()

  var accepted = List<Size>()
  for node, attackers in graph.attackers {
    if attackers.is_empty() {
      @labels[node] = :accepted
      accepted.push(node)
    }
  }

  accepted
}

fn Labeling.defeat_targets(
  edit self,
  graph: AttackGraph,
  accepted: [Size],
  round: Size,
) -> List<Size> {
  proved require @is_sound(graph, round - 1) and @decided(accepted, :accepted, round - 1)
  proved require @has_defeated_all(graph, accepted) and @has_accepted_all(graph, [])

  claim @is_sound(graph, round) and @decided(result, :defeated, round)
  claim @has_defeated_all(graph, []) and @has_accepted_all(graph, result)
  claim @only_added(old self, result, :defeated)

  var defeated = List<Size>()
  for done, attacker in accepted {
    invariant @is_sound(graph, round) and @decided(defeated, :defeated, round)
    invariant @only_added(old self, defeated, :defeated)
    invariant every i in 0..done {
      every node in graph.targets[accepted[i]] { @labels[node] is not :undecided }
    }

    for at, target in graph.targets[attacker] {
      invariant @is_sound(graph, round) and @decided(defeated, :defeated, round)
      invariant @only_added(old self, defeated, :defeated)
      invariant every i in 0..done {
        every node in graph.targets[accepted[i]] { @labels[node] is not :undecided }
      }

      invariant every i in 0..at { @labels[graph.targets[attacker][i]] is not :undecided }

      if @labels[target] is :undecided {
        @labels[target] = :defeated
        @rounds[target] = round
        defeated.push(target)
      }
    }
  }

  defeated
}

// `answered` counts how many of each node's attackers, from the first, are known to be defeated, so
// that a node with many attackers doesn't have them all looked at again in each round.
fn Labeling.accept_defended(
  edit self,
  graph: AttackGraph,
  defeated: [Size],
  round: Size,
  edit answered: [Size],
) -> List<Size> {
  proved require @is_sound(graph, round - 1) and @decided(defeated, :defeated, round - 1)
  proved require @has_defeated_all(graph, []) and @has_accepted_all(graph, defeated)
  proved require @has_answered(graph, answered)

  claim @is_sound(graph, round) and @decided(result, :accepted, round)
  claim @has_defeated_all(graph, result) and @has_accepted_all(graph, [])
  claim @only_added(old self, result, :accepted) and @has_answered(graph, answered)

  var accepted = List<Size>()
  for done, attacker in defeated {
    invariant @only_added(old self, accepted, :accepted) and @has_answered(graph, answered)
    invariant every i in 0..done {
      every node in graph.targets[defeated[i]] { @is_up_to_date(graph, node) }
    }

    for at, target in graph.targets[attacker] {
      invariant @is_sound(graph, round) and @decided(accepted, :accepted, round)
      invariant @only_added(old self, accepted, :accepted) and @has_answered(graph, answered)
      invariant every i in 0..done {
        every node in graph.targets[defeated[i]] { @is_up_to_date(graph, node) }
      }

      invariant every i in 0..at { @is_up_to_date(graph, graph.targets[attacker][i]) }

      if @labels[target] is not :undecided { continue }
      answered[target] = skip_defeated(@labels, graph.attackers[target], answered[target])
      if answered[target] == graph.attackers[target].size {
        @labels[target] = :accepted
        @rounds[target] = round
        accepted.push(target)
      }
    }
  }

  accepted
}

// Returns the position of the first attacker from `start` on that isn't defeated, or else the end.
fn skip_defeated(labels: [Label], attackers: [Size], start: Size) -> Size {
  proved require start <= attackers.size and every attacker in attackers { attacker < labels.size }

  claim start <= result <= attackers.size
  claim every i in start..result { labels[attackers[i]] is :defeated }
  claim result == attackers.size or labels[attackers[result]] is not :defeated

  var at = start
  while at < attackers.size and labels[attackers[at]] is :defeated { at += 1 }
  at
}

// The proofs above are written in these terms.

// The decisions so far are well founded, and none is from after `round`.
spec fn Labeling.is_sound(self, graph: AttackGraph, round: Int) -> Bool {
  is_well_founded(graph, @labels, @rounds)
    and every node in 0..graph.size() { @rounds[node] <= round }
}

spec fn Labeling.decided(self, nodes: [Size], label: Label, round: Int) -> Bool {
  every node in nodes {
    node < @labels.size
      and node < @rounds.size
      and @labels[node] == label
      and @rounds[node] == round
  }
}

// No node is waiting to be defeated, unless it's by one of the `newly_accepted`.
spec fn Labeling.has_defeated_all(self, graph: AttackGraph, newly_accepted: [Size]) -> Bool {
  @labels.size == graph.size() and every node in 0..graph.size() {
    if @labels[node] is :undecided {
      every attacker in graph.attackers[node] {
        @labels[attacker] is not :accepted or newly_accepted.has(attacker)
      }
    }
  }
}

// No node is waiting to be accepted, unless one of the `newly_defeated` attacks it.
spec fn Labeling.has_accepted_all(self, graph: AttackGraph, newly_defeated: [Size]) -> Bool {
  @labels.size == graph.size() and every node in 0..graph.size() {
    if @labels[node] is :undecided {
      any attacker in graph.attackers[node] {
        @labels[attacker] is not :defeated or newly_defeated.has(attacker)
      }
    }
  }
}

// This node isn't waiting to be accepted.
spec fn Labeling.is_up_to_date(self, graph: AttackGraph, node: Size) -> Bool {
  @labels.size == graph.size()
    and node < graph.size()
    and (@labels[node] is not :undecided
      or any attacker in graph.attackers[node] { @labels[attacker] is not :defeated })
}

spec fn Labeling.has_answered(self, graph: AttackGraph, answered: [Size]) -> Bool {
  @labels.size == graph.size() and answered.size == graph.size() and every node in 0..graph.size() {
    answered[node] <= graph.attackers[node].size
      and every i in 0..answered[node] { @labels[graph.attackers[node][i]] is :defeated }
  }
}

// All that has changed since `before` is that these undecided nodes were given this label.
spec fn Labeling.only_added(self, before: Labeling, nodes: [Size], label: Label) -> Bool {
  @labels.size == before.labels.size
    and @rounds.size == @labels.size
    and before.rounds.size == @labels.size
    and @undecided_count() + nodes.size == before.undecided_count()
    and every node in 0..@labels.size {
      (@labels[node] == before.labels[node] and @rounds[node] == before.rounds[node])
        or (before.labels[node] is :undecided and @labels[node] == label and nodes.has(node))
    }
}

spec fn Labeling.undecided_count(self) -> Int { @labels.count(label => label is :undecided) }
