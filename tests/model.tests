// A slow model that's written from the spec's words, and shares no code with the package.

import standing { Goal, Label, Supposition }
import ../test/support/sketch { Sketch }

// The label that the spec's two rules give a claim, from the labels of its attackers.
fn ruling(sketch: Sketch, labels: [Label], node: Int) -> Label {
  if sketch.attacks.all(((from, to)) => to != node or labels[from] is :defeated) {
    return :accepted
  }

  if sketch.attacks.any(((from, to)) => to == node and labels[from] is :accepted) {
    return :defeated
  }

  :undecided
}

pub fn default_labels(sketch: Sketch) -> List<Label> {
  var labels = List.filled(sketch.size, Label.undecided)
  loop {
    next = List.filled_by(sketch.size, node => ruling(sketch, labels, node))
    if next == labels { return labels }
    labels = next
  }
}

pub fn attackers(sketch: Sketch, node: Int) -> List<Int> {
  List.filled_by(sketch.size, from => from).filter(from => sketch.attacks.has((from, node)))
}

// Every challenge to the claim has an answer, and so on, within this many exchanges.
fn can_defend(sketch: Sketch, node: Int, exchanges: Int) -> Bool {
  attackers(sketch, node).all(challenge => {
    exchanges > 0
      and attackers(sketch, challenge).any(answer => can_defend(sketch, answer, exchanges - 1))
  })
}

// The attacker with the shortest defense, or in a tie, the one that was added first.
pub fn best_answer(sketch: Sketch, node: Int) -> Int? {
  for exchanges in 0..sketch.size {
    for answer in attackers(sketch, node) {
      if can_defend(sketch, answer, exchanges) { return answer }
    }
  }

  none
}

// Tries every set of accepted claims. The second rule then says which of the others are defeated.
fn consistent_labelings(sketch: Sketch) -> List<List<Label>> {
  var labelings = List<List<Label>>()
  for bits in 0..(1 << sketch.size) {
    var labels = List.filled_by(sketch.size, node => if ((bits >> node) & 1) == 1 {
      Label.accepted
    } else {
      :undecided
    })

    for (from, to) in sketch.attacks {
      if labels[from] is :accepted and labels[to] is :undecided { labels[to] = :defeated }
    }

    if labels == List.filled_by(sketch.size, node => ruling(sketch, labels, node)) {
      labelings.push(labels)
    }
  }

  labelings
}

fn extends(more: [Label], less: [Label]) -> Bool {
  for node, label in less {
    if label is not :undecided and more[node] != label { return false }
  }

  more != less
}

pub fn settlements(sketch: Sketch, goal: Goal) -> List<List<Label>> {
  all = consistent_labelings(sketch)
  all.filter(labels => match goal {
    :consistent => true
    :maximal => not all.any(other => extends(other, labels))
    :total => not labels.has(:undecided)
  })
}

// Keeps the settlements that give each supposed claim that label.
pub fn fitting(settlements: [List<Label>], supposing: [Supposition]) -> List<List<Label>> {
  settlements.filter(labels => supposing.all(supposition => match supposition {
    :accepted(id) => labels[id.index] is :accepted
    :defeated(id) => labels[id.index] is :defeated
  }))
}
