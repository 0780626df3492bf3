// Says which settlements a search is for.

import ./attack_graph { AttackGraph }
import ./remainder { Remainder }
import ./rules { Label, is_maximal }

pub type Goal = consistent | maximal | total

// `pins` has the label that a settlement must give to each of some nodes. They're all undecided by
// default, so checking them costs no more than checking the remainder.
pub data Question { goal: Goal, pins: Map<Size, Label> = Map() }

// Narrows the question to the settlements that give a node this label. Returns false if it's plain,
// with no search, that there are none.
pub fn Question.pin(edit self, default_labels: [Label], node: Size, label: Label) -> Bool {
  claim @goal == old @goal
  claim every labels: List<Label> {
    if rules.extends(labels, default_labels) {
      (result and @is_met_by(labels)) == ((old self).is_met_by(labels) and labels[node] == label)
    }
  }

  if default_labels[node] is not :undecided { return default_labels[node] == label }
  @pins.get_or_insert(node, label) == label
}

pub fn Question.pins_on(self, nodes: [Size]) -> List<Label?> {
  nodes.map(node => copy @pins.get(node))
}

// Says whether the default labels plainly answer the question. They're always consistent, but with
// anything undecided they aren't total, and it takes a search to tell whether they're maximal.
pub fn Question.is_met_by_default(self, default_labels: [Label]) -> Bool {
  @goal is :consistent and @pins.all((node, label) => default_labels[node] == label)
}

// The proofs are written in these terms.

// These labels are a settlement that the goal asks for, and keep to the pins. It's `Verdict.fits`,
// in the search's terms.
pub spec fn fits_question(
  graph: AttackGraph,
  remainder: Remainder,
  question: Question,
  labels: [Label],
) -> Bool {
  remainder.allows(graph, labels)
    and question.is_met_by(labels)
    and (question.goal is not :maximal or is_maximal(graph, labels))
}

// These labels keep to the pins, and leave nothing undecided if the goal is `:total`.
pub spec fn Question.is_met_by(self, labels: [Label]) -> Bool {
  @goal.allows(labels) and @is_pinned_in(labels)
}

pub spec fn Question.is_pinned_in(self, labels: [Label]) -> Bool {
  every node, label in @pins { labels.get(node) == label }
}

pub spec fn Goal.allows(self, labels: [Label]) -> Bool {
  self is not :total or every label in labels { label is not :undecided }
}

// The two are the same, or for `:maximal`, `found` accepts every claim that `other` accepts.
pub spec fn Goal.covers(self, found: [Label], other: [Label]) -> Bool {
  found.size == other.size and every at, label in other {
    found[at] == label or (self is :maximal and label is not :accepted)
  }
}
