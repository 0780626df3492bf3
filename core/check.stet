// The check on every call, which panics unless a search has done as it was asked. It trusts nothing
// about the search.
//
// It has two halves: `check_way` for the rules and the goal, and `check_pins`. New outcomes get
// both from `check_outcomes`. A clash's trials change those a dispute at a time, so they get the
// first from `replace_way` at each change, and call the second once they're done.

import ./attack_graph { AttackGraph }
import ./independence { obeys, others_still_obey }
import ./question { Goal, Question }
import ./remainder { Dispute, Remainder }
import ./rules { Label, is_consistent }

pub fn check_outcomes(
  graph: AttackGraph,
  remainder: Remainder,
  question: Question,
  outcomes: [Label],
) {
  proved require remainder.is_of(graph)

  claim outcomes.size == remainder.nodes.size
  claim remainder.allows(graph, remainder.labels(outcomes))
  claim question.is_met_by(remainder.labels(outcomes))

  check_way(graph, remainder, question.goal, remainder.whole(), outcomes)
  check_pins(remainder, question, outcomes)
}

// Settles one dispute in another way. No other dispute is affected, so none is checked again.
pub fn replace_way(
  graph: AttackGraph,
  remainder: Remainder,
  goal: Goal,
  dispute: Dispute,
  way: [Label],
  edit outcomes: [Label],
) {
  proved require remainder.is_of(graph) and remainder.disputes.has(dispute)
  proved require outcomes.size == remainder.nodes.size
    and is_consistent(graph, remainder.labels(outcomes))

  claim is_consistent(graph, remainder.labels(outcomes))
  claim every label in outcomes { way.has(label) or (old outcomes).has(label) }
  claim goal.allows(way)

  outcomes[dispute.start..dispute.end].copy_from(way)
  check_way(graph, remainder, goal, dispute, outcomes)

  spec before = remainder.labels(old outcomes)
  spec after = remainder.labels(outcomes)

  proof others_still_obey(remainder, graph, dispute, before, after)
}

// The dispute's outcomes have to obey both rules, and leave nothing undecided if the goal is
// `:total`.
fn check_way(
  graph: AttackGraph,
  remainder: Remainder,
  goal: Goal,
  dispute: Dispute,
  outcomes: [Label],
) {
  proved require remainder.default_labels.size == graph.size()
  proved require dispute.start <= dispute.end <= remainder.nodes.size

  claim outcomes.size == remainder.nodes.size and goal.allows(outcomes[dispute.start..dispute.end])
  claim every node in remainder.nodes_of(dispute) { obeys(graph, remainder.labels(outcomes), node) }

  if outcomes.size != remainder.nodes.size { panic("the search left out a claim") }
  for node in remainder.nodes_of(dispute) {
    if not obeys_rules(graph, remainder, node, outcomes) { panic("the search broke the rules") }
  }

  if goal is :total and outcomes[dispute.start..dispute.end].has(:undecided) {
    panic("the search left a claim undecided")
  }
}

pub fn check_pins(remainder: Remainder, question: Question, outcomes: [Label]) {
  claim question.is_pinned_in(remainder.labels(outcomes))

  if not question.pins.all((node, label) => remainder.label(node, outcomes) == label) {
    panic("the search ignored a supposition")
  }
}

fn obeys_rules(graph: AttackGraph, remainder: Remainder, node: Size, outcomes: [Label]) -> Bool {
  attackers = graph.attackers[node]
  label = remainder.label(node, outcomes)
  if attackers.all(attacker => remainder.label(attacker, outcomes) is :defeated) {
    return label is :accepted
  }

  any_accepted = attackers.any(attacker => remainder.label(attacker, outcomes) is :accepted)
  if any_accepted { label is :defeated } else { label is :undecided }
}
