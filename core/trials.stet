// Tries many sets of pins in turn, to say of each whether any settlement keeps to it.
//
// It keeps one settlement, and changes just the disputes that go against a pin. So a trial's work
// doesn't grow with the rest of the debate.

part of dispute_search

pub type Trials { pub readonly outcomes: List<Label> }

// Starts from any settlement, which has to be total if the goal is.
pub fn Trials.new(take outcomes: List<Label>) -> Trials { Trials { outcomes } }

// Changes the outcomes to keep to the pins, or returns false if none do. They needn't be maximal.
pub fn Trials.meet(
  edit self,
  graph: AttackGraph,
  remainder: Remainder,
  question: Question,
  edit budget: Budget,
) -> Bool {
  proved require remainder.is_of(graph) and @is_for(graph, remainder, question.goal)

  claim every labels: List<Label> {
    if succeeds and is_sought(graph, remainder, question, labels) { result }
  }

  claim if succeeds { @is_for(graph, remainder, question.goal) }
  claim if succeeds and result { question.is_met_by(remainder.labels(@outcomes)) }

  for at in schedule.unmet_disputes(remainder, question, @outcomes) {
    invariant @is_for(graph, remainder, question.goal)

    dispute = remainder.disputes[at]
    way = find_way(graph, remainder, dispute, question, edit budget) else return false
    budget.spend(graph.steps_to_check(remainder.nodes[dispute.start..dispute.end]))
    question.goal.check(way)
    remainder.replace_way(graph, dispute, way, edit @outcomes)
  }

  question.check_pins(remainder, @outcomes)
  true
}

// The proofs above are written in these terms.

// The outcomes obey both rules, and leave nothing undecided if the goal is `:total`.
pub spec fn Trials.is_for(self, graph: AttackGraph, remainder: Remainder, goal: Goal) -> Bool {
  @outcomes.size == remainder.nodes.size
    and is_consistent(graph, remainder.labels(@outcomes))
    and goal.allows(@outcomes)
}
