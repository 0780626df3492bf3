// Tries many sets of pins in turn, to say of each whether any settlement keeps to it.
//
// It keeps one settlement, and changes just the disputes that go against a pin. So a trial's work
// doesn't grow with the rest of the debate. A dispute's clauses are only written once, and what
// one trial learns about it serves the rest.

part of dispute_search

pub type Trials {
  pub readonly outcomes: List<Label>,
  searches: Map<Size, DisputeSearch> = Map(),  // By the dispute's position. They have no pins.
}

// Starts from any settlement, which has to be total if the goal is.
pub fn Trials.new(take outcomes: List<Label>) -> Trials { Trials { outcomes } }

// Changes the outcomes to keep to the pins, or returns false if none do. They needn't be maximal.
pub fn Trials.meet(
  edit self,
  graph: AttackGraph,
  remainder: Remainder,
  question: Question,
  edit budget: Budget,
) -> Bool {
  proved require remainder.is_of(graph) and @is_for(graph, remainder, question.goal)

  claim every labels: List<Label> {
    if succeeds and fits_question(graph, remainder, question, labels) { result }
  }

  claim if succeeds { @is_for(graph, remainder, question.goal) }
  claim if succeeds and result { question.is_met_by(remainder.labels(@outcomes)) }

  for at in schedule.unmet_disputes(remainder, question, @outcomes) {
    invariant @is_for(graph, remainder, question.goal)

    dispute = remainder.disputes[at]
    way = @try_dispute(graph, remainder, at, question, edit budget) else return false
    budget.spend(graph.steps_to_check(remainder.nodes_of(dispute)))
    replace_way(graph, remainder, question.goal, dispute, way, edit @outcomes)
  }

  check_pins(remainder, question, @outcomes)
  true
}

fn Trials.try_dispute(
  edit self,
  graph: AttackGraph,
  remainder: Remainder,
  at: Size,
  question: Question,
  edit budget: Budget,
) -> List<Label>? {
  require at < remainder.disputes.size
  proved require remainder.is_of(graph) and @is_for(graph, remainder, question.goal)

  claim every labels: List<Label> {
    if succeeds and fits_question(graph, remainder, question, labels) { result is not none }
  }

  claim if succeeds { @is_for(graph, remainder, question.goal) }

  dispute = remainder.disputes[at]
  var search = @searches.swap_remove(at)
    else DisputeSearch.new(graph, remainder, dispute, Question { goal: question.goal }, edit budget)
  way = search.find_with(question.pins_on(remainder.nodes_of(dispute)), edit budget)
  @searches[at] = search
  way
}

// Returns a way that keeps to each member's pin. The search isn't bound by them afterward.
fn DisputeSearch.find_with(edit self, pins: [Label?], edit budget: Budget) -> List<Label>? {
  require pins.size == @size

  claim every way: List<Label> {
    if succeeds and way.size == @size and (old @solver).will_list(encoded(way)) {
      @solver.will_list(encoded(way)) and (result is not none or not keeps_to(way, pins))
    }
  }

  budget.spend(@size)
  var required = List<Literal>()
  for member, pin in pins {
    invariant every way: List<Label> {
      if keeps_to(way, pins) {
        every literal in required { encoded(way).makes_true(literal) }
      }
    }

    if pin is some(label) { required.extend(@layout().literals_for(member, label)) }
  }

  if not @solver.find_with(required, edit budget) { return none }
  @current_way()
}

// The proofs above are written in these terms.

// The outcomes obey both rules, and leave nothing undecided if the goal is `:total`. No search has
// ruled out a way that the rules and the goal allow.
pub spec fn Trials.is_for(self, graph: AttackGraph, remainder: Remainder, goal: Goal) -> Bool {
  @outcomes.size == remainder.nodes.size
    and is_consistent(graph, remainder.labels(@outcomes))
    and goal.allows(@outcomes)
    and every at, search in @searches {
      at < remainder.disputes.size and every labels: List<Label> {
        if remainder.allows(graph, labels) and goal.allows(labels) {
          search.solver.will_list(encoded(remainder.way_in(labels, remainder.disputes[at])))
        }
      }
    }
}

spec fn keeps_to(way: [Label], pins: [Label?]) -> Bool {
  way.size == pins.size and every member, pin in pins { pin is none or pin == way[member] }
}
