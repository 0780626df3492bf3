// Lists the self-consistent ways to settle the claims that the default verdict leaves undecided.

part of standing

// Which settlements to list:
// - `:consistent` is all of them, down to the default verdict itself, which comes last.
// - `:maximal` is those that no other settlement takes further. There's always at least one.
// - `:total` is those that leave nothing undecided. There may be none.
pub type Goal = questions.Goal

// A label for every claim, which obeys both rules and keeps all that the default verdict decided.
// The settlements of one search share the default labels, so each only stores the remainder's.
pub type Settlement { remainder: Frozen<Remainder>, outcomes: List<Label> }
  claim @outcomes.size == @remainder.nodes.size

// Only `:all` says that there are no others. With `:more`, there's at least one beyond `max_count`.
pub type Settlements =
  | all(List<Settlement>)
  | more(List<Settlement>)
  | out_of_steps(List<Settlement>)

// There can be exponentially many settlements, and even one can be hard to find. So beyond one pass
// over the debate and the suppositions, this takes time and memory in proportion to `max_steps` at
// most. It lists just the settlements that fit `supposing`. A larger budget lists the same ones in
// the same order, and then goes on.
pub fn Verdict.settle(
  self,
  max_steps: Size,
  goal: Goal = :consistent,
  max_count: Size? = none,
  supposing: [Supposition] = [],
) -> Settlements {
  require supposing.all(supposition => @has(supposition.id()))

  claim every settlement in result.listed() { @is_settled_by(settlement) }
  claim every settlement in result.listed() { are_true_of(supposing, settlement.labels()) }
  claim if goal is :total {
    every settlement in result.listed() { not settlement.labels().has(:undecided) }
  }

  claim if max_count is some(limit) { result.listed().size <= limit }
  claim if result is :more(listed) { max_count == listed.size }

  // Each label that's stored has cost a step to write, and another to check.
  claim 2 * result.listed().sum(settlement => settlement.stored_size()) <= max_steps
  claim terminates

  // A list that's called complete has every settlement that fits.
  claim every labels: List<Label> {
    if result is :all(listed) and @fits(labels, goal, supposing) {
      any settlement in listed { settlement.labels() == labels }
    }
  }

  remainder = @remainder()
  steps_to_check = @graph.steps_to_check(remainder.nodes)
  var budget = Budget.new(max_steps)
  var found = List<Settlement>()

  question = @question(goal, supposing) else return :all(found)
  var combinations = Combinations.new(question)
  loop {
    invariant every labels: List<Label> {
      if @fits(labels, goal, supposing) {
        combinations.will_list(@graph, remainder, labels)
          or any settlement in found { settlement.labels() == labels }
      }
    }

    invariant 2 * found.sum(settlement => settlement.stored_size()) <= max_steps - budget.steps_left

    decreases budget.steps_left + if combinations.has_started { 0 } else { 1 }

    next = combinations.next(@graph, remainder, edit budget) catch _ { return :out_of_steps(found) }
    outcomes = next else return :all(found)
    if max_count == found.size { return :more(found) }

    budget.spend(steps_to_check) catch _ { return :out_of_steps(found) }
    check_outcomes(@graph, remainder, question, outcomes)
    prove every labels: List<Label> {
      if @is_wanted(labels, goal)
          and goal.covers(outcomes, remainder.way_in(labels, remainder.whole())) {
        remainder.labels(outcomes) == labels
      }
    } by {
      only_itself_covers(self, remainder, goal, outcomes, labels)
    }

    found.push(Settlement { remainder, outcomes })
  }
}

pub fn Settlement.has(self, id: Id) -> Bool { id.index < @remainder.default_labels.size }

pub fn Settlement.label(self, id: Id) -> Label {
  require @has(id)

  @remainder.label(id.index, @outcomes)
}

// Returns the claims that were undecided by default and have this label here, in the order that
// they were added.
pub fn Settlement.settled_as(self, label: Label) -> List<Id> {
  claim every id: Id {
    result.has(id) == (@was_undecided(id) and @label(id) == label)
  }

  claim is_in_order(result)

  var ids = List<Id>()
  for slot, outcome in @outcomes {
    invariant has_no_repeats(ids)
    invariant every id: Id {
      ids.has(id)
        == (@was_undecided(id) and @remainder.slots[id.index] < slot and @label(id) == label)
    }

    if outcome == label { ids.push(Id { index: @remainder.nodes[slot] }) }
  }

  ids.sort()
  ids
}

pub spec fn Settlement.was_undecided(self, id: Id) -> Bool {
  @has(id) and @remainder.default_labels[id.index] is :undecided
}

pub spec fn Settlements.listed(self) -> [Settlement] {
  match self {
    :all(found) | :more(found) | :out_of_steps(found) => found
  }
}

pub spec fn Settlement.stored_size(self) -> Int { @outcomes.size }

// Each claim's label, in the order that the claims were added.
pub spec fn Settlement.labels(self) -> [Label] { @remainder.labels(@outcomes) }

// These labels obey both rules, and are what the goal asks for. `fits` adds the suppositions.
pub spec fn Verdict.is_wanted(self, labels: [Label], goal: Goal) -> Bool {
  // They keep all that this verdict decided, so a search only has to settle the remainder.
  claim if result { rules.extends(labels, @labeling.labels) } by {
    rules.founded_decisions_stand(@graph, @labeling.labels, @labeling.rounds, labels)
  }

  rules.is_consistent(@graph, labels) and match goal {
    :consistent => true
    :maximal => rules.is_maximal(@graph, labels)
    :total => not labels.has(:undecided)
  }
}

// The settlement obeys both rules, and overturns nothing that this verdict decided.
pub spec fn Verdict.is_settled_by(self, settlement: Settlement) -> Bool {
  labels = settlement.labels()
  rules.is_consistent(@graph, labels) and every id: Id {
    settlement.has(id) == @has(id)
      and if @has(id) {
        settlement.label(id) == labels[id.index]
          and settlement.was_undecided(id) == (@label(id) is :undecided)
          and (@label(id) is :undecided or settlement.label(id) == @label(id))
      }
  }
}

// In place of a maximal labeling, the search could only offer one that accepts more. There's none.
proof fn only_itself_covers(
  verdict: Verdict,
  remainder: Remainder,
  goal: Goal,
  outcomes: [Label],
  labels: [Label],
) {
  require verdict.is_wanted(labels, goal), remainder.allows(verdict.graph, labels)
  require rules.is_consistent(verdict.graph, remainder.labels(outcomes))
  require goal.covers(outcomes, remainder.way_in(labels, remainder.whole()))

  claim remainder.labels(outcomes) == labels

  prove goal.covers(remainder.labels(outcomes), labels)
}
