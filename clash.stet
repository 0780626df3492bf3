// Tells a caller whose suppositions fit nothing which of them are to blame.

part of standing

// `:fits` has a settlement that fits all the suppositions. `:clash` has some of them, in the order
// given, that fit nothing by themselves, and would fit something if any one were dropped. It's
// empty when the goal has no settlement at all.
pub type Fit = fits(Settlement) | clash(List<Supposition>) | out_of_steps

// Beyond one pass over the debate and the suppositions, this takes time and memory in proportion to
// `max_steps` at most. If a budget is enough, any larger one gives the same answer. For
// `:consistent`, unless a supposition differs from the default verdict, that verdict is the
// witness, and costs no steps. A dispute that's apart from the supposed claims only costs steps for
// `:total`, or for a `:maximal` witness.
pub fn Verdict.find_clash(
  self,
  max_steps: Size,
  goal: Goal = :consistent,
  supposing: [Supposition] = [],
) -> Fit {
  require supposing.all(supposition => @has(supposition.id()))

  claim if result is :fits(witness) { @is_witness(witness, goal, supposing) }
  claim if result is :clash(clash) {
    (every supposition in clash { supposing.has(supposition) })
      and not @has_fit(goal, clash)
      and every at in 0..clash.size { @has_fit(goal, without(clash, at)) }
  }

  // Whatever the budget, suppositions that agree with the default verdict have it as their witness.
  claim if goal is :consistent and are_true_of(supposing, @labeling.labels) {
    result is :fits(witness) and witness.labels() == @labeling.labels
  }

  claim terminates

  remainder = @remainder()
  var budget = Budget.new(max_steps)
  found = @find_fit(remainder, goal, supposing, edit budget) catch _ { return :out_of_steps }
  if found is some(witness) { return :fits(witness) }

  clash = @narrow(remainder, goal, @suspects(supposing), edit budget) catch _ {
    return :out_of_steps
  }

  :clash(clash)
}

fn Verdict.find_fit(
  self,
  remainder: Frozen<Remainder>,
  goal: Goal,
  supposing: [Supposition],
  edit budget: Budget,
) -> Settlement? {
  proved require @leaves(remainder)

  claim if succeeds { (result is not none) == @has_fit(goal, supposing) }
  claim if succeeds and result is some(witness) { @is_witness(witness, goal, supposing) }
  claim if goal is :consistent and are_true_of(supposing, @labeling.labels) {
    succeeds and result is some(witness) and witness.labels() == @labeling.labels
  }

  witness = try @find_witness(remainder, try @question(goal, supposing), edit budget)
  proof rules.extends_to_maximal(@graph, witness.labels())
  witness
}

// Leaves out the suppositions that plainly aren't needed for a clash, so that they cost no steps.
fn Verdict.suspects(self, supposing: [Supposition]) -> List<Supposition> {
  claim every supposition in result { supposing.has(supposition) }
  claim every labels: List<Label> {
    if rules.extends(labels, @labeling.labels) and are_true_of(result, labels) {
      are_true_of(supposing, labels)
    }
  }

  var suspects = Set<Supposition>()
  for supposition in supposing {
    by_default = @label(supposition.id())
    if by_default is :undecided {
      suspects.add(supposition)
    } else if by_default != supposition.label() {
      return [supposition]
    }
  }

  suspects.keys()
}

// Takes suppositions that fit nothing, and drops each that isn't needed for that. It tries to drop
// twice as many after each success, so a few that clash among thousands take few searches.
fn Verdict.narrow(
  self,
  remainder: Frozen<Remainder>,
  goal: Goal,
  take clash: List<Supposition>,
  edit budget: Budget,
) -> List<Supposition> {
  proved require @leaves(remainder) and not @has_fit(goal, clash)

  claim if succeeds {
    (every supposition in result { (old clash).has(supposition) })
      and not @has_fit(goal, result)
      and every at in 0..result.size { @has_fit(goal, without(result, at)) }
  }

  // Whatever fits a consistent settlement fits the maximal ones that take it further.
  first_goal = if goal is :maximal { Goal.consistent } else { goal }
  first = @find_fit(remainder, first_goal, [], edit budget) else return []
  var trials = Trials.new(first.outcomes)
  var needed: Size = 0, stride: Size = 1
  while needed < clash.size {
    invariant trials.is_for(@graph, remainder, goal)
    invariant stride >= 1 and not @has_fit(goal, clash)
    invariant needed <= clash.size and every at in 0..needed { @has_fit(goal, without(clash, at)) }
    decreases 2 * (clash.size - needed) + stride

    stride = min(stride, clash.size - needed)
    budget.spend(clash.size - stride)
    fewer = clash[..needed] + clash[needed + stride..]
    if not @can_fit(remainder, goal, fewer, edit trials, edit budget) {
      clash = fewer
      stride *= 2
    } else if stride > 1 {
      stride /= 2
    } else {
      needed += 1
    }
  }

  clash
}

fn Verdict.can_fit(
  self,
  remainder: Remainder,
  goal: Goal,
  supposing: [Supposition],
  edit trials: Trials,
  edit budget: Budget,
) -> Bool {
  proved require @leaves(remainder) and trials.is_for(@graph, remainder, goal)

  claim if succeeds { result == @has_fit(goal, supposing) }
  claim if succeeds { trials.is_for(@graph, remainder, goal) }

  question = @question(goal, supposing) else return false
  is_met = trials.meet(@graph, remainder, question, edit budget)
  proof rules.extends_to_maximal(@graph, remainder.labels(trials.outcomes))
  is_met
}

pub spec fn Verdict.has_fit(self, goal: Goal, supposing: [Supposition]) -> Bool {
  any labels: List<Label> { @fits(labels, goal, supposing) }
}

pub spec fn without(suppositions: [Supposition], at: Int) -> [Supposition] {
  if 0 <= at < suppositions.size {
    suppositions[..at] + suppositions[at + 1..]
  } else {
    suppositions
  }
}
