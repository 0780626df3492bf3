// Tells a caller whose suppositions fit nothing which of them are to blame.

part of standing

// `:fits` has a settlement that fits all the suppositions. `:clash` has some of them, in the order
// given, that fit nothing by themselves, and would fit something if any one were dropped. It's
// empty when the goal has no settlement at all.
pub type Fit = fits(Settlement) | clash(List<Supposition>) | out_of_steps

// Beyond one pass over the debate and the suppositions, this takes time and memory in proportion to
// `max_steps` at most. If a budget is enough, any larger one gives the same answer.
pub fn Verdict.find_clash(
  self,
  max_steps: Size,
  goal: Goal = :consistent,
  supposing: [Supposition] = [],
) -> Fit {
  require supposing.all(supposition => @has(supposition.id()))

  remainder = Frozen.of(Remainder.new(@graph, @labeling.labels))
  var budget = Budget.new(max_steps)
  found = @find_fit(remainder, goal, supposing, edit budget) catch _ { return :out_of_steps }
  if found is some(witness) { return :fits(witness) }

  clash = @narrow(remainder, goal, @suspects(supposing), edit budget) catch _ {
    return :out_of_steps
  }

  :clash(clash)
}

fn Verdict.find_fit(
  self,
  remainder: Frozen<Remainder>,
  goal: Goal,
  supposing: [Supposition],
  edit budget: Budget,
) -> Settlement? {
  @find_witness(remainder, try @question(goal, supposing), edit budget)
}

// Leaves out the suppositions that plainly aren't needed for a clash, so that they cost no steps.
fn Verdict.suspects(self, supposing: [Supposition]) -> List<Supposition> {
  var suspects = Set<Supposition>()
  for supposition in supposing {
    by_default = @label(supposition.id())
    if by_default is :undecided {
      suspects.add(supposition)
    } else if by_default != supposition.label() {
      return [supposition]
    }
  }

  suspects.keys()
}

// Takes suppositions that fit nothing, and drops each that isn't needed for that. It tries to drop
// twice as many after each success, so a few that clash among thousands take few searches.
fn Verdict.narrow(
  self,
  remainder: Frozen<Remainder>,
  goal: Goal,
  take clash: List<Supposition>,
  edit budget: Budget,
) -> List<Supposition> {
  var needed: Size = 0, stride: Size = 1
  while needed < clash.size {
    stride = min(stride, clash.size - needed)
    budget.spend(clash.size - stride)
    fewer = clash[..needed] + clash[needed + stride..]
    if @find_fit(remainder, goal, fewer, edit budget) is none {
      clash = fewer
      stride *= 2
    } else if stride > 1 {
      stride /= 2
    } else {
      needed += 1
    }
  }

  clash
}
