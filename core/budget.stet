// Counts a search's work, in steps that each take a small, constant amount of time and memory.

pub type Budget { pub readonly steps_left: Size }

pub data OutOfSteps {}

// About what the clauses for one claim or one attack cost, beside a step of the solver.
pub const steps_to_encode = 10

// The same, for splitting a way into alliances.
pub const steps_to_split = 3

pub fn Budget.new(steps: Size) -> Budget { Budget { steps_left: steps } }

pub fn Budget.spend(edit self, steps: Size) fails OutOfSteps {
  claim fails == (steps > old @steps_left)
  claim @spent_since(old self) == if succeeds { steps } else { 0 }

  if steps > @steps_left { fail OutOfSteps {} }
  @steps_left -= steps
}

pub spec fn Budget.spent_since(self, before: Budget) -> Int { before.steps_left - @steps_left }
