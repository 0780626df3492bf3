// Counts a search's work, in steps that each take a small, constant amount of time and memory.

pub type Budget { steps_left: Size }

pub data OutOfSteps {}

pub fn Budget.new(steps: Size) -> Budget { Budget { steps_left: steps } }

pub fn Budget.spend(edit self, steps: Size) fails OutOfSteps {
  claim fails == (steps > old @steps_left)
  claim if succeeds { @steps_left == old @steps_left - steps }

  if steps > @steps_left { fail OutOfSteps {} }
  @steps_left -= steps
}
