// An order for the solver's guesses, in stages.

// When a variable is guessed, and which value is tried first.
pub data Turn { stage: Int, first_value: Bool = true }

pub type Agenda {
  turns: List<Turn>,      // For each variable.
  order: List<Size>,      // The variables, one stage after another.
  positions: List<Size>,  // For each variable, where it is in `order`.
  done: Size = 0,         // All the variables before this position have values.
}

pub fn Agenda.new(take turns: List<Turn>) -> Agenda {
  var order = List.filled_by(turns.size, variable => Size(variable))
  order.sort_by_int(variable => turns[variable].stage)
  var positions = List<Size>.filled(turns.size, 0)
  for at, variable in order { positions[variable] = at }
  Agenda { turns, order, positions }
}

// Returns the variable to guess, which must then have a value until it's reopened. That's the
// urgent one, from a dead end, unless its stage is still to come.
pub fn Agenda.next(edit self, urgent: Size?) -> Size? {
  due = @order.get(@done) else return urgent
  if urgent is some(variable) and @turns[variable].stage <= @turns[due].stage { return variable }
  @done += 1
  due
}

// Notes that the variable has lost its value.
pub fn Agenda.reopen(edit self, variable: Size) { @done = min(@done, @positions[variable]) }

pub fn Agenda.first_value(self, variable: Size) -> Bool { @turns[variable].first_value }
