// Lists every way to give some variables truth values so that each clause has a true literal.
//
// It backtracks, and after each guess it assigns whatever the clauses force. Variables are guessed
// in order, true first, so solutions come in descending order, with no repeats.

import cost
import ./budget { Budget }

// A variable, or its negation.
pub type Literal { code: Size }

pub fn Literal.of(variable: Size) -> Literal { Literal { code: 2 * variable } }

pub fn Literal.negated(self) -> Literal {
  claim result.code / 2 == @code / 2 and result.code != @code

  Literal { code: @code ^ 1 }
}

fn Literal.variable(self) -> Size { @code / 2 }

// A clause watches its first two literals, and is only looked at when one of those becomes false.
// The search for another resumes where it stopped, or a long clause would take quadratic time.
type Clause { literals: List<Literal>, resume_at: Size = 2 }
  claim @literals.size >= 2 and 2 <= @resume_at < max(@literals.size, 3)

type Phase = searching | at_solution | exhausted

pub type Solver {
  clauses: List<Clause> = [],
  watchers: List<List<Size>>,  // For each literal, the clauses that watch it.
  truths: List<Bool>,          // For each literal, whether it's been made true.
  trail: List<Literal> = [],   // The true literals, oldest first.
  propagated: Size = 0,        // How much of the trail has been followed up.
  guesses: List<Size> = [],    // The trail's positions whose other value is still to be tried.
  next_variable: Size = 0,     // All the variables before this one have values.
  phase: Phase = :searching,
}
  // The trail has just the true literals, and no variable twice.
  claim every literal in @trail { literal.code < @truths.size and @truths[literal.code] }
  claim every code, is_true in @truths {
    if is_true { @trail.has(Literal { code }) }
  }
  claim every later in 0..@trail.size {
    every earlier in 0..later { @trail[earlier].variable() != @trail[later].variable() }
  }
  // Variables are guessed in order, and none is skipped.
  claim every later in 0..@guesses.size {
    every earlier in 0..later { @guesses[earlier] < @guesses[later] }
  }
  claim every at in @guesses {
    at < @trail.size and assigns_all(@trail, at, @trail[at].variable())
  }
  claim assigns_all(@trail, @trail.size, @next_variable)
  claim if @phase is :at_solution { 2 * @next_variable == @truths.size }
  // A clause is only listed under a literal that it watches.
  claim every code, watching in @watchers {
    every index in watching {
      index < @clauses.size and watching.count_of(index) <= @clauses[index].watches_on(code)
    }
  }

pub fn Solver.new(variable_count: Size) -> Solver {
  Solver {
    watchers: List.filled(2 * variable_count, List<Size>()),
    truths: List.filled(2 * variable_count, false),
  }
}

// Other modules add their clauses before the search starts.
pub fn Solver.add_clause(edit self, take literals: List<Literal>) {
  require literals.size >= 2

  for literal in literals[..2] { @watchers[literal.code].push(@clauses.size) }
  @clauses.push(Clause { literals })
}

pub fn Solver.is_true(self, literal: Literal) -> Bool { @truths[literal.code] }

fn Solver.is_false(self, literal: Literal) -> Bool { @is_true(literal.negated()) }

// Moves to the next solution, which `is_true` then reads. Returns false if there are no more. After
// it runs out of steps, the solver can't be used again.
pub fn Solver.find_next(edit self, edit budget: Budget) -> Bool {
  claim budget.spent_since(old budget) >= if succeeds and result { 1 } else { 0 }
  claim cost.steps() + @debt() - (old self).debt() <= 10 * budget.spent_since(old budget) + 4

  if @phase is :at_solution { @backtrack() }
  while @phase is :searching {
    decreases budget.steps_left

    budget.spend(1)
    if not @propagate(edit budget) {
      @backtrack()
    } else if 2 * @next_variable == @truths.size {
      @phase = :at_solution
    } else {
      @guess_next_variable()
    }
  }

  @phase is :at_solution
}

// Rules out each later solution in which none of the first `variable_count` variables is true that
// is false in the current one. The next call of `find_next` goes on from here.
pub fn Solver.exclude_subsets(edit self, variable_count: Size, edit budget: Budget) {
  require @phase is :at_solution

  claim budget.spent_since(old budget) >= 0
  claim cost.steps() + @debt() - (old self).debt() <= 4 * budget.spent_since(old budget) + 4

  // The clause watches the literals that became false last, as they're the first to be undone.
  budget.spend(@trail.size)
  var literals = List<Literal>()
  for literal in reverse @trail {
    variable = literal.variable()
    if variable < variable_count and literal != Literal.of(variable) {
      literals.push(literal.negated())
    }
  }

  latest = literals.first() else {
    @phase = :exhausted
    return
  }

  if literals.size == 1 { literals.push(latest) }
  @add_clause(literals)
  while @phase is not :exhausted and @is_false(latest) {
    invariant cost.steps() + @debt() + Int(@phase is not :exhausted)
      <= (old self).debt() + 4 * budget.spent_since(old budget) + 4
    decreases if @phase is :exhausted { 0 } else { @guesses.size + 1 }

    @backtrack()
  }
}

fn Solver.guess_next_variable(edit self) {
  literal = Literal.of(@next_variable)
  if not @is_true(literal) and not @is_false(literal) {
    @assign(literal)
    @guesses.push(@trail.size - 1)
  }

  @next_variable += 1
}

fn Solver.assign(edit self, literal: Literal) {
  proved require every other in @trail { other.variable() != literal.variable() }

  @truths[literal.code] = true
  @trail.push(literal)
}

// Undoes the latest guess and all that followed it, and takes its other value. This spends nothing,
// since it undoes no more than was paid for.
fn Solver.backtrack(edit self) {
  claim @phase is :exhausted or @guesses.size < old @guesses.size
  claim cost.steps() + @debt() + Int(@phase is not :exhausted) <= (old self).debt()

  at = @guesses.pop() else {
    @phase = :exhausted
    return
  }

  guess = @trail[at]
  for literal in @trail[at..] { @truths[literal.code] = false }
  @trail.truncate(at)
  @propagated = at
  @next_variable = guess.variable()
  @phase = :searching
  @assign(guess.negated())
}

// Assigns every literal that's the last hope of some clause. Returns false if a clause has none.
fn Solver.propagate(edit self, edit budget: Budget) -> Bool {
  claim budget.spent_since(old budget) >= 0
  claim cost.steps() + @debt() - (old self).debt() <= 4 * budget.spent_since(old budget) + 4

  while @propagated < @trail.size {
    budget.spend(1)
    if not @visit_watchers(@trail[@propagated].negated(), edit budget) { return false }
    @propagated += 1
  }

  true
}

fn Solver.visit_watchers(edit self, falsified: Literal, edit budget: Budget) -> Bool {
  claim budget.spent_since(old budget) >= 0
  claim cost.steps() + @debt() - (old self).debt() <= 4 * budget.spent_since(old budget) + 4

  for at in reverse 0..@watchers[falsified.code].size {
    budget.spend(1)
    index = @watchers[falsified.code][at]
    edit clause = @clauses[index]
    if clause.literals[0] != falsified { clause.literals.swap(0, 1) }
    other = clause.literals[1]
    if @truths[other.code] { continue }

    if clause.replace_first_watch(@truths, edit budget) is some(watched) {
      _ = @watchers[falsified.code].swap_remove(at)
      @watchers[watched.code].push(index)
    } else if @is_false(other) {
      return false
    } else {
      @assign(other)
    }
  }

  true
}

// Moves an unwatched literal that isn't false to the front, and returns it.
fn Clause.replace_first_watch(edit self, truths: [Bool], edit budget: Budget) -> Literal? {
  claim cost.steps() <= budget.spent_since(old budget) + 1
  claim @literals[1] == (old @literals)[1]
  claim @literals[0]
    == if succeeds and result is some(watched) { watched } else { (old @literals)[0] }

  for _ in 2..@literals.size {
    budget.spend(1)
    at = @resume_at
    @resume_at = if at + 1 == @literals.size { 2 } else { at + 1 }
    if not truths[@literals[at].negated().code] {
      @literals.swap(0, at)
      return @literals[0]
    }
  }

  none
}

// The work of undoing every assignment and guess. It's paid for when they're made, so the claims on
// `cost.steps()` count it then.
pub spec fn Solver.debt(self) -> Int { @trail.size + 3 * @guesses.size }

// Each of the first `count` variables gets its value before position `end`.
spec fn assigns_all(trail: [Literal], end: Int, count: Int) -> Bool {
  end <= trail.size and every variable in 0..count { is_assigned(trail, end, variable) }
}

spec fn is_assigned(trail: [Literal], end: Int, variable: Int) -> Bool {
  any at, literal in trail { at < end and literal.variable() == variable }
}

spec fn Clause.watches_on(self, code: Int) -> Int {
  Int(@literals[0].code == code) + Int(@literals[1].code == code)
}
