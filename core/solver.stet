// Lists every way to give some variables truth values so that each clause has a true literal.
//
// It backtracks, and after each guess it assigns whatever the clauses force. Variables are guessed
// in order, true first, so solutions come in descending order, with no repeats.

import ./budget { Budget }

// A variable, or its negation. The largest Size is left out, since its negation wouldn't fit.
pub type Literal { code: Size } where code < 1 << 56

pub fn Literal.of(variable: Size) -> Literal { Literal { code: 2 * variable } }

pub fn Literal.negated(self) -> Literal {
  claim result.code / 2 == @code / 2 and result.code != @code

  Literal { code: @code ^ 1 }
}

fn Literal.variable(self) -> Size { @code / 2 }

// A clause watches its first two literals, and is only looked at when one of those becomes false.
// The search for another resumes where it stopped, or a long clause would take quadratic time.
type Clause { literals: List<Literal>, resume_at: Size = 2 }
  claim @literals.size >= 2 and 2 <= @resume_at < max(@literals.size, 3)

type Phase = searching | at_solution | exhausted

pub type Solver {
  clauses: List<Clause> = [],
  watchers: List<List<Size>>,  // For each literal, the clauses that watch it.
  truths: List<Bool>,          // For each literal, whether it's been made true.
  trail: List<Literal> = [],   // The true literals, oldest first.
  propagated: Size = 0,        // How much of the trail has been followed up.
  guesses: List<Size> = [],    // The trail's positions whose other value is still to be tried.
  next_variable: Size = 0,     // All the variables before this one have values.
  phase: Phase = :searching,
}
  // The trail has just the true literals, and no variable twice.
  claim every literal in @trail { literal.code < @truths.size and @truths[literal.code] }
  claim every code, is_true in @truths {
    if is_true { @trail.has(Literal { code }) }
  }
  claim every later in 0..@trail.size {
    every earlier in 0..later { @trail[earlier].variable() != @trail[later].variable() }
  }
  // Variables are guessed in order, and none is skipped.
  claim every later in 0..@guesses.size {
    every earlier in 0..later { @guesses[earlier] < @guesses[later] }
  }
  claim every at in @guesses {
    at < @trail.size and assigns_all(@trail, at, @trail[at].variable())
  }
  claim assigns_all(@trail, @trail.size, @next_variable)
  claim if @phase is :at_solution { 2 * @next_variable == @truths.size }
  // A clause is only listed under a literal that it watches.
  claim every code, watching in @watchers {
    every index in watching {
      index < @clauses.size and watching.count_of(index) <= @clauses[index].watches_on(code)
    }
  }

pub fn Solver.new(variable_count: Size) -> Solver {
  claim result.variable_count() == variable_count and result.is_fresh()
  claim every values: Assignment { result.is_solved_by(values) }

  Solver {
    watchers: List.filled(2 * variable_count, List<Size>()),
    truths: List.filled(2 * variable_count, false),
  }
}

// Other modules add their clauses before the search starts.
pub fn Solver.add_clause(edit self, take literals: List<Literal>) {
  require literals.size >= 2

  claim @trail == old @trail and @truths == old @truths
  claim @guesses == old @guesses and @phase == old @phase
  claim every values: Assignment {
    if (old self).is_solved_by(values) and values.satisfies(old literals) { @is_solved_by(values) }
  }

  for literal in literals[..2] { @watchers[literal.code].push(@clauses.size) }
  @clauses.push(Clause { literals })
}

pub fn Solver.is_true(self, literal: Literal) -> Bool { @truths[literal.code] }

fn Solver.is_false(self, literal: Literal) -> Bool { @is_true(literal.negated()) }

// Moves to the next solution, which `is_true` then reads. Returns false if there are no more. After
// it runs out of steps, the solver can't be used again.
pub fn Solver.find_next(edit self, edit budget: Budget) -> Bool {
  // No solution is passed over.
  claim every values: Assignment {
    if succeeds and (old self).will_list(values) {
      result and (@will_list(values) or @is_at(values))
    }
  }

  claim @variable_count() == (old self).variable_count()
  claim budget.spent_since(old budget) >= if succeeds and result { 1 } else { 0 }

  if @phase is :at_solution { @backtrack() }
  while @phase is :searching {
    invariant every values: Assignment {
      if (old self).will_list(values) { @phase is not :exhausted and @can_reach(values) }
    }

    decreases budget.steps_left

    budget.spend(1)
    if not @propagate(edit budget) {
      @backtrack()
    } else if 2 * @next_variable == @truths.size {
      @phase = :at_solution
    } else {
      @guess_next_variable()
    }
  }

  @phase is :at_solution
}

// Rules out each later solution in which none of the first `variable_count` variables is true that
// is false in the current one. The next call of `find_next` goes on from here.
pub fn Solver.exclude_subsets(edit self, variable_count: Size, edit budget: Budget) {
  require @phase is :at_solution

  claim every values: Assignment {
    if succeeds
        and (old self).will_list(values)
        and (old self).is_exceeded_by(values, variable_count) {
      @will_list(values)
    }
  }

  claim @variable_count() == (old self).variable_count()
  claim budget.spent_since(old budget) >= if succeeds { old @trail.size } else { 0 }

  // The clause watches the literals that became false last, as they're the first to be undone.
  budget.spend(@trail.size)
  var literals = List<Literal>()
  spec var latest_at = 0
  for _at, literal in reverse @trail {
    invariant every done in _at..@trail.size {
      if @trail[done].variable() < variable_count and @trail[done].code % 2 == 1 {
        literals.has(@trail[done].negated())
      }
    }

    invariant literals.is_empty()
      or (_at <= latest_at < @trail.size and @trail[latest_at] == literals[0].negated())
    invariant every other in literals {
      any done in 0..latest_at + 1 { @trail[done] == other.negated() }
    }

    variable = literal.variable()
    if variable < variable_count and literal != Literal.of(variable) {
      spec latest_at = if literals.is_empty() { _at } else { latest_at }
      literals.push(literal.negated())
    }
  }

  prove every values: Assignment {
    if @is_exceeded_by(values, variable_count) { values.satisfies(literals) }
  }

  latest = literals.first() else {
    @phase = :exhausted
    return
  }

  if literals.size == 1 { literals.push(latest) }
  spec clause = literals
  prove every values: Assignment {
    if @is_exceeded_by(values, variable_count) { values.satisfies(clause) }
  }

  @add_clause(literals)
  while @phase is not :exhausted and @is_false(latest) {
    // While `latest` is false, so is the rest of the new clause.
    invariant if @trail.has(latest.negated()) {
      latest_at < @trail.size and every at in 0..latest_at + 1 { @trail[at] == (old @trail)[at] }
    }

    decreases if @phase is :exhausted { 0 } else { @guesses.size + 1 }

    prove @trail.has(latest.negated())

    @backtrack()
  }
}

fn Solver.guess_next_variable(edit self) {
  claim @loses_nothing_from(old self)

  literal = Literal.of(@next_variable)
  if not @is_true(literal) and not @is_false(literal) {
    @assign(literal)
    @guesses.push(@trail.size - 1)
  }

  @next_variable += 1
}

fn Solver.assign(edit self, literal: Literal) {
  proved require every other in @trail { other.variable() != literal.variable() }

  claim if (old self).forces(literal) { @loses_nothing_from(old self) }

  @truths[literal.code] = true
  @trail.push(literal)
}

// Undoes the latest guess and all that followed it, and takes its other value. This spends nothing,
// since it undoes no more than was paid for.
fn Solver.backtrack(edit self) {
  claim @phase is :exhausted or @guesses.size < old @guesses.size
  claim @variable_count() == (old self).variable_count() and @phase is not :at_solution
  claim every values: Assignment {
    if (old self).can_reach(values) and not (old self).is_heading_for(values) {
      @phase is :searching and @can_reach(values)
    }
  }

  claim @trail.size <= old @trail.size
  claim every at, literal in @trail {
    literal == (old @trail)[at] or (at == @trail.size - 1 and literal == (old @trail)[at].negated())
  }

  at = @guesses.pop() else {
    @phase = :exhausted
    return
  }

  guess = @trail[at]
  for literal in @trail[at..] { @truths[literal.code] = false }
  @trail.truncate(at)
  @propagated = at
  @next_variable = guess.variable()
  @phase = :searching
  @assign(guess.negated())
}

// Assigns every literal that's the last hope of some clause. Returns false if a clause has none.
fn Solver.propagate(edit self, edit budget: Budget) -> Bool {
  claim if succeeds {
    @loses_nothing_from(old self) and (result or @is_at_dead_end())
  }

  // Each literal is paid for, when it's assigned and when it's followed up.
  claim budget.spent_since(old budget)
    >= (@trail.size - old @trail.size) + (@propagated - old @propagated)
  claim budget.spent_since(old budget) >= 0

  while @propagated < @trail.size {
    budget.spend(1)
    if not @visit_watchers(@trail[@propagated].negated(), edit budget) { return false }
    @propagated += 1
  }

  true
}

fn Solver.visit_watchers(edit self, falsified: Literal, edit budget: Budget) -> Bool {
  proved require @trail.has(falsified.negated())

  claim if succeeds {
    @loses_nothing_from(old self) and (result or @is_at_dead_end())
  }

  // Each visit to a clause is paid for.
  claim budget.spent_since(old budget) >= @trail.size - old @trail.size >= 0
  claim if succeeds and result {
    budget.spent_since(old budget) >= (old @watchers)[falsified.code].size
  }

  for at in reverse 0..@watchers[falsified.code].size {
    invariant @trail.has(falsified.negated()) and @loses_nothing_from(old self)

    // The clauses from `at` on have each cost a step.
    invariant budget.spent_since(old budget) >= (old @watchers)[falsified.code].size - at

    budget.spend(1)
    index = @watchers[falsified.code][at]
    edit clause = @clauses[index]
    if clause.literals[0] != falsified { clause.literals.swap(0, 1) }
    prove clause.literals[0] == falsified
    other = clause.literals[1]
    if @truths[other.code] { continue }

    if clause.replace_first_watch(@truths, edit budget) is some(watched) {
      _ = @watchers[falsified.code].swap_remove(at)
      @watchers[watched.code].push(index)
      continue
    }

    proof last_hope_is_forced(self, index)
    if @is_false(other) { return false }
    @assign(other)
  }

  true
}

// Moves an unwatched literal that isn't false to the front, and returns it.
fn Clause.replace_first_watch(edit self, truths: [Bool], edit budget: Budget) -> Literal? {
  claim every literal in old @literals { @literals.has(literal) }
  claim if succeeds and result is none {
    @literals == old @literals
      and every at in 2..@literals.size { truths.get(@literals[at].negated().code) == true }
  }

  claim @literals[1] == (old @literals)[1]
  claim @literals[0]
    == if succeeds and result is some(watched) { watched } else { (old @literals)[0] }

  // Each literal that's looked at is paid for.
  claim budget.spent_since(old budget)
    >= if fails { 0 } else if result is none { @literals.size - 2 } else { 1 }

  for _tried in 0..@literals.size - 2 {
    spec end = old @resume_at + _tried
    spec wrapped_end = end - (@literals.size - 2)

    invariant @resume_at == if end < @literals.size or _tried == 0 { end } else { wrapped_end }
    invariant every at in 2..@literals.size {
      if old @resume_at <= at < end or at < wrapped_end {
        truths.get(@literals[at].negated().code) == true
      }
    }

    budget.spend(1)
    at = @resume_at
    @resume_at = if at + 1 == @literals.size { 2 } else { at + 1 }
    if not truths[@literals[at].negated().code] {
      @literals.swap(0, at)
      return @literals[0]
    }
  }

  none
}

// The proofs above are written in these terms.

// A truth value for each variable.
pub spec data Assignment { values: List<Bool> }

pub spec fn Assignment.value(self, variable: Int) -> Bool { @values.get(variable) else false }

pub spec fn Assignment.makes_true(self, literal: Literal) -> Bool {
  @value(literal.variable()) == (literal.code % 2 == 0)
}

pub spec fn Assignment.satisfies(self, clause: [Literal]) -> Bool {
  any literal in clause { @makes_true(literal) }
}

pub spec fn Solver.is_solved_by(self, values: Assignment) -> Bool {
  every clause in @clauses { values.satisfies(clause.literals) }
}

pub spec fn Solver.variable_count(self) -> Int { @truths.size / 2 }

pub spec fn Solver.value(self, variable: Int) -> Bool { @truths.get(2 * variable) else false }

// The search hasn't started.
pub spec fn Solver.is_fresh(self) -> Bool { @trail.is_empty() and @phase is :searching }

// This solution is still to come.
pub spec fn Solver.will_list(self, values: Assignment) -> Bool {
  @can_reach(values) and match @phase {
    :searching => true
    :at_solution => not @is_heading_for(values)
    :exhausted => false
  }
}

// This is the solution that `is_true` reads.
pub spec fn Solver.is_at(self, values: Assignment) -> Bool {
  every variable in 0..@variable_count() { @value(variable) == values.value(variable) }
}

// One of the first `count` variables is true there, and not here.
pub spec fn Solver.is_exceeded_by(self, values: Assignment, count: Int) -> Bool {
  any variable in 0..min(count, @variable_count()) {
    values.value(variable) and not @value(variable)
  }
}

spec fn Solver.is_heading_for(self, values: Assignment) -> Bool {
  every literal in @trail { values.makes_true(literal) }
}

// It's a solution, and if it parts from the trail, it does so at a guess that will be taken back.
spec fn Solver.can_reach(self, values: Assignment) -> Bool {
  @is_solved_by(values) and every at, literal in @trail {
    values.makes_true(literal)
      or any guess in @guesses { guess <= at and not values.makes_true(@trail[guess]) }
  }
}

spec fn Solver.forces(self, literal: Literal) -> Bool {
  every values: Assignment {
    if @is_solved_by(values) and @is_heading_for(values) { values.makes_true(literal) }
  }
}

proof fn last_hope_is_forced(solver: Solver, index: Size) {
  require index < solver.clauses.size
  require every at, literal in solver.clauses[index].literals {
    at == 1 or solver.truths.get(literal.negated().code) == true
  }

  claim solver.forces(solver.clauses[index].literals[1])
}

spec fn Solver.is_at_dead_end(self) -> Bool {
  every values: Assignment { not (@is_solved_by(values) and @is_heading_for(values)) }
}

spec fn Solver.loses_nothing_from(self, before: Solver) -> Bool {
  @truths.size == before.truths.size and @phase == before.phase and every values: Assignment {
    if before.can_reach(values) { @can_reach(values) }
  }
}

// Each of the first `count` variables gets its value before position `end`.
spec fn assigns_all(trail: [Literal], end: Int, count: Int) -> Bool {
  end <= trail.size and every variable in 0..count { is_assigned(trail, end, variable) }
}

spec fn is_assigned(trail: [Literal], end: Int, variable: Int) -> Bool {
  any at, literal in trail { at < end and literal.variable() == variable }
}

spec fn Clause.watches_on(self, code: Int) -> Int {
  Int(@literals[0].code == code) + Int(@literals[1].code == code)
}
