// Finds ways to give some variables truth values so that each clause has a true literal. It knows
// nothing of claims, and a caller uses each solver in one of two ways:
// - `find_next` lists every solution, one for each call.
// - `find_with` looks for any one solution that has some given literals, and may be asked again
//   with others.
//
// After each guess it assigns whatever the clauses force, and it learns from each dead end. It
// guesses the variables of its latest dead ends first, and the rest in order. A guess tries true
// first, so no solution is listed twice, or after one whose true variables are a subset of its own.
//
// If it has an agenda, then once it starts on that, it finishes each stage before it guesses in the
// next. Where the agenda tries false first, a solution may follow its subsets.

import ./agenda { Agenda }
import ./budget { Budget }

part dead_ends

// A variable, or its negation. The largest Size is left out, since its negation wouldn't fit.
pub type Literal { code: Size } where code < 1 << 56

pub fn Literal.of(variable: Size) -> Literal { Literal { code: 2 * variable } }

pub fn Literal.negated(self) -> Literal {
  claim result.code / 2 == @code / 2 and result.code != @code

  Literal { code: @code ^ 1 }
}

fn Literal.variable(self) -> Size { @code / 2 }

// A clause watches its first two literals, and is only looked at when one of those becomes false.
// The search for another resumes where it stopped, or a long clause would take quadratic time.
type Clause { literals: List<Literal>, resume_at: Size = 2 }
  claim @literals.size >= 2 and 2 <= @resume_at < max(@literals.size, 3)

// `at` is its position in the trail. The first guess is of level 1, the second of level 2, and so
// on.
type Guess { literal: Literal, at: Size }

// Why a variable has its value. It keeps that value for as long as the first `level` guesses stand.
// `clause` forced it, unless it's a guess or the other value of one.
type Cause { level: Size, clause: Size? = none }

type Phase = searching | at_solution | exhausted

// Only an agenda that's started has a say in the guesses.
type AgendaState = absent | waiting(Agenda) | started(Agenda)

fn AgendaState.start(edit self) {
  self = match take replace(edit self, :absent) {
    :absent => :absent
    :waiting(agenda) | :started(agenda) => :started(agenda)
  }
}

pub type Solver {
  clauses: List<Clause> = [],
  watchers: List<List<Size>>,  // For each literal, the clauses that watch it.
  truths: List<Bool>,          // For each literal, whether it's been made true.
  causes: List<Cause>,         // For each variable. It's stale if that has no value.
  trail: List<Literal> = [],   // The true literals, oldest first.
  propagated: Size = 0,        // How much of the trail has been followed up.
  guesses: List<Guess> = [],   // The guesses whose other value is still to be tried.
  fruitful: Size = 0,          // How many of the guesses, from the first, have led to a solution.
  urgent: List<Size> = [],     // Variables from dead ends. The last is the next to be guessed.
  next_variable: Size = 0,     // All the variables before this one have values.
  agenda: AgendaState,
  phase: Phase = :searching,
}
  claim @truths.size == 2 * @causes.size
  // The trail has just the true literals, and no variable twice.
  claim every literal in @trail { literal.code < @truths.size and @truths[literal.code] }
  claim every code, is_true in @truths {
    if is_true { @trail.has(Literal { code }) }
  }
  claim every later in 0..@trail.size {
    every earlier in 0..later { @trail[earlier].variable() != @trail[later].variable() }
  }
  // Each guess starts a level, and nothing depends on a guess that came after it.
  claim every later in 0..@guesses.size {
    every earlier in 0..later { @guesses[earlier].at < @guesses[later].at }
  }
  claim every count, guess in @guesses {
    @trail.get(guess.at) == guess.literal
      and level_in(@causes, guess.literal) == count + 1
      and every at in 0..guess.at { level_in(@causes, @trail[at]) <= count }
  }
  claim every literal in @trail { level_in(@causes, literal) <= @guesses.size }
  // No variable is skipped.
  claim @next_variable <= @causes.size
    and every variable in 0..@next_variable { has_value(@truths, variable) }
  claim if @phase is :at_solution { 2 * @next_variable == @truths.size }
  // A clause is only listed under a literal that it watches.
  claim every code, watching in @watchers {
    every index in watching {
      index < @clauses.size and watching.count_of(index) <= @clauses[index].watches_on(code)
    }
  }

pub fn Solver.new(variable_count: Size, take agenda: Agenda? = none) -> Solver {
  claim result.variable_count() == variable_count and result.is_fresh()
  claim every values: Assignment { result.is_solved_by(values) }

  Solver {
    watchers: List.filled(2 * variable_count, List<Size>()),
    truths: List.filled(2 * variable_count, false),
    causes: List.filled(variable_count, Cause { level: 0 }),
    agenda: if take agenda is some(given) { :waiting(given) } else { :absent },
  }
}

// Other modules add their clauses before the search starts, after it starts over, or at a solution
// that makes the first literal true.
pub fn Solver.add_clause(edit self, take literals: List<Literal>) {
  require literals.size >= 2

  claim @trail == old @trail and @truths == old @truths
  claim @guesses == old @guesses and @phase == old @phase
  claim every values: Assignment {
    if (old self).is_solved_by(values) and values.satisfies(old literals) { @is_solved_by(values) }
  }

  claim every values: Assignment {
    if (old self).will_list(values) and values.satisfies(old literals) { @will_list(values) }
  }

  claim @stored_size() == (old self).stored_size() + old literals.size

  for literal in literals[..2] { @watchers[literal.code].push(@clauses.size) }
  @clauses.push(Clause { literals })
}

// Rules out each solution in which this literal is false. It goes after the clauses are added, and
// before the search starts.
pub fn Solver.assume(edit self, literal: Literal) {
  require @phase is not :at_solution and @guesses.is_empty()

  claim every values: Assignment {
    if (old self).will_list(values) and values.makes_true(literal) { @will_list(values) }
  }

  claim @variable_count() == (old self).variable_count()

  if @is_false(literal) {
    @phase = :exhausted
  } else if not @is_true(literal) {
    @assign(literal, Cause { level: 0 })
  }
}

pub fn Solver.has_agenda(self) -> Bool { @agenda is not :absent }

pub fn Solver.is_true(self, literal: Literal) -> Bool { @truths[literal.code] }

fn Solver.is_false(self, literal: Literal) -> Bool { @is_true(literal.negated()) }

// How many of the guesses, from the first, it takes to make this literal false.
fn Solver.level(self, literal: Literal) -> Size {
  require @is_false(literal)

  claim @refutes(literal, result) and result == level_in(@causes, literal)
  claim result <= @guesses.size

  @causes[literal.variable()].level
}

fn Solver.highest_level(self, literals: [Literal]) -> Size {
  claim every literal in literals { @refutes(literal, result) }
  claim result == 0 or any literal in literals { level_in(@causes, literal) == result }
  claim result <= @guesses.size

  var level: Size = 0
  for literal in literals { level = max(level, @level(literal)) }
  level
}

// Moves to the next solution, which `is_true` then reads. Returns false if there are no more. After
// it runs out of steps, the solver can't be used again.
pub fn Solver.find_next(edit self, edit budget: Budget) -> Bool {
  // No solution is passed over.
  claim every values: Assignment {
    if succeeds and (old self).will_list(values) {
      result and (@will_list(values) or @is_showing(values))
    }
  }

  claim @variable_count() == (old self).variable_count()
  claim budget.spent_since(old budget) >= if succeeds and result { 1 } else { 0 }

  // All that it remembers is paid for.
  claim budget.spent_since(old budget) >= @stored_size() - (old self).stored_size()

  if @phase is :at_solution { @backtrack(@guesses.size, edit budget) }
  while @phase is :searching {
    invariant every values: Assignment {
      if (old self).will_list(values) { @phase is not :exhausted and @can_reach(values) }
    }

    decreases budget.steps_left

    budget.spend(1)
    if @propagate(edit budget) is some(broken) {
      // An agenda is only needed to get past dead ends. It waits for the first, so that a search
      // with none favors the earliest variables, which callers see in the order of its solutions.
      if @agenda is :waiting(_) {
        @start_agenda(edit budget)
      } else {
        @leave_dead_end(broken, edit budget)
      }
    } else if 2 * @next_variable == @truths.size {
      @phase = :at_solution
    } else {
      @guess_next_variable()
    }
  }

  @phase is :at_solution
}

// Looks for a solution that makes these literals true, which `is_true` then reads. They're only
// guessed, so all that it learns holds for the next call too, whichever literals that has.
pub fn Solver.find_with(edit self, required: [Literal], edit budget: Budget) -> Bool {
  require @phase is not :at_solution

  claim every values: Assignment {
    if succeeds and (old self).will_list(values) {
      @will_list(values) and (result or any literal in required { not values.makes_true(literal) })
    }
  }

  claim @variable_count() == (old self).variable_count()
  claim budget.spent_since(old budget) >= @stored_size() - (old self).stored_size()

  if not @guesses.is_empty() { @undo(1, edit budget) }

  // Any solution will do here, so the agenda has no reason to wait. And to start it at a dead end
  // would take back the guesses of the required literals.
  @agenda.start()
  var placed: Size = 0, depth: Size = 0
  while @phase is :searching {
    invariant every values: Assignment {
      if (old self).will_list(values) { @phase is :searching and @can_reach(values) }
    }

    // The first `depth` guesses are required, so a dead end that rests on them alone is final.
    invariant depth <= @guesses.size and (depth == @guesses.size or placed >= required.size)
    invariant every at in 0..depth { required.has(@guesses[at].literal) }
    decreases budget.steps_left

    budget.spend(1)
    if @propagate(edit budget) is some(broken) {
      level = @highest_level(@clauses[broken].literals)
      proof meeting_it_parts_from_a_guess(self, @clauses[broken].literals, level)
      if level <= depth { return false }
      @leave_dead_end(broken, edit budget)
    } else if placed < required.size {
      if @is_false(required[placed]) { return false }
      @guess(required[placed])
      placed += 1
      depth = @guesses.size
    } else if 2 * @next_variable == @truths.size {
      return true
    } else {
      @guess_next_variable()
    }
  }

  false
}

// Rules out the current solution's subsets, which are those in which none of the first
// `variable_count` variables is true that is false in this one. The next call of `find_next` goes
// on from here.
pub fn Solver.exclude_subsets(edit self, variable_count: Size, edit budget: Budget) {
  require @phase is :at_solution

  claim if succeeds { @keeps_all_but_subsets(old self, variable_count) }
  claim @variable_count() == (old self).variable_count()
  claim budget.spent_since(old budget) >= if succeeds { old @trail.size } else { 0 }
  claim 2 * budget.spent_since(old budget) >= @stored_size() - (old self).stored_size()

  literals = @clause_against_subsets(variable_count, edit budget)
  level = @highest_level(literals)
  proof meeting_it_parts_from_a_guess(self, literals, level)
  if not literals.is_empty() { @remember(literals) }
  @backtrack(level, edit budget)
}

// Skips the guesses that can only lead to the current solution's subsets. It adds no clause, so
// it's for a caller whose own clauses rule out the rest of them.
pub fn Solver.skip_subsets(edit self, variable_count: Size, edit budget: Budget) {
  require @phase is :at_solution

  claim if succeeds { @keeps_all_but_subsets(old self, variable_count) }
  claim @variable_count() == (old self).variable_count()
  claim budget.spent_since(old budget) >= if succeeds { old @trail.size } else { 0 }
  claim @stored_size() == (old self).stored_size()

  literals = @clause_against_subsets(variable_count, edit budget)
  level = @highest_level(literals)
  proof meeting_it_parts_from_a_guess(self, literals, level)
  @backtrack(level, edit budget)
}

// One of the first `variable_count` variables that are false here is true. Those that became false
// last come first, so that the clause watches the first to be undone.
fn Solver.clause_against_subsets(self, variable_count: Size, edit budget: Budget) -> List<Literal> {
  proved require @phase is :at_solution

  claim every values: Assignment {
    if succeeds and @is_exceeded_by(values, variable_count) { values.satisfies(result) }
  }

  claim if succeeds { result.size <= @trail.size }
  claim budget.spent_since(old budget) == if succeeds { @trail.size } else { 0 }

  budget.spend(@trail.size)
  var literals = List<Literal>()
  for _at, literal in reverse @trail {
    invariant every done in _at..@trail.size {
      if @trail[done].variable() < variable_count and @trail[done].code % 2 == 1 {
        literals.has(@trail[done].negated())
      }
    }

    variable = literal.variable()
    if variable < variable_count and literal != Literal.of(variable) {
      literals.push(literal.negated())
    }
  }

  literals
}

// Takes back every guess, and keeps what was learned, so that more clauses can be added. It's for
// when the first solution won't do, since any that were passed would stay passed.
pub fn Solver.start_over(edit self, edit budget: Budget) {
  require @phase is :at_solution

  claim every values: Assignment {
    if succeeds and ((old self).will_list(values) or (old self).is_showing(values)) {
      @will_list(values)
    }
  }

  claim if succeeds { @guesses.is_empty() and @phase is :searching }
  claim @variable_count() == (old self).variable_count()
  claim budget.spent_since(old budget) >= if succeeds { old @trail.size } else { 0 }

  budget.spend(@trail.size)
  if not @guesses.is_empty() { @undo(1, edit budget) }

  // A new clause may watch literals that are false with no guess at all.
  @propagated = 0
  @phase = :searching
}

// Adds a clause during the search. A lone literal is doubled, so that there are two to watch.
fn Solver.remember(edit self, take literals: List<Literal>) {
  claim every values: Assignment {
    if (old self).can_reach(values) and values.satisfies(old literals) { @can_reach(values) }
  }

  claim @stored_size() == (old self).stored_size() + max(old literals.size, 2)

  if literals.size == 1 { literals.push(literals[0]) }

  @add_clause(literals)
}

// The guesses so far were made in another order, so it takes back those that it can before it
// draws any lesson from them.
fn Solver.start_agenda(edit self, edit budget: Budget) {
  proved require @phase is :searching

  claim if succeeds { @loses_nothing_from(old self) }
  claim @variable_count() == (old self).variable_count()
  claim @stored_size() == (old self).stored_size() and budget.spent_since(old budget) >= 0

  @agenda.start()
  if @fruitful < @guesses.size { @undo(@fruitful + 1, edit budget) }
}

fn Solver.guess_next_variable(edit self) {
  claim @loses_nothing_from(old self) and @stored_size() <= (old self).stored_size()
  claim (old @guesses).is_prefix_of(@guesses)

  latest = @urgent.pop()
  literal = if edit @agenda is :started(agenda) {
    variable = agenda.next(latest) else @next_variable
    if agenda.first_value(variable) { Literal.of(variable) } else { Literal.of(variable).negated() }
  } else {
    Literal.of(latest else @next_variable)
  }

  @guess(literal)
  if literal.variable() == @next_variable { @next_variable += 1 }
}

// Does nothing if the literal's variable has a value already.
fn Solver.guess(edit self, literal: Literal) {
  claim @loses_nothing_from(old self)

  if @is_true(literal) or @is_false(literal) { return }
  @guesses.push(Guess { literal, at: @trail.size })
  @truths[literal.code] = true
  @causes[literal.variable()] = Cause { level: @guesses.size }
  @trail.push(literal)
}

fn Solver.assign(edit self, literal: Literal, cause: Cause) {
  proved require every other in @trail { other.variable() != literal.variable() }
  proved require cause.level <= @guesses.size

  claim every values: Assignment {
    if (old self).can_reach(values)
        and (values.makes_true(literal) or values.parts_from(@guesses, cause.level)) {
      @can_reach(values)
    }
  }

  claim @trail.size == old @trail.size + 1

  @truths[literal.code] = true
  @causes[literal.variable()] = cause
  @trail.push(literal)
}

// Takes the other value of this level's guess, once all the solutions under it have been listed.
fn Solver.backtrack(edit self, level: Size, edit budget: Budget) {
  claim every values: Assignment {
    if succeeds and (old self).can_reach(values) and values.parts_from(old @guesses, level) {
      @phase is :searching and @can_reach(values)
    }
  }

  claim if succeeds { @phase is not :at_solution }
  claim @variable_count() == (old self).variable_count() and budget.spent_since(old budget) >= 0

  if level == 0 {
    @phase = :exhausted
    return
  }

  guess = @guesses[level - 1]
  @undo(level, edit budget)
  @fruitful = level - 1
  @assign(guess.literal.negated(), Cause { level: level - 1 })
}

// Undoes every value of this level or higher. What was learned since about lower levels stays.
fn Solver.undo(edit self, level: Size, edit budget: Budget) {
  require 1 <= level <= @guesses.size

  claim every values: Assignment {
    if (old self).can_reach(values) { @can_reach(values) }
  }

  claim if succeeds {
    @guesses == (old @guesses)[..level - 1] and @phase is :searching
  }

  claim budget.spent_since(old budget) >= if succeeds { @trail.size - @propagated } else { 0 }
  claim budget.spent_since(old budget) >= 0

  // What's undone was paid for when it was assigned, but what stays may be moved many times.
  start = @guesses[level - 1].at
  kept = @trail[start..].filter(literal => @causes[literal.variable()].level < level)
  budget.spend(kept.size)
  for at in start..@trail.size {
    invariant every code, is_true in @truths {
      if is_true { (old @truths)[code] }
    }

    invariant every done, other in @trail {
      @truths[other.code] == (done >= at or level_in(@causes, other) < level)
    }

    invariant @next_variable <= old @next_variable
    invariant every variable in 0..@next_variable { has_value(@truths, variable) }

    literal = @trail[at]
    if @causes[literal.variable()].level < level { continue }
    @truths[literal.code] = false
    @next_variable = min(@next_variable, literal.variable())
    if edit @agenda is :started(agenda) { agenda.reopen(literal.variable()) }
  }

  @trail.truncate(start)
  @trail.extend(kept)
  @guesses.truncate(level - 1)
  @propagated = start
  @phase = :searching
}

// Assigns every literal that's the last hope of some clause. Stops at a clause that has none, and
// returns its index.
fn Solver.propagate(edit self, edit budget: Budget) -> Size? {
  claim if succeeds {
    @loses_nothing_from(old self) and if result is some(broken) { @is_broken(broken) }
  }

  claim @stored_size() == (old self).stored_size()

  // Each literal is paid for, when it's assigned and when it's followed up.
  claim budget.spent_since(old budget)
    >= (@trail.size - old @trail.size) + (@propagated - old @propagated)
  claim budget.spent_since(old budget) >= 0

  while @propagated < @trail.size {
    budget.spend(1)
    falsified = @trail[@propagated].negated()
    if @visit_watchers(falsified, edit budget) is some(broken) { return broken }
    @propagated += 1
  }

  none
}

fn Solver.visit_watchers(edit self, falsified: Literal, edit budget: Budget) -> Size? {
  proved require @trail.has(falsified.negated())

  claim if succeeds {
    @loses_nothing_from(old self) and if result is some(broken) { @is_broken(broken) }
  }

  claim @stored_size() == (old self).stored_size()

  // Each visit to a clause is paid for.
  claim budget.spent_since(old budget) >= @trail.size - old @trail.size >= 0
  claim if succeeds and result is none {
    budget.spent_since(old budget) >= (old @watchers)[falsified.code].size
  }

  for at in reverse 0..@watchers[falsified.code].size {
    invariant @trail.has(falsified.negated()) and @loses_nothing_from(old self)

    // The clauses from `at` on have each cost a step.
    invariant budget.spent_since(old budget) >= (old @watchers)[falsified.code].size - at

    budget.spend(1)
    index = @watchers[falsified.code][at]
    edit clause = @clauses[index]
    if clause.literals[0] != falsified { clause.literals.swap(0, 1) }
    prove clause.literals[0] == falsified
    other = clause.literals[1]
    if @truths[other.code] { continue }

    if clause.replace_first_watch(@truths, edit budget) is some(watched) {
      _ = @watchers[falsified.code].swap_remove(at)
      @watchers[watched.code].push(index)
      continue
    }

    if @is_false(other) { return index }
    @assign_last_hope(index)
  }

  none
}

// Makes a clause's second literal true, when the rest are false.
fn Solver.assign_last_hope(edit self, index: Size) {
  proved require index < @clauses.size
  proved require every other in @trail {
    other.variable() != @clauses[index].literals[1].variable()
  }

  claim @loses_nothing_from(old self)
  claim @trail == old @trail + [@clauses[index].literals[1]]

  literals = @clauses[index].literals
  last_hope = literals[1]
  level = max(@level(literals[0]), @highest_level(literals[2..]))
  proof last_hope_is_forced(self, literals, last_hope, level)
  @assign(last_hope, Cause { level, clause: index })
}

// Moves an unwatched literal that isn't false to the front, and returns it.
fn Clause.replace_first_watch(edit self, truths: [Bool], edit budget: Budget) -> Literal? {
  claim every literal in old @literals { @literals.has(literal) }
  claim if succeeds and result is none {
    @literals == old @literals
      and every at in 2..@literals.size { truths.get(@literals[at].negated().code) == true }
  }

  claim @literals[1] == (old @literals)[1]
  claim @literals[0]
    == if succeeds and result is some(watched) { watched } else { (old @literals)[0] }

  // Each literal that's looked at is paid for.
  claim budget.spent_since(old budget)
    >= if fails { 0 } else if result is none { @literals.size - 2 } else { 1 }

  for _tried in 0..@literals.size - 2 {
    spec end = old @resume_at + _tried
    spec wrapped_end = end - (@literals.size - 2)

    invariant @resume_at == if end < @literals.size or _tried == 0 { end } else { wrapped_end }
    invariant every at in 2..@literals.size {
      if old @resume_at <= at < end or at < wrapped_end {
        truths.get(@literals[at].negated().code) == true
      }
    }

    budget.spend(1)
    at = @resume_at
    @resume_at = if at + 1 == @literals.size { 2 } else { at + 1 }
    if not truths[@literals[at].negated().code] {
      @literals.swap(0, at)
      return @literals[0]
    }
  }

  none
}

// The proofs above are written in these terms.

// A truth value for each variable.
pub spec data Assignment { values: List<Bool> }

pub spec fn Assignment.value(self, variable: Int) -> Bool { @values.get(variable) else false }

pub spec fn Assignment.makes_true(self, literal: Literal) -> Bool {
  @value(literal.variable()) == (literal.code % 2 == 0)
}

pub spec fn Assignment.satisfies(self, clause: [Literal]) -> Bool {
  any literal in clause { @makes_true(literal) }
}

pub spec fn Solver.is_solved_by(self, values: Assignment) -> Bool {
  every clause in @clauses { values.satisfies(clause.literals) }
}

pub spec fn Solver.variable_count(self) -> Int { @truths.size / 2 }

pub spec fn Solver.value(self, variable: Int) -> Bool { @truths.get(2 * variable) else false }

// What can grow as the search goes on. All else has a few items for each variable or clause.
pub spec fn Solver.stored_size(self) -> Int {
  @clauses.sum(clause => clause.literals.size) + @urgent.size
}

// The search hasn't started.
pub spec fn Solver.is_fresh(self) -> Bool { @trail.is_empty() and @phase is :searching }

// This solution is still to come.
pub spec fn Solver.will_list(self, values: Assignment) -> Bool {
  @can_reach(values) and match @phase {
    :searching => true
    :at_solution => not @is_heading_for(values)
    :exhausted => false
  }
}

// This is the solution that `is_true` reads.
pub spec fn Solver.is_at(self, values: Assignment) -> Bool {
  every variable in 0..@variable_count() { @value(variable) == values.value(variable) }
}

// It is, and the search would come to it again if it started over.
pub spec fn Solver.is_showing(self, values: Assignment) -> Bool {
  @is_at(values) and @can_reach(values)
}

// One of the first `count` variables is true there, and not here.
pub spec fn Solver.is_exceeded_by(self, values: Assignment, count: Int) -> Bool {
  any variable in 0..min(count, @variable_count()) {
    values.value(variable) and not @value(variable)
  }
}

// Each solution that was still to come still is, unless it's a subset of the one that it was at.
pub spec fn Solver.keeps_all_but_subsets(self, before: Solver, count: Int) -> Bool {
  every values: Assignment {
    if before.will_list(values) and before.is_exceeded_by(values, count) { @will_list(values) }
  }
}

spec fn Solver.is_heading_for(self, values: Assignment) -> Bool {
  every literal in @trail { values.makes_true(literal) }
}

// It's a solution, and where it parts from the trail, it parts from a guess that led there.
spec fn Solver.can_reach(self, values: Assignment) -> Bool {
  @is_solved_by(values) and every literal in @trail {
    values.makes_true(literal) or values.parts_from(@guesses, level_in(@causes, literal))
  }
}

// It makes one of the first `level` guesses false.
spec fn Assignment.parts_from(self, guesses: [Guess], level: Int) -> Bool {
  any at, guess in guesses { at < level and not @makes_true(guess.literal) }
}

// The first `level` guesses make this literal false.
spec fn Solver.refutes(self, literal: Literal, level: Int) -> Bool {
  @trail.has(literal.negated()) and level_in(@causes, literal) <= level
}

spec fn Solver.is_broken(self, index: Size) -> Bool {
  index < @clauses.size
    and every literal in @clauses[index].literals { @truths.get(literal.negated().code) == true }
}

proof fn last_hope_is_forced(solver: Solver, clause: [Literal], last_hope: Literal, level: Size) {
  require every literal in clause { literal == last_hope or solver.refutes(literal, level) }

  claim every values: Assignment {
    if solver.can_reach(values) and values.satisfies(clause) {
      values.makes_true(last_hope) or values.parts_from(solver.guesses, level)
    }
  }
}

proof fn meeting_it_parts_from_a_guess(solver: Solver, clause: [Literal], level: Size) {
  require every literal in clause { solver.refutes(literal, level) }

  claim every values: Assignment {
    if solver.can_reach(values) and values.satisfies(clause) {
      values.parts_from(solver.guesses, level)
    }
  }
}

spec fn Solver.loses_nothing_from(self, before: Solver) -> Bool {
  @truths.size == before.truths.size and @phase == before.phase and every values: Assignment {
    if before.can_reach(values) { @can_reach(values) }
  }
}

spec fn level_in(causes: [Cause], literal: Literal) -> Int {
  causes.get(literal.variable())?.level else 0
}

spec fn has_value(truths: [Bool], variable: Int) -> Bool {
  truths.get(2 * variable) == true or truths.get(2 * variable + 1) == true
}

spec fn Clause.watches_on(self, code: Int) -> Int {
  Int(@literals[0].code == code) + Int(@literals[1].code == code)
}
