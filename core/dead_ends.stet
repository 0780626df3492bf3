// Gets past a dead end, where a clause is broken because all its literals are false.
//
// Taking back just the latest guess would meet the same dead end again, for each combination of the
// guesses that had no part in it. So the solver finds the values that are to blame, and keeps a
// lesson: a clause that says that they can't all hold. In the literature, this is conflict-driven
// clause learning, with chronological backtracking.

part of solver

fn Solver.leave_dead_end(edit self, broken: Size, edit budget: Budget) {
  claim every values: Assignment {
    if succeeds and (old self).can_reach(values) { @phase is :searching and @can_reach(values) }
  }

  claim @variable_count() == (old self).variable_count()
  claim budget.spent_since(old budget) >= @stored_size() - (old self).stored_size() >= 0

  // The guesses below the dead end's level stay.
  claim every literal in (old @clauses)[broken].literals {
    if succeeds {
      @keeps_guesses_below(level_in(old @causes, literal), old self)
    }
  }

  literals = @clauses[broken].literals
  budget.spend(literals.size)
  level = @highest_level(literals)
  proof meeting_it_parts_from_a_guess(self, literals, level)

  // Guessing these next keeps the search at the trouble. If it went on in order, its lessons would
  // name the guesses on the way there, and be of no use once any of those changed.
  for literal in literals { @urgent.push(literal.variable()) }

  // If a fruitful guess were only undone, it could be made again, and its solutions listed twice.
  if level <= @fruitful {
    @backtrack(level, edit budget)
  } else {
    @learn(broken, level, edit budget)
  }
}

// Undoes the dead end's level, and assigns the value that its lesson then forces. The guesses of
// lower levels stay even if they had no part in it, or each lesson would cost the work of them all.
fn Solver.learn(edit self, broken: Size, level: Size, edit budget: Budget) {
  proved require broken < @clauses.size and level > 0

  claim every values: Assignment {
    if succeeds and (old self).can_reach(values) { @phase is :searching and @can_reach(values) }
  }

  claim @variable_count() == (old self).variable_count()
  claim budget.spent_since(old budget) >= @stored_size() - (old self).stored_size() >= 0
  claim if succeeds { @keeps_guesses_below(level, old self) }

  (last_hope, others) = @find_lesson(broken, level, edit budget)
  budget.spend(2 + others.size)
  cause = Cause { level: @highest_level(others), clause: @clauses.size }

  // The lesson watches the two literals that are the first to be undone.
  var lesson = [last_hope] + others
  if others.find_max_by(literal => @level(literal)) is some(at) { lesson.swap(1, 1 + at) }

  proof meeting_it_parts_from_a_guess(self, others, cause.level)
  @undo(level, edit budget)

  // The guesses that are left are enough to make the lesson's other literals false.
  prove every values: Assignment {
    if (old self).can_reach(values) {
      values.makes_true(last_hope) or values.parts_from(@guesses, cause.level)
    }
  }

  @remember(lesson)
  @assign(last_hope, cause)
}

// Starts from the broken clause, and replaces the latest literal with those that made it false,
// until only one of this level is left. Returns that one, and those of lower levels.
fn Solver.find_lesson(
  self,
  broken: Size,
  level: Size,
  edit budget: Budget,
) -> (Literal, List<Literal>) {
  // A lesson rules out no solution that's still to come.
  claim every values: Assignment {
    if succeeds and @can_reach(values) { values.makes_true(result.0) or values.satisfies(result.1) }
  }

  claim if succeeds {
    level_in(@causes, result.0) >= level
      and every literal in result.1 { level_in(@causes, literal) < level }
  }

  claim budget.spent_since(old budget) >= 0

  var blame = Blame { level }
  @blame_all(@clauses[broken].literals, none, edit blame, edit budget)
  for literal in reverse @trail {
    invariant blame.level == level and blame.is_split_by(@causes)
    invariant every values: Assignment {
      if @can_reach(values) { blame.is_met_by(values) }
    }

    budget.spend(1)
    if not blame.latest.has(literal.negated()) { continue }
    _ = blame.latest.swap_remove(literal.negated())
    prove every values: Assignment {
      if @can_reach(values) { not values.makes_true(literal) or blame.is_met_by(values) }
    }

    if blame.latest.is_empty() { return (literal.negated(), blame.earlier.keys()) }
    index = @causes[literal.variable()].clause else panic("a level has two guesses")
    @blame_all(@clauses[index].literals, literal, edit blame, edit budget)
  }

  panic("the dead end has no literal of its own level")
}

// A lesson in the making. Its literals are all false, and are split by whether they're of `level`.
type Blame { level: Size, latest: Set<Literal> = Set(), earlier: Set<Literal> = Set() }

// A literal that's false with no guess at all can never help, and is left out.
fn Solver.blame_all(
  self,
  literals: [Literal],
  except: Literal?,
  edit blame: Blame,
  edit budget: Budget,
) {
  claim every values: Assignment {
    if (old blame).is_met_by(values) { blame.is_met_by(values) }
  }

  claim every values: Assignment {
    if succeeds and @can_reach(values) and values.satisfies(literals) {
      blame.is_met_by(values) or (except is some(literal) and values.makes_true(literal))
    }
  }

  claim if (old blame).is_split_by(@causes) { blame.is_split_by(@causes) }
  claim budget.spent_since(old budget) == if succeeds { literals.size } else { 0 }

  budget.spend(literals.size)
  for _at, literal in literals {
    invariant if (old blame).is_split_by(@causes) { blame.is_split_by(@causes) }
    invariant every done in 0.._at {
      literals[done] == except or blame.has(literals[done]) or @refutes(literals[done], 0)
    }

    if literal == except { continue }
    level = @level(literal)
    if level >= blame.level {
      blame.latest.add(literal)
    } else if level > 0 {
      blame.earlier.add(literal)
    }
  }
}

// The proofs above are written in these terms.

spec fn Solver.keeps_guesses_below(self, level: Int, before: Solver) -> Bool {
  @guesses.is_prefix_of(before.guesses) and @guesses.size >= level - 1
}

spec fn Blame.has(self, literal: Literal) -> Bool { @latest.has(literal) or @earlier.has(literal) }

spec fn Blame.is_met_by(self, values: Assignment) -> Bool {
  any literal: Literal { @has(literal) and values.makes_true(literal) }
}

spec fn Blame.is_split_by(self, causes: [Cause]) -> Bool {
  (every literal in @latest { level_in(causes, literal) >= @level })
    and every literal in @earlier { level_in(causes, literal) < @level }
}
