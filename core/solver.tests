import ./agenda { Turn }
import ./budget { OutOfSteps }

const variable_count = 5

type Variable = Int where 0 <= it < variable_count
type Term = (Variable, Bool)
type Formula = List<(Term, Term, List<Term>)>

fn literal_of(term: Term) -> Literal {
  if term.1 { Literal.of(term.0) } else { Literal.of(term.0).negated() }
}

fn agenda_of(stages: [Variable]) -> Agenda { Agenda.new(stages.map(stage => Turn { stage })) }

fn solver_for(formula: Formula, take agenda: Agenda? = none) -> Solver {
  var solver = Solver.new(variable_count, agenda)
  for (first, second, rest) in formula {
    solver.add_clause(([first, second] + rest).map(literal_of))
  }

  solver
}

fn Solver.values(self) -> List<Bool> {
  List.filled_by(variable_count, variable => @is_true(Literal.of(variable)))
}

// Tries every assignment, in ascending order.
fn solutions_of(formula: Formula) -> List<List<Bool>> {
  var solutions = List<List<Bool>>()
  for bits in 0..(1 << variable_count) {
    values = List.filled_by(variable_count, at => ((bits >> (variable_count - 1 - at)) & 1) == 1)
    holds = formula.all(((first, second, rest)) => {
      ([first, second] + rest).any(((variable, value)) => values[variable] == value)
    })

    if holds { solutions.push(values) }
  }

  solutions
}

fn is_subset(a: [Bool], b: [Bool]) -> Bool { List.filled_by(a.size, at => a[at] and b[at]) == a }

fn largest_of(all: [List<Bool>]) -> List<List<Bool>> {
  all.filter(a => all.all(b => a == b or not is_subset(a, b)))
}

test "it lists each solution once, and before its subsets" (
  formula: Formula,
  stages: [Variable; variable_count],
) {
  var solver = solver_for(formula, if each(false, true) { agenda_of(stages) } else { none })
  var budget = Budget.new(1_000_000), found = List<List<Bool>>()
  while solver.find_next(edit budget) { found.push(solver.values()) }
  expect found.sorted() == solutions_of(formula)
  for at, later in found {
    expect not found[..at].any(earlier => is_subset(earlier, later))
  }

  expect not solver.find_next(edit budget)
}

test "excluding subsets leaves just the largest solutions" (formula: Formula) {
  var solver = solver_for(formula), budget = Budget.new(1_000_000), found = List<List<Bool>>()
  while solver.find_next(edit budget) {
    found.push(solver.values())
    solver.exclude_subsets(variable_count, edit budget)
  }

  expect found.sorted() == largest_of(solutions_of(formula))
}

test "skipping subsets loses none of the largest solutions" (formula: Formula) {
  var solver = solver_for(formula), budget = Budget.new(1_000_000), found = List<List<Bool>>()
  while solver.find_next(edit budget) {
    found.push(solver.values())
    solver.skip_subsets(variable_count, edit budget)
  }

  expect largest_of(found).sorted() == largest_of(solutions_of(formula))
}

test "it stops when its budget is spent" {
  var solver = Solver.new(100), budget = Budget.new(50)
  expect solver.find_next(edit budget) fails OutOfSteps {}
}

fn steps_to_solve(variables: Size, clauses: [List<Literal>]) -> Int {
  var solver = Solver.new(variables), budget = Budget.new(1_000_000)
  for clause in clauses { solver.add_clause(clause) }
  expect solver.find_next(edit budget)
  1_000_000 - budget.steps_left
}

test "a variable costs a step to guess, and another to follow up" {
  expect steps_to_solve(102, []) - steps_to_solve(2, []) == 200
}

test "each visit to a clause costs a step" {
  clause = [Literal.of(0).negated(), Literal.of(1)]
  expect steps_to_solve(2, List.filled(100, copy clause[..])) - steps_to_solve(2, []) == 100
}

test "each literal that's passed over in a clause costs a step" {
  long = List.filled(102, Literal.of(0).negated()) + [Literal.of(1)]
  expect steps_to_solve(2, [long]) - steps_to_solve(2, [copy long[100..]]) >= 100
}

// No values of two variables will do, and `others` variables come before them.
fn steps_to_refute(others: Size) -> Int {
  var solver = Solver.new(others + 2), budget = Budget.new(1_000_000)
  (first, second) = (Literal.of(others), Literal.of(others + 1))
  for a in [first, first.negated()] {
    for b in [second, second.negated()] { solver.add_clause([a, b]) }
  }

  expect not solver.find_next(edit budget)
  1_000_000 - budget.steps_left
}

test "a variable that has no part in a dead end is only guessed once" {
  expect steps_to_refute(100) - steps_to_refute(0) == 200
}

test "excluding subsets costs a step for each variable" {
  var solver = Solver.new(100), budget = Budget.new(1000), allowance = Budget.new(100)
  expect solver.find_next(edit budget)
  solver.exclude_subsets(100, edit allowance)
  expect allowance.steps_left == 0
}

test "assuming literals leaves just the solutions that have them" (
  formula: Formula,
  assumed: List<Term>,
) {
  var solver = solver_for(formula), budget = Budget.new(1_000_000), found = List<List<Bool>>()
  for term in assumed { solver.assume(literal_of(term)) }
  while solver.find_next(edit budget) { found.push(solver.values()) }
  expect found.sorted()
    == solutions_of(formula).filter(values => assumed.all(((at, value)) => values[at] == value))
}

test "each search with required literals finds a solution just if one has them" (
  formula: Formula,
  stages: [Variable; variable_count],
  searches: List<List<Term>>,
) {
  var solver = solver_for(formula, if each(false, true) { agenda_of(stages) } else { none })
  var budget = Budget.new(1_000_000)
  for terms in searches {
    required = terms.first_items(3)
    solutions =
      solutions_of(formula).filter(values => required.all(((at, value)) => values[at] == value))
    is_found = solver.find_with(required.map(literal_of), edit budget)
    expect if is_found { solutions.has(solver.values()) } else { solutions.is_empty() }
  }
}
