// Runs each call on debates of a million claims, in the shapes that would make a careless version
// take quadratic time or run out of stack.

import standing { Debate, Goal, Id }

const size = 1_000_000

fn check(holds: Bool, what: Str) {
  if not holds { panic("wrong answer: {what}") }
}

// Each claim attacks the one before it.
fn chain(length: Int) -> Debate<Int> {
  var debate = Debate<Int>.new(), last = debate.add(0)
  for n in 1..length { last = debate.object_to(last, n) }
  debate
}

fn long_chain() {
  debate = chain(size)
  verdict = debate.evaluate()
  check(verdict.labeled(:accepted).size == size / 2, "every other claim stands")
  outline = verdict.explain(debate.ids()[0]).outline(id => "{debate.get(id)}")
  check(outline.count("\n") == size, "the outline has a line for each claim")
}

// One claim has half a million challenges, which fall one round at a time.
fn slow_siege() {
  var debate = chain(size - 1)
  ids = debate.ids()
  besieged = debate.add(-1)
  for n in 1..ids.size by 2 { debate.add_attack(ids[n], besieged) }
  verdict = debate.evaluate()
  check(verdict.label(besieged) is :accepted, "the besieged claim stands")
  check(verdict.explain(besieged).steps[0].children.size == size / 2 - 1, "each challenge is shown")
}

fn count_settlements(debate: Debate<Int>, goal: Goal) -> Int? {
  :all(found) = debate.evaluate().settle(200 * size, goal) else return none
  found.size
}

fn even_ring() {
  var debate = chain(size)
  ids = debate.ids()
  debate.add_attack(ids[0], ids[size - 1])
  steps = debate.evaluate().explain(ids[0]).steps
  check(steps[size].mention == :circular(0), "the explanation comes back around")
  check(count_settlements(debate, :consistent) == 3, "a ring is settled two ways, or left open")
}

// One claim and each of the others attack one another.
fn star() {
  var debate = Debate<Int>.new()
  hub: Id = debate.add(0)
  for n in 1..size { debate.add_attack(hub, debate.object_to(hub, n)) }
  check(count_settlements(debate, :total) == 2, "the hub wins, or all the others do")
  check(count_settlements(debate, :maximal) == 2, "no other settlement is maximal")
}

fn many_standoffs() {
  var debate = Debate<Int>.new()
  for n in 0..size / 2 {
    yes = debate.add(n)
    debate.add_attack(yes, debate.object_to(yes, -n))
  }

  found = debate.evaluate().settle(200 * size, :maximal, max_count: 3)
  check(found is :more([_, _, _]), "three settlements are listed")
}

fn main() {
  long_chain()
  slow_siege()
  even_ring()
  star()
  many_standoffs()
}
