// Runs each call on debates of a million claims, in the shapes that would make a careless version
// take quadratic time or run out of stack.

import standing { Debate, Goal, Id, Supposition }
import ./support/patterns { Pattern }
import ./support/script { check }
import ./support/sketch { timetable }

const size = 1_000_000

// Each claim attacks the one before it.
fn chain(length: Int) -> Debate<Int> {
  var debate = Debate<Int>.new(), last = debate.add(0)
  for n in 1..length { last = debate.object_to(last, n) }
  debate
}

fn long_chain() {
  debate = chain(size)
  verdict = debate.evaluate()
  check(verdict.labeled(:accepted).size == size / 2, "every other claim stands")
  outline = verdict.explain(debate.ids()[0]).outline(id => "{debate.get(id)}")
  check(outline.count("\n") == size, "the outline has a line for each claim")
}

// One claim has half a million challenges, which fall one round at a time.
fn slow_siege() {
  var debate = chain(size - 1)
  ids = debate.ids()
  besieged = debate.add(-1)
  for n in 1..ids.size by 2 { debate.add_attack(ids[n], besieged) }
  verdict = debate.evaluate()
  check(verdict.label(besieged) is :accepted, "the besieged claim stands")
  check(verdict.explain(besieged).steps[0].children.size == size / 2 - 1, "each challenge is shown")
}

fn count_settlements(debate: Debate<Int>, goal: Goal) -> Int? {
  :all(found) = debate.evaluate().settle(200 * size, goal) else return none
  found.size
}

// A million suppositions agree with the default verdict, and the last one doesn't.
fn decided_rulings() {
  debate = chain(size)
  verdict = debate.evaluate()
  var supposing = debate.ids().map(id => {
    if verdict.label(id) is :accepted { Supposition.accepted(id) } else { :defeated(id) }
  })

  check(verdict.settle(0, :total, none, supposing) is :all([_]), "the default verdict fits")
  supposing.push(:accepted(debate.ids()[0]))
  check(verdict.find_clash(0, :total, supposing) is :clash([_]), "the last one clashes alone")
}

fn even_ring() {
  var debate = chain(size)
  ids = debate.ids()
  debate.add_attack(ids[0], ids[size - 1])
  steps = debate.evaluate().explain(ids[0]).steps
  check(steps[size].mention == :circular(0), "the explanation comes back around")
  check(count_settlements(debate, :consistent) == 3, "a ring is settled two ways, or left open")
  outlook = debate.evaluate().outlook(ids[0], 500 * size, :maximal)
  check(outlook.undecided is :ruled_out, "an alliance of half the ring is found")
}

// One claim and each of the others attack one another.
fn star() {
  var debate = Debate<Int>.new()
  center: Id = debate.add(0)
  for n in 1..size { debate.add_attack(center, debate.object_to(center, n)) }
  check(count_settlements(debate, :total) == 2, "the center wins, or all the others do")
  check(count_settlements(debate, :maximal) == 2, "no other settlement is maximal")
  check(
    debate.evaluate().outlook(center, 500 * size, :maximal).undecided is :ruled_out,
    "one side wins",
  )
}

fn many_standoffs() {
  var debate = Debate<Int>.new()
  for n in 0..size / 2 {
    yes = debate.add(n)
    debate.add_attack(yes, debate.object_to(yes, -n))
  }

  found = debate.evaluate().settle(200 * size, :maximal, max_count: 3)
  check(found is :more([_, _, _]), "three settlements are listed")

  supposing = debate.ids().map(id => Supposition.accepted(id))
  check(
    debate.evaluate().find_clash(size, :maximal, supposing) is :out_of_steps,
    "it stops in time",
  )

  bystander(debate)
}

// A comment that nothing attacks, beside a debate that's large or tangled.
fn bystander(take debate: Debate<Int>) {
  comment = debate.add(-1)
  verdict = debate.evaluate()
  check(verdict.outlook(comment, 0).summary() is :always_stands, "it stands, with no search")
  :fits(witness) = verdict.find_clash(0, supposing: [:accepted(comment)]) else panic("it fits")
  check(witness.settled_as(:undecided).size == comment.index, "the rest is left undecided")

  // Now it's one side of a standoff, which is all that has to be paid for.
  rival = debate.object_to(comment, -2)
  debate.add_attack(comment, rival)
  contested = debate.evaluate()
  check(contested.outlook(comment, 1000).summary() is :sometimes_stands, "either side can win")
  both: List<Supposition> = [:accepted(comment), :accepted(rival)]
  check(contested.find_clash(1000, :maximal, both) is :clash([_, _]), "they can't both win")
}

// Each objection to a plan is in a standoff, and attacks itself, so each is a dead end to learn
// from.
fn many_dead_ends() {
  var debate = Debate<Int>.new()
  plan = debate.add(0)
  for n in 1..size / 2 {
    objection = debate.object_to(plan, n)
    debate.add_attack(objection, objection)
    debate.add_attack(objection, debate.object_to(objection, -n))
  }

  check(count_settlements(debate, :maximal) == 1, "every reply wins")
  outlook = debate.evaluate().outlook(plan, 200 * size, :total)
  check(outlook.summary() is :always_stands, "so the plan stands")
  fit = debate.evaluate().find_clash(200 * size, :maximal, [:defeated(plan), :accepted(plan)])
  check(fit is :clash([:defeated(_)]), "supposing it defeated is a clash")
}

fn talks_in(slots: Int) -> Debate<Int> { Pattern.once(timetable(slots)).build(:as_named).0 }

fn tangle() {
  check(count_settlements(talks_in(5), :total) == 0, "six talks don't fit in five slots")
  found = talks_in(10).evaluate().settle(100_000_000, :total)
  check(found is :out_of_steps([]), "README.md's example runs out of steps")
  check(talks_in(10).evaluate().find_clash(size, :total) is :out_of_steps, "so does its clash")
  bystander(talks_in(17))
}

fn main() {
  long_chain()
  slow_siege()
  decided_rulings()
  even_ring()
  star()
  many_standoffs()
  many_dead_ends()
  tangle()
}
