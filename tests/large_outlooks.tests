// Outlooks in debates that have far too many settlements to go through.

import random
import standing { Goal, Id, Label, Prospect, Supposition }
import ../test/support/patterns {
  Pattern, contested_plan, objection, orders, reply, ring_b, thirty_of, with_ring,
}
import ../test/support/sketch { Sketch }
import ./expectations { possible }

fn accepts_every_reply(prospect: Prospect, ids: [Id]) -> Bool {
  :possible(witness) = prospect else return false
  List.filled_by(30, n => ids[reply(n)]).all(id => witness.label(id) is :accepted)
}

test "the contested plan stands sometimes, when every reply wins" {
  (verdict, ids) = contested_plan().evaluate(each(orders(20)))
  goal = each(Goal.all)
  expect possible(verdict, ids[0], goal)
    == if goal is :consistent { Label.all.map(label => label) } else { [:accepted, :defeated] }

  outlook = verdict.outlook(ids[0], 10_000_000, goal)
  expect outlook.summary() is :sometimes_stands and accepts_every_reply(outlook.accepted, ids)

  unpaid = verdict.outlook(ids[0], 0, goal)
  expect unpaid.accepted is :unknown and unpaid.defeated is :unknown
  expect unpaid.summary() is :unknown
}

// In each, a is the plan, and the last claim is a worry.
const standoff_and_worry = "bc cb bd cd da"
const rivals_and_worry = "bc cb bd db cd dc be ce de ea"
const circle_and_worry = "bc cd de eb bf cf fa"

test "a plan stands always if each worry falls whoever wins, unless a dispute is left open" {
  debate = thirty_of(each(standoff_and_worry, rivals_and_worry, circle_and_worry))
  (verdict, ids) = debate.evaluate(each(orders(20)))
  for goal in [Goal.maximal, :total] {
    expect possible(verdict, ids[0], goal) == [:accepted]
    expect verdict.outlook(ids[0], 10_000_000, goal).summary() is :always_stands
  }

  expect possible(verdict, ids[0], :consistent) == [:accepted, :undecided]
  expect verdict.outlook(ids[0], 10_000_000).summary() is :sometimes_stands
}

test "with a ring against it, the contested plan never stands, and nothing total fits" {
  (verdict, ids) = with_ring(contested_plan()).evaluate(each(orders(20)))
  expect possible(verdict, ids[0], :maximal) == [:defeated, :undecided]
  outlook = verdict.outlook(ids[0], 10_000_000, :maximal)
  expect outlook.summary() is :never_stands and accepts_every_reply(outlook.undecided, ids)
  expect verdict.outlook(ids[0], 10_000_000, :total).summary() is :nothing_fits
}

test "with a ring against it, a plan whose worries all fall stays undecided" {
  debate = with_ring(thirty_of(each(standoff_and_worry, rivals_and_worry, circle_and_worry)))
  (verdict, ids) = debate.evaluate(each(orders(20)))
  expect possible(verdict, ids[0], :maximal) == [:undecided]
}

test "supposing the contested plan accepted leaves one settlement, which accepts every reply" {
  (verdict, ids) = contested_plan().evaluate(each(orders(20)))
  :all([only]) = verdict.settle(10_000_000, each(Goal.all), supposing: [:accepted(ids[0])])
    else panic("there's one")
  expect accepts_every_reply(:possible(only), ids)
}

test "supposing that it falls though 29 replies win, the last objection stands always" {
  (verdict, ids) = contested_plan().evaluate(each(orders(20)))
  supposing =
    [Supposition.defeated(ids[0])] + List.filled_by(29, n => Supposition.accepted(ids[reply(n)]))
  outlook = verdict.outlook(ids[objection(29)], 10_000_000, each(Goal.all), supposing)
  expect outlook.summary() is :always_stands
}

test "nothing fits if the contested plan and an objection are both supposed accepted" {
  (verdict, ids) = contested_plan().evaluate(each(orders(20)))
  goal = each(Goal.all)
  supposing = [reply(0), objection(1), reply(2), 0].map(at => Supposition.accepted(ids[at]))
  expect verdict.settle(10_000_000, goal, supposing: supposing) is :all([])
  expect verdict.outlook(ids[0], 10_000_000, goal, supposing).summary() is :nothing_fits
}

test "nothing fits if a claim of the ring is supposed accepted" {
  (verdict, ids) = with_ring(contested_plan()).evaluate(each(orders(20)))
  supposing = [reply(0), ring_b].map(at => Supposition.accepted(ids[at]))
  expect possible(verdict, ids[0], each(Goal.all), supposing) == []
}

// Claim 0 is a plan that attacks nothing. A few shared claims may attack any others. Each thread
// has any attacks within it, and its last claim attacks the plan.
fn plan_on_threads(seed: u64, count: Int) -> Pattern {
  var rng = random.new(seed)
  start = 1 + rng.below(4)
  size = start + 3 + rng.below(5)
  var sketch = Sketch { size, attacks: [(size - 1, 0)] }
  for shared in 1..start {
    sketch.attacks.push((1 + rng.below(start - 1), shared))
    if rng.below(2) == 0 { sketch.attacks.push((shared, rng.below(size))) }
  }

  for target in start..size {
    attacker = start + rng.below(size - start)
    sketch.attacks.push((attacker, target))
    if rng.below(3) == 0 { sketch.attacks.push((target, attacker)) }
    if rng.below(2) == 0 {
      sketch.attacks.push((start + rng.below(size - start), target))
    }
  }

  Pattern { sketch, start, end: size, count }
}

// Any thread can be settled as another is, so more threads give the plan no new label.
test "a plan that hangs on thirty threads of any one shape has the outlook that one gives it" {
  set_time_limit(120s)
  seed = u64(each(0..150))
  goal = each(Goal.all)
  (small, small_ids) = plan_on_threads(seed, 1).evaluate(:as_named)
  :all(listed) = small.settle(1_000_000, goal) else panic("the budget is ample")
  wanted = Label.all.filter(label => listed.any(way => way.label(small_ids[0]) == label))
  for order in orders(1) {
    (verdict, ids) = plan_on_threads(seed, 30).evaluate(order)
    expect possible(verdict, ids[0], goal) == wanted
  }
}

test "a plan that attacks the disputes that it hangs on still gets its outlook" {
  (attacks, start, wanted) = each(
    ("bc cd de eb bf cf fa ab", 1, [Label.accepted][..]),
    ("ab cd dc ce df be bf eg fg ga", 2, [Label.accepted, :defeated][..]),
    ("ab bc cd da ef fe ed", 1, [Label.accepted, :defeated][..]),
  )

  sketch = Sketch.parse(attacks)
  debate = Pattern { sketch, start, end: sketch.size, count: 30 }
  (verdict, ids) = debate.evaluate(each(orders(10)))
  expect possible(verdict, ids[0], :maximal) == wanted
}
