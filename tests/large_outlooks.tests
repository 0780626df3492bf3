// Outlooks in debates that have far too many settlements to go through.

import random
import standing { Goal, Id, Label, Supposition, Verdict }
import ./model { Sketch }
import ./patterns { Pattern, orders }

// The labels that are possible. The others have to be ruled out within ten million steps.
fn possible(verdict: Verdict, id: Id, goal: Goal, supposing: [Supposition] = []) -> List<Label> {
  outlook = verdict.outlook(id, 10_000_000, goal, supposing)
  Label.all.filter(label => match outlook.of(label) {
    :possible(_) => true
    :ruled_out => false
    :unknown => panic("the budget ran out")
  })
}

// Claim 0 is a plan that attacks nothing. A few shared claims may attack any others. Each thread
// has any attacks within it, and its last claim attacks the plan.
fn threads(seed: u64, count: Int) -> Pattern {
  var rng = random.new(seed)
  start = 1 + rng.below(4)
  size = start + 3 + rng.below(5)
  var sketch = Sketch { size, attacks: [(size - 1, 0)] }
  for shared in 1..start {
    sketch.attacks.push((1 + rng.below(start - 1), shared))
    if rng.below(2) == 0 { sketch.attacks.push((shared, rng.below(size))) }
  }

  for target in start..size {
    attacker = start + rng.below(size - start)
    sketch.attacks.push((attacker, target))
    if rng.below(3) == 0 { sketch.attacks.push((target, attacker)) }
    if rng.below(2) == 0 {
      sketch.attacks.push((start + rng.below(size - start), target))
    }
  }

  Pattern { sketch, start, end: size, count }
}

// Any thread can be settled as another is, so more threads give the plan no new label.
test "a plan that hangs on thirty threads of any one shape has the outlook that one gives it" {
  set_time_limit(120s)
  seed = u64(each(0..150))
  goal = each(Goal.all)
  (small, small_ids) = threads(seed, 1).evaluate(:as_named)
  :all(listed) = small.settle(1_000_000, goal) else panic("the budget is ample")
  wanted = Label.all.filter(label => listed.any(way => way.label(small_ids[0]) == label))
  for order in orders(1) {
    (verdict, ids) = threads(seed, 30).evaluate(order)
    expect possible(verdict, ids[0], goal) == wanted
  }
}

test "a plan that attacks the disputes that it hangs on still gets its outlook" {
  (attacks, start, wanted) = each(
    ("bc cd de eb bf cf fa ab", 1, [Label.accepted][..]),
    ("ab cd dc ce df be bf eg fg ga", 2, [Label.accepted, :defeated][..]),
    ("ab bc cd da ef fe ed", 1, [Label.accepted, :defeated][..]),
  )

  sketch = Sketch.parse(attacks)
  debate = Pattern { sketch, start, end: sketch.size, count: 30 }
  (verdict, ids) = debate.evaluate(each(orders(10)))
  expect possible(verdict, ids[0], :maximal) == wanted
}
