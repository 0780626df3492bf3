// Long lists of maximal settlements, in which each mustn't cost more than those before it.

import random
import ../test/support/patterns { Order, Pattern }
import ../test/support/sketch { Sketch }
import ./model
import ./notation { signs, signs_of_each }

// Even a list of one has to pay for writing the rules, and for its dead ends.
const steps_to_start = 100_000

// Claim 0 is a plan that attacks nothing. The claims from `start` on are repeated, and have no
// attacks to or from the others, so each repeat can be settled in the ways that one alone can.
fn check_list(pattern: Pattern, order: Order, ways_of_one: [Text], length: Int) {
  (verdict, ids) = pattern.evaluate(order)
  attacks = pattern.sketch.attacks.sum(((from, _)) => {
    if from >= pattern.start { pattern.count } else { 1 }
  })

  max_steps = steps_to_start + length * 12 * (ids.size + attacks)
  :all(found) = verdict.settle(max_steps, :maximal) else panic("the budget ran out")
  ways = signs_of_each(ids, found)
  expect ways.size == length and Set.of(ways).size == length

  size = pattern.end - pattern.start
  for at in pattern.start..ids.size by size {
    expect ways.all(way => ways_of_one.any(one => one == way[at..at + size]))
  }
}

test "a plan on any small disputes has its maximal settlements listed at a steady cost" {
  set_time_limit(120s)
  seed = u64(each(0..40))
  var rng = random.new(seed)
  size = 2 + rng.below(5)
  var sketch = Sketch { size: 1 + size, attacks: [(1, 0)] }
  for target in 1..=size {
    attacker = 1 + rng.below(size)
    sketch.attacks.push((attacker, target))
    if rng.below(2) == 0 { sketch.attacks.push((target, attacker)) }
    if rng.below(4) == 0 { sketch.attacks.push((target, 0)) }
  }

  ways_of_one = model.settlements(sketch, :maximal).map(labels => signs(labels[1..]))
  var count = 1
  while count < 13 and ways_of_one.size.pow(count + 1) <= 8192 { count += 1 }
  pattern = Pattern { sketch, start: 1, end: sketch.size, count }
  check_list(pattern, :shuffled(seed), ways_of_one, ways_of_one.size.pow(count))
}

// Ten of the circle's claims can only be accepted together.
test "so has a plan on standoffs and a circle of twenty" {
  var sketch = Sketch { size: 23, attacks: [(1, 0), (21, 0), (21, 22), (22, 21)] }
  for node in 1..=20 { sketch.attacks.push((node, 1 + node % 20)) }
  count = each(7, 12)
  pattern = Pattern { sketch, start: 21, end: 23, count }
  check_list(pattern, each(Order.as_named, Order.reversed), ["+-", "-+"], 2 << count)
}
