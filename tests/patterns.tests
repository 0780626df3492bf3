// Large debates that repeat a small one, and the orders that they can be added in.

import random
import standing { Debate, Goal, Id, Label, Supposition, Verdict }
import ../test/support/sketch { Sketch }

// A sketch in which the claims from `start` up to `end` come `count` times, with all their attacks.
pub data Pattern { sketch: Sketch, start: Int, end: Int, count: Int }

// Where a claim of the sketch is in the whole debate, as seen from one of the repeats.
pub fn Pattern.place(self, node: Int, repeat: Int) -> Int {
  if node < @start { return node }
  node + (@end - @start) * if node < @end { repeat } else { @count - 1 }
}

// `:by_role` has every repeat's first claim, then every repeat's second, and so on.
pub type Order = as_named | reversed | by_role | by_role_reversed | shuffled(u64)

pub fn orders(shuffles: Int) -> List<Order> {
  fixed: List<Order> = [:as_named, :reversed, :by_role, :by_role_reversed]
  fixed + List.filled_by(shuffles, seed => Order.shuffled(u64(seed)))
}

// Takes items that are listed by role, and returns each once.
fn Order.arrange<T: Key + Ordered + Plain>(self, by_role: [T]) -> List<T> {
  var items = Set.of(by_role).keys()
  if self is :as_named | :reversed { items.sort() }
  if self is :reversed | :by_role_reversed { items.reverse() }
  if self is :shuffled(seed) {
    var rng = random.new(seed)
    rng.shuffle(edit items)
  }

  items
}

// Returns the ids in the pattern's order, whichever the claims were added in.
pub fn Pattern.evaluate(self, order: Order) -> (Verdict, List<Id>) {
  repeats = List.filled_by(@count, repeat => repeat)
  roles = List.filled_by(@sketch.size, node => node)
  nodes = order.arrange(roles.flat_map(node => repeats.map(repeat => @place(node, repeat))))
  attacks = order.arrange(@sketch.attacks.flat_map(((from, to)) => {
    repeats.map(repeat => (@place(from, repeat), @place(to, repeat)))
  }))

  var debate = Debate<Int>.new()
  for node in nodes { _ = debate.add(node) }
  ids = debate.ids().sorted_by(id => debate.get(id))
  for (from, to) in attacks { debate.add_attack(ids[from], ids[to]) }
  (debate.evaluate(), ids)
}

// Claim a is a plan, and all the others are repeated.
pub fn thirty_of(attacks: Str) -> Pattern {
  sketch = Sketch.parse(attacks)
  Pattern { sketch, start: 1, end: sketch.size, count: 30 }
}

// A plan and thirty standoffs, in which each objection attacks the plan.
pub fn contested_plan() -> Pattern { thirty_of("ba bc cb") }

// Where the contested plan's claims are, counting its standoffs from 0.
pub fn objection(standoff: Int) -> Int { 1 + 2 * standoff }

pub fn reply(standoff: Int) -> Int { 2 + 2 * standoff }

pub const ring_b = 62

// Adds three claims at the end. A attacks B and the plan, B attacks C, and C attacks A.
pub fn with_ring(take pattern: Pattern) -> Pattern {
  a = pattern.sketch.size
  pattern.sketch.size += 3
  pattern.sketch.attacks.extend([(a, 0), (a, a + 1), (a + 1, a + 2), (a + 2, a)])
  pattern
}

// The labels that are possible. The others have to be ruled out within ten million steps.
pub fn possible(
  verdict: Verdict,
  id: Id,
  goal: Goal,
  supposing: [Supposition] = [],
) -> List<Label> {
  outlook = verdict.outlook(id, 10_000_000, goal, supposing)
  Label.all.filter(label => match outlook.of(label) {
    :possible(_) => true
    :ruled_out => false
    :unknown => panic("the budget ran out")
  })
}
