// Large debates that repeat a small one, and the orders that they can be added in. The tests in
// tests/ and the scripts in test/ both use them.

import random
import standing { Debate, Id, Verdict }
import ./sketch { Sketch, is_sketch }

// A sketch in which the claims from `start` up to `end` come `count` times, with all their attacks.
pub data Pattern { sketch: Sketch, start: Int, end: Int, count: Int }

// The sketch as it is.
pub fn Pattern.once(take sketch: Sketch) -> Pattern {
  Pattern { sketch, start: 0, end: 0, count: 1 }
}

// Where a claim of the sketch is in the whole debate, as seen from one of the repeats.
pub fn Pattern.place(self, node: Int, repeat: Int) -> Int {
  if node < @start { return node }
  node + (@end - @start) * if node < @end { repeat } else { @count - 1 }
}

// The order in which a pattern's claims and attacks are added. `:by_role` has every repeat's first
// claim, then every repeat's second, and so on. `:repeats_first` saves the claims before `start`
// for last, and `:evens_first` saves those at odd places.
pub type Order =
  | as_named
  | reversed
  | by_role
  | by_role_reversed
  | repeats_first
  | evens_first
  | shuffled(u64)

pub fn orders(shuffles: Int) -> List<Order> {
  fixed: List<Order> = [:as_named, :reversed, :by_role, :by_role_reversed]
  fixed + List.filled_by(shuffles, seed => Order.shuffled(u64(seed)))
}

// Takes claims or attacks that are listed by role, and returns each once.
fn Pattern.arrange<T: Key + Ordered + Plain>(
  self,
  order: Order,
  by_role: [T],
  place_of: fn(T) -> Int,
) -> List<T> {
  var items = Set.of(by_role).keys()
  match order {
    :as_named => items.sorted()
    :reversed => items.sorted().reversed()
    :by_role => items
    :by_role_reversed => items.reversed()
    :repeats_first => items.sorted().sorted_by(item => place_of(item) < @start)
    :evens_first => items.sorted().sorted_by(item => place_of(item) % 2)
    :shuffled(seed) => {
      var rng = random.new(seed)
      rng.shuffle(edit items)
      items
    }
  }
}

// Returns the ids in the pattern's order, whichever the claims were added in.
pub fn Pattern.build(self, order: Order) -> (Debate<Int>, List<Id>) {
  repeats = List.filled_by(@count, repeat => repeat)
  roles = List.filled_by(@sketch.size, node => node)
  nodes = roles.flat_map(node => repeats.map(repeat => @place(node, repeat)))
  attacks = @sketch.attacks.flat_map(((from, to)) => {
    repeats.map(repeat => (@place(from, repeat), @place(to, repeat)))
  })

  var debate = Debate<Int>.new()
  for node in @arrange(order, nodes, place => place) { _ = debate.add(node) }
  ids = debate.ids().sorted_by(id => debate.get(id))
  for (from, to) in @arrange(order, attacks, attack => attack.0) {
    debate.add_attack(ids[from], ids[to])
  }

  (debate, ids)
}

pub fn Pattern.evaluate(self, order: Order) -> (Verdict, List<Id>) {
  (debate, ids) = @build(order)
  (debate.evaluate(), ids)
}

// Two sketches with no attack between them. The second comes after the first, as its one repeat.
pub fn side_by_side(first: Sketch, second: Sketch) -> Pattern {
  start = first.size
  attacks = first.attacks + second.attacks.map(((from, to)) => (start + from, start + to))
  sketch = Sketch { size: start + second.size, attacks }
  Pattern { sketch, start, end: sketch.size, count: 1 }
}

// Claim a is a plan, and all the others are repeated.
pub fn thirty_of(attacks: Str) -> Pattern {
  require is_sketch(attacks)

  sketch = Sketch.parse(attacks)
  Pattern { sketch, start: 1, end: sketch.size, count: 30 }
}

// A plan and some standoffs, in which each objection attacks the plan.
pub fn contested_plan(standoffs: Int = 30) -> Pattern {
  Pattern { ..thirty_of("ba bc cb"), count: standoffs }
}

// Where the contested plan's claims are, counting its standoffs from 0.
pub fn objection(standoff: Int) -> Int { 1 + 2 * standoff }

pub fn reply(standoff: Int) -> Int { 2 + 2 * standoff }

pub const ring_b = 62

// Adds three claims at the end. A attacks B and the plan, B attacks C, and C attacks A.
pub fn with_ring(take pattern: Pattern) -> Pattern {
  a = pattern.sketch.size
  pattern.sketch.size += 3
  pattern.sketch.attacks.extend([(a, 0), (a, a + 1), (a + 1, a + 2), (a + 2, a)])
  pattern
}
