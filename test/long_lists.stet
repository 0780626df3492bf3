// Lists 131,072 maximal settlements at a time, which is too slow for a plain test.

import standing { Label }
import ./support/patterns { Order, contested_plan, with_ring }
import ./support/script { check }

const standoffs = 17

fn list_maximal(has_ring: Bool, order: Order) {
  plan = contested_plan(standoffs)
  (verdict, ids) = (if has_ring { with_ring(plan) } else { plan }).evaluate(order)
  :all(found) = verdict.settle(500_000_000, :maximal) else panic("the list was cut short")
  check(found.size == 1 << standoffs, "there's one for each way to pick sides")
  check(Set.of(found.map(way => way.settled_as(:accepted))).size == found.size, "none comes twice")

  survivals = found.map(way => way.label(ids[0])).filter(label => label is not :defeated)
  check(survivals == [if has_ring { Label.undecided } else { :accepted }], "one spares the plan")

  if not has_ring { return }
  ring = ids.last_items(3)
  check(found.all(way => ring.all(id => way.label(id) is :undecided)), "the ring stays undecided")
  check(verdict.settle(1_000_000, :total) is :all([]), "none is total")
}

fn main() {
  for order in [Order.as_named, :reversed, :evens_first, :shuffled(0)] {
    for has_ring in [false, true] { list_maximal(has_ring, order) }
  }
}
