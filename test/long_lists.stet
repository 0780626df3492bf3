// Lists 131,072 maximal settlements at a time, which is too slow for a plain test.

import random
import standing { Debate, Id, Label }
import ./support/script { check }

const standoffs = 17

type Order = as_named | reversed | by_role | shuffled

// Returns the debate and its ids: the plan, then each objection and its reply, then any ring.
fn contested_plan(has_ring: Bool, order: Order) -> (Debate<Int>, List<Id>) {
  ring = 1 + 2 * standoffs
  var nodes = List.filled_by(if has_ring { ring + 3 } else { ring }, node => node)
  var rng = random.new(0)
  match order {
    :as_named => {}
    :reversed => nodes.reverse()
    :by_role => nodes.sort_by(node => node % 2)
    :shuffled => rng.shuffle(edit nodes)
  }

  var debate = Debate<Int>.new(), attacks = List<(Int, Int)>()
  for node in nodes { _ = debate.add(node) }
  for at in 1..ring by 2 { attacks.extend([(at, 0), (at, at + 1), (at + 1, at)]) }
  if has_ring {
    attacks.extend([(ring, 0), (ring, ring + 1), (ring + 1, ring + 2), (ring + 2, ring)])
  }

  ids = debate.ids().sorted_by(id => debate.get(id))
  for (from, to) in attacks { debate.add_attack(ids[from], ids[to]) }
  (debate, ids)
}

fn list_maximal(has_ring: Bool, order: Order) {
  (debate, ids) = contested_plan(has_ring, order)
  verdict = debate.evaluate()
  :all(found) = verdict.settle(500_000_000, :maximal) else panic("the list was cut short")
  check(found.size == 1 << standoffs, "there's one for each way to pick sides")
  check(Set.of(found.map(way => way.settled_as(:accepted))).size == found.size, "none comes twice")

  survivals = found.map(way => way.label(ids[0])).filter(label => label is not :defeated)
  check(survivals == [if has_ring { Label.undecided } else { :accepted }], "one spares the plan")

  if not has_ring { return }
  ring = ids.last_items(3)
  check(found.all(way => ring.all(id => way.label(id) is :undecided)), "the ring stays undecided")
  check(verdict.settle(1_000_000, :total) is :all([]), "none is total")
}

fn main() {
  for order in Order.all {
    for has_ring in [false, true] { list_maximal(has_ring, order) }
  }
}
