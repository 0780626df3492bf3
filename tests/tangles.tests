// Questions beside a tangle, which is a dispute that no fair budget can search.

import standing { Goal, Id, Supposition, Verdict }
import ../test/support/patterns { Order, side_by_side }
import ../test/support/sketch { Sketch, timetable }
import ./expectations { expect_minimal_clash }
import ./generators { Node, Ruling, contested, sketch_of, suppose }
import ./model
import ./notation { prospects, text_of }

const tangle_budget = 1_000_000

fn tangle() -> Sketch {
  attacks = List.filled_by(307, i => i).flat_map(i => {
    [2 * i + 1, 3 * i + 2, 5 * i + 3, 7 * i + 4].map(attacker => (attacker % 307, i))
  })

  Sketch { size: 307, attacks }
}

// The small debate is added before the tangle, after it, or in among its claims.
const placements: List<Order> = [:as_named, :repeats_first, :shuffled(0), :shuffled(1)]

// Here a is a note that nothing attacks, and b and c are a standoff.
test "a standoff beside a tangle has its outlook, and its witnesses settle the whole debate" {
  (verdict, ids) = side_by_side(Sketch.parse("a bc cb"), tangle()).evaluate(each(placements))
  outlook = verdict.outlook(ids[1], tangle_budget)
  expect prospects(ids, outlook) == ["++-", "+-+", "+??"].map(way => way + "?".repeat(307))
  expect outlook.summary() is :sometimes_stands

  supposing = [Supposition.accepted(ids[1])]
  expect verdict.outlook(ids[0], tangle_budget, :consistent, supposing).summary() is :always_stands
  expect verdict.outlook(ids[2], tangle_budget, :consistent, supposing).summary() is :never_stands
  expect verdict.find_clash(tangle_budget, :consistent, supposing) is :fits(_)
}

test "for the default goal, a tangle that's apart changes no answer, whatever the budget" (
  one_way: List<(Node, Node)>,
  mutual: List<(Node, Node)>,
  rulings: List<Ruling>,
  steps: u8,
) {
  placement = each(Order.as_named, Order.repeats_first)
  max_steps = each(8 * Int(steps), tangle_budget)
  answers = [Sketch.parse(""), tangle()].map(rest => {
    (verdict, all_ids) = side_by_side(contested(one_way, mutual), rest).evaluate(placement)
    ids = all_ids[..7]
    supposing = suppose(ids, rulings.first_items(3))
    outlooks = ids.map(id => prospects(ids, verdict.outlook(id, max_steps, :consistent, supposing)))
    (outlooks, text_of(ids, verdict.find_clash(max_steps, :consistent, supposing)))
  })

  expect answers[0] == answers[1]
}

test "suppositions that clash beside a tangle are named" {
  cases: List<(Text, List<Ruling>, Text)> = [
    ("a bc cb", [(1, true), (1, false)], "[(1, accepted), (1, defeated)]"),
    ("a bc cb", [(0, true), (1, true), (2, true)], "[(1, accepted), (2, accepted)]"),
    ("a bc cb bb", [(1, false), (1, true)], "[(1, accepted)]"),
  ]

  (attacks, rulings, clash) = each(cases)
  (verdict, ids) = side_by_side(Sketch.parse(attacks), tangle()).evaluate(each(placements))
  goal = each(Goal.consistent, Goal.maximal)
  expect text_of(ids, verdict.find_clash(tangle_budget, goal, suppose(ids, rulings))) == clash
}

test "for the maximal goal, any clash that's apart from a tangle is named, and is all needed" (
  one_way: List<(Node, Node)>,
  mutual: List<(Node, Node)>,
  drawn: List<Ruling>,
  seed: u64,
) {
  placement = each(Order.as_named, Order.repeats_first, Order.shuffled(seed))
  sketch = contested(one_way, mutual)
  all = model.settlements(sketch, :maximal)
  own_ids = sketch.debate().ids()
  rulings = drawn.first_items(each(2, 40))
  if not model.fitting(all, suppose(own_ids, rulings)).is_empty() { return }

  (verdict, ids) = side_by_side(sketch, tangle()).evaluate(placement)
  supposing = suppose(ids, rulings)
  expect verdict.outlook(ids[0], tangle_budget, :maximal, supposing).summary() is :nothing_fits

  :clash(found) =
    verdict.find_clash(tangle_budget, :maximal, supposing) else panic("none was named")
  clash = suppose(own_ids, found.map(one => rulings[supposing.find(one) else panic("not given")]))
  expect_minimal_clash(all, clash)
}

fn expect_nothing_total(verdict: Verdict, ids: [Id], supposing: [Supposition]) {
  expect verdict.settle(tangle_budget, :total, none, supposing) is :all([])
  expect verdict.find_clash(tangle_budget, :total, supposing) is :clash([])
  for id in ids {
    expect verdict.outlook(id, tangle_budget, :total, supposing).summary() is :nothing_fits
  }
}

test "beside the eleven talks, a claim that attacks itself or a circle of three leaves none total" {
  (verdict, ids) =
    side_by_side(Sketch.parse(each("aa", "ab bc ca")), timetable(10)).evaluate(each(placements))
  expect_nothing_total(verdict, ids, [])
}

test "beside the eleven talks, suppositions aren't blamed when nothing would fit without them" {
  (verdict, ids) = side_by_side(Sketch.parse("ab ba"), timetable(10)).evaluate(each(placements))
  found = verdict.find_clash(tangle_budget, :total, [:accepted(ids[0]), :defeated(ids[0])])
  expect found is :out_of_steps | :clash([])
}

test "any small dispute with no total settlement shows that there's none, wherever it's added" (
  attackers: [Node; 7],  // Each claim has one, so that none is decided by default.
  more_attacks: List<(Node, Node)>,
  seed: u64,
) {
  placement = each(Order.as_named, Order.repeats_first, Order.shuffled(seed))
  var sketch = sketch_of(more_attacks)
  for target, attacker in attackers { sketch.attacks.push((attacker, target)) }
  if not model.settlements(sketch, :total).is_empty() { return }

  // Claims 7 and 8 are in the tangle.
  (verdict, ids) = side_by_side(sketch, timetable(10)).evaluate(placement)
  expect_nothing_total(verdict, ids[..9], [])
  expect_nothing_total(verdict, ids[..9], [:accepted(ids[0]), :defeated(ids[8])])
}
