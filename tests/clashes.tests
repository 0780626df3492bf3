import standing { Fit, Goal, Supposition }
import ../test/support/patterns { contested_plan, objection, orders, reply, ring_b, with_ring }
import ../test/support/sketch { Sketch }
import ./expectations { expect_minimal_clash, plenty }
import ./generators { Node, Ruling, around_a_hub, contested, each_sketch, suppose }
import ./model
import ./notation { text_of }

fn check_against_model(sketch: Sketch, rulings: [Ruling]) {
  debate = sketch.debate()
  supposing = suppose(debate.ids(), rulings)
  for goal in Goal.all {
    all = model.settlements(sketch, goal)
    match debate.evaluate().find_clash(plenty, goal, supposing) {
      :fits(witness) =>
        expect model.fitting(all, supposing).has(debate.ids().map(id => witness.label(id)))
      :clash(clash) => {
        expect clash == Set.of(supposing).keys().filter(supposition => clash.has(supposition))
        expect_minimal_clash(all, clash)
      }
      :out_of_steps => panic("the budget is ample")
    }
  }
}

test "every debate of three claims has a true clash or witness, however its claims are ruled on" {
  set_time_limit(120s)
  rulings: List<Ruling> = [(0, each(true, false)), (1, each(true, false)), (2, each(true, false))]
  each_sketch(3, sketch => check_against_model(sketch, rulings))
}

test "larger debates have a true clash or witness" (
  one_way: List<(Node, Node)>,
  mutual: List<(Node, Node)>,
  rulings: List<Ruling>,
) {
  check_against_model(contested(one_way, mutual), rulings.first_items(each(2, 4, 40)))
}

test "debates with a hub have a true clash or witness" {
  set_time_limit(120s)
  rulings: List<Ruling> = [(1, false), (2, true), (0, false), (3, false), (4, false), (5, false)]
  check_against_model(around_a_hub(u64(each(0..100))), rulings)
}

fn clash_of(fit: Fit) -> List<Supposition>? {
  :clash(clash) = fit else return none
  clash
}

test "the contested plan clashes with an objection, and a reply with its own defeat" {
  (verdict, ids) = contested_plan().evaluate(each(orders(20)))
  goal = each(Goal.all)
  supposing = [reply(0), objection(1), reply(2), 0].map(at => Supposition.accepted(ids[at]))
  expect clash_of(verdict.find_clash(plenty, goal, supposing)) == [supposing[1], supposing[3]]

  both_ways: List<Supposition> = [:accepted(ids[reply(0)]), :defeated(ids[reply(0)])]
  expect clash_of(verdict.find_clash(plenty, goal, both_ways)) == both_ways
}

test "the contested plan can fall though 29 replies win, but not though all 30 do" {
  (verdict, ids) = contested_plan().evaluate(each(orders(20)))
  goal = each(Goal.all)
  supposing =
    [Supposition.defeated(ids[0])] + List.filled_by(30, n => Supposition.accepted(ids[reply(n)]))
  expect verdict.find_clash(plenty, goal, supposing[..30]) is :fits(_)
  expect clash_of(verdict.find_clash(plenty, goal, supposing)) == supposing
}

test "a claim of the ring clashes alone, unless the goal has no settlement at all" {
  (verdict, ids) = with_ring(contested_plan()).evaluate(each(orders(20)))
  supposing = [reply(0), ring_b].map(at => Supposition.accepted(ids[at]))
  for goal in [Goal.consistent, :maximal] {
    expect clash_of(verdict.find_clash(plenty, goal, supposing)) == [supposing[1]]
  }

  expect verdict.find_clash(plenty, :total, supposing) is :clash([])
  expect verdict.find_clash(plenty, :total) is :clash([])
}

test "taking back a supposition of one clash may show a second" {
  debate = Sketch.parse("ab ba cd dc").debate()
  verdict = debate.evaluate()
  [a, b, c, d] =
    debate.ids().map(id => Supposition.accepted(id)) else panic("there are four claims")
  goal = each(Goal.all)
  expect clash_of(verdict.find_clash(1_000_000, goal, [a, c, b, d])) == [c, d]
  expect clash_of(verdict.find_clash(1_000_000, goal, [a, c, b])) == [a, b]
  expect text_of(debate.ids(), verdict.find_clash(1_000_000, goal, [a, c])) == "+-+-"
}

test "with nothing undecided, a clash is free" {
  debate = Sketch.parse("ba").debate()
  verdict = debate.evaluate()
  [plan, rival] = debate.ids() else panic("there are two claims")
  goal = each(Goal.all)
  expect verdict.find_clash(0, goal, [:accepted(rival)]) is :fits(_)
  expect clash_of(verdict.find_clash(0, goal, [:defeated(rival)])) == [:defeated(rival)]
  expect clash_of(verdict.find_clash(0, goal, [:defeated(plan), :defeated(rival), :accepted(plan)]))
    == [:defeated(rival)]
}

test "a budget gives the whole answer or none, and a supposition that's repeated costs nothing" {
  debate = Sketch.parse("ba bc cb da de ed fg gf").debate()
  verdict = debate.evaluate()
  ids = debate.ids()
  goal = each(Goal.all)
  supposing = suppose(ids, [(2, true), (5, true), (0, false), (4, each(true, false))])
  answer = text_of(ids, verdict.find_clash(plenty, goal, supposing))
  var is_answered = false
  for steps in 0..2000 by 7 {
    found = text_of(ids, verdict.find_clash(steps, goal, supposing))
    expect found == answer or (found == "unknown" and not is_answered)
    expect found == text_of(ids, verdict.find_clash(steps, goal, supposing + supposing.reversed()))
    is_answered = found != "unknown"
  }

  expect is_answered
}
