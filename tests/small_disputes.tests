// A plan that hangs on thirty small disputes, and attacks none, needs at most ten million steps.

import random
import standing { Goal, Id, Label, Supposition, Verdict }
import ../test/support/patterns { Pattern, orders, thirty_of }
import ../test/support/sketch { Sketch }
import ./expectations { possible }
import ./model

const plan_budget = 10_000_000

fn expect_no_defeat(verdict: Verdict, plan: Id, goal: Goal, steps: Size = plan_budget) {
  supposing = [Supposition.defeated(plan)]
  expect verdict.find_clash(steps, goal, supposing) is :clash(clash) and clash == supposing
  expect verdict.settle(steps, goal, none, supposing) is :all([])
}

test "a plan stands always if each of its attackers undermines itself" {
  debate = thirty_of("bc cb cf dd ed eh fd fg ga gc ha he hf hh")
  (verdict, ids) = debate.evaluate(each(orders(10)))
  expect possible(verdict, ids[0], :maximal) == [:accepted]
  expect possible(verdict, ids[0], :consistent) == [:accepted, :undecided]
  for goal in [Goal.consistent, :maximal] { expect_no_defeat(verdict, ids[0], goal) }
}

test "a plan stays undecided if its attackers can neither win nor all fall" {
  (verdict, ids) = thirty_of("bd ca cc db dg fa gf gh ha hd he hg hh").evaluate(each(orders(10)))
  expect possible(verdict, ids[0], each(Goal.consistent, Goal.maximal)) == [:undecided]
}

test "a plan stands always if no total settlement lets an attacker win" {
  debate = thirty_of("be bi ca cd dc de dg ed ef eg fb fg fh fi ga gb gc gi hc hf ia ie")
  (verdict, ids) = debate.evaluate(each(orders(10)))
  expect possible(verdict, ids[0], :total) == [:accepted]
  expect_no_defeat(verdict, ids[0], :total)
}

// Ruling out that this plan is undecided takes a search for alliances, which has the same hub.
test "for the maximal goal, ten times the disputes are still within the budget" {
  var debate = thirty_of("be bi ca cd dc de dg ed ef eg fb fg fh fi ga gb gc gi hc hf ia ie")
  debate.count = 300
  (verdict, ids) = debate.evaluate(each(orders(1)))
  expect possible(verdict, ids[0], :maximal) == [:accepted]
}

// A plan, and eight claims that have any attacks among them. Each that's never accepted attacks the
// plan, so it takes a search of every dispute to show that the plan is never defeated.
fn hard_to_rule_out(seed: u64, goal: Goal) -> Sketch {
  var rng = random.new(seed), sketch = Sketch { size: 9, attacks: [] }
  for n in 0..12 + rng.below(12) { sketch.attacks.push((1 + rng.below(8), 1 + n % 8)) }

  settlements = model.settlements(sketch, goal)
  for node in 1..sketch.size {
    if settlements.all(labels => labels[node] is not :accepted) { sketch.attacks.push((node, 0)) }
  }

  sketch
}

// Any dispute can be settled as another is, so more of them give the plan no new label. Few shapes
// would use up ten million steps even if the disputes multiplied each other's work, so ruling out
// a defeat gets just enough for their work to add up.
test "a plan on thirty of any small dispute has the outlook that one gives it, in any order" {
  set_time_limit(120s)
  seed = u64(each(0..200))
  goal = each(Goal.all)
  sketch = hard_to_rule_out(seed, goal)
  settlements = model.settlements(sketch, goal)
  wanted = Label.all.filter(label => settlements.any(labels => labels[0] == label))
  for order in orders(1) {
    (verdict, ids) = Pattern { sketch, start: 1, end: 9, count: 30 }.evaluate(order)
    expect possible(verdict, ids[0], goal) == wanted
    if settlements.is_empty() {
      expect verdict.find_clash(200_000, goal, [:defeated(ids[0])]) is :clash([])
    } else {
      expect_no_defeat(verdict, ids[0], goal, 200_000)
    }
  }
}

// Supposes the last of each eight accepted, and every other claim defeated, the plan included.
fn rule_on_all(ids: [Id]) -> List<Supposition> {
  List.filled_by(ids.size, at => {
    if at > 0 and at % 8 == 0 { Supposition.accepted(ids[at]) } else { :defeated(ids[at]) }
  })
}

test "a clash is named among 241 suppositions, most of which are needed" {
  debate = thirty_of("""
    aa ba bc bd be bf bg bh bi ca cb cd ce cf cg ch ci da db dc df dg dh di ea eb ec ee ef eg eh ei
    fa fb fc fd fe ff fg fh fi ga gb gc gd ge gf gh gi ha hb hc hd he hf hg hi ib ic id ie if ig ih
    """)

  (verdict, ids) = debate.evaluate(each(orders(1)))
  :clash(clash) = verdict.find_clash(plan_budget, :total, rule_on_all(ids).reversed())
    else panic("none was named")
  expect verdict.settle(plan_budget, :total, none, clash) is :all([])
  expect verdict.find_clash(plan_budget, :total, clash[1..]) is :fits(_)
}

// Eight rivals all attack one another, but for the attacks that are `left_out`. All but the last
// attack the plan.
fn rivals(left_out: [(Int, Int)]) -> Pattern {
  var sketch = Sketch { size: 9, attacks: [] }
  for from in 1..9 {
    for to in 0..9 {
      if from == to or (from, to) == (8, 0) or left_out.has((from, to)) { continue }
      sketch.attacks.push((from, to))
    }
  }

  Pattern { sketch, start: 1, end: 9, count: 30 }
}

// Few of these would use up ten million steps even if each trial cost a whole search, so they get
// half of that.
test "a clash is named when all the claims of any thirty crowded disputes are ruled on" {
  set_time_limit(120s)
  seed = u64(each(0..10))
  var rng = random.new(seed)
  debate = rivals(List.filled_by(rng.below(20), _ => (1 + rng.below(8), 1 + rng.below(8))))
  (verdict, ids) = debate.evaluate(:shuffled(seed))
  var supposing = rule_on_all(ids).reversed()
  if each(false, true) { rng.shuffle(edit supposing) }

  goal = each(Goal.all)
  :clash(clash) = verdict.find_clash(plan_budget / 2, goal, supposing) else panic("none was named")
  expect verdict.settle(plan_budget, goal, none, clash) is :all([])
  if clash.is_empty() { return }
  at = rng.below(clash.size)
  expect verdict.find_clash(plan_budget, goal, clash[..at] + clash[at + 1..]) is :fits(_)
}
