// A plan that hangs on thirty small disputes, and attacks none, needs at most ten million steps.

import standing { Goal, Id, Supposition, Verdict }
import ./patterns { orders, possible, thirty_of }

const promised = 10_000_000

fn expect_no_defeat(verdict: Verdict, plan: Id, goal: Goal) {
  supposing = [Supposition.defeated(plan)]
  expect verdict.find_clash(promised, goal, supposing) is :clash(clash) and clash == supposing
  expect verdict.settle(promised, goal, none, supposing) is :all([])
}

test "a plan stands always if each of its attackers undermines itself" {
  debate = thirty_of("bc cb cf dd ed eh fd fg ga gc ha he hf hh")
  (verdict, ids) = debate.evaluate(each(orders(10)))
  expect possible(verdict, ids[0], :maximal) == [:accepted]
  expect possible(verdict, ids[0], :consistent) == [:accepted, :undecided]
  for goal in [Goal.consistent, :maximal] { expect_no_defeat(verdict, ids[0], goal) }
}

test "a plan stays undecided if its attackers can neither win nor all fall" {
  (verdict, ids) = thirty_of("bd ca cc db dg fa gf gh ha hd he hg hh").evaluate(each(orders(10)))
  expect possible(verdict, ids[0], each(Goal.consistent, Goal.maximal)) == [:undecided]
}

test "a plan stands always if no total settlement lets an attacker win" {
  debate = thirty_of("be bi ca cd dc de dg ed ef eg fb fg fh fi ga gb gc gi hc hf ia ie")
  (verdict, ids) = debate.evaluate(each(orders(10)))
  expect possible(verdict, ids[0], :total) == [:accepted]
  expect_no_defeat(verdict, ids[0], :total)
}
