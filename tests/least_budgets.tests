// The least budget for each call, for a plan on nine standoffs. These were measured, and are no
// promise, but they decide how far a caller's budget goes.

import standing { Debate, Id, Label, Supposition, Verdict }

// Returns the plan and the replies.
fn plan_on_nine_standoffs() -> (Verdict, Id, List<Id>) {
  var debate = Debate<Text>.new(), replies = List<Id>()
  plan = debate.add("plan")
  for _ in 0..9 {
    objection = debate.add("objection")
    reply = debate.add("reply")
    debate.add_attack(objection, plan)
    debate.add_attack(objection, reply)
    debate.add_attack(reply, objection)
    replies.push(reply)
  }

  (debate.evaluate(), plan, replies)
}

test "the 512 maximal settlements take 163,548 steps" {
  (verdict, _, _) = plan_on_nine_standoffs()
  expect verdict.settle(163_547, :maximal) is :out_of_steps(_)
  expect verdict.settle(163_548, :maximal) is :all(found) and found.size == 512
}

test "the plan's outlook takes 5,773 steps" {
  (verdict, plan, _) = plan_on_nine_standoffs()
  (short, enough) = (verdict.outlook(plan, 5772, :maximal), verdict.outlook(plan, 5773, :maximal))
  expect Label.all.any(label => short.of(label) is :unknown)
  expect Label.all.all(label => enough.of(label) is not :unknown)
}

test "the clash of every reply with the plan's defeat takes 4,146 steps" {
  (verdict, plan, replies) = plan_on_nine_standoffs()
  supposing = replies.map(id => Supposition.accepted(id)) + [Supposition.defeated(plan)]
  expect verdict.find_clash(4145, :maximal, supposing) is :out_of_steps
  expect verdict.find_clash(4146, :maximal, supposing) is :clash(clash) and clash == supposing
}
