// Asks for the outlook of every comment in some drawn reviews, which is too slow for a plain test.

import random
import standing { Debate, Goal, Id, Label }

fn check(holds: Bool, what: Str) {
  if not holds { panic("wrong answer: {what}") }
}

// Each comment but the first attacks an earlier one, which attacks it back half of the time.
fn drawn_review(seed: u64) -> Debate<Int> {
  var rng = random.new(seed), debate = Debate<Int>.new(), ids: List<Id> = [debate.add(0)]
  for n in 1..1000 {
    target = ids[rng.below(n)]
    comment = debate.object_to(target, n)
    if rng.below(2) == 0 { debate.add_attack(target, comment) }
    ids.push(comment)
  }

  debate
}

fn main() {
  for seed in 0..3 {
    review = drawn_review(u64(seed))
    verdict = review.evaluate()
    check(verdict.labeled(:undecided).size > 100, "there's much to settle")
    for goal in Goal.all {
      for id in review.ids() {
        outlook = verdict.outlook(id, 100_000_000, goal)
        check(Label.all.all(label => outlook.of(label) is not :unknown), "no label is unknown")
        check(goal is not :maximal or outlook.undecided is :ruled_out, "none stays undecided")
      }
    }
  }
}
