// Asks about every comment in some drawn reviews, which is too slow for a plain test.

import random
import standing { Debate, Goal, Id, Label, Summary, Supposition }
import ./support/script { check }

// Each comment but the first attacks an earlier one, which attacks it back half of the time.
fn drawn_review(seed: u64) -> Debate<Int> {
  var rng = random.new(seed), debate = Debate<Int>.new(), ids: List<Id> = [debate.add(0)]
  for n in 1..1000 {
    target = ids[rng.below(n)]
    comment = debate.object_to(target, n)
    if rng.below(2) == 0 { debate.add_attack(target, comment) }
    ids.push(comment)
  }

  debate
}

// Rules on every comment as one settlement does, but for one.
fn one_wrong_ruling(review: Debate<Int>, goal: Goal) {
  verdict = review.evaluate()
  :fits(settlement) = verdict.find_clash(1_000_000, :total) else panic("there's a total settlement")
  for wrong in verdict.labeled(:undecided).first_items(20) {
    supposing = review.ids().map(id => {
      is_accepted = (settlement.label(id) is :accepted) == (id != wrong)
      if is_accepted { Supposition.accepted(id) } else { :defeated(id) }
    })

    :clash(clash) = verdict.find_clash(10_000_000, goal, supposing) else panic("there's a clash")
    check(clash.has(supposing[wrong.index]), "the wrong ruling is in the clash")
  }
}

fn decided_for_free(review: Debate<Int>) {
  verdict = review.evaluate()
  for (label, summary) in [(Label.accepted, Summary.always_stands), (:defeated, :never_stands)] {
    check(verdict.labeled(label).size > 100, "there's much that's decided")
    for id in verdict.labeled(label) {
      check(verdict.outlook(id, 0).summary() == summary, "a decided comment needs no steps")
    }
  }
}

fn main() {
  for seed in 0..3 {
    review = drawn_review(u64(seed))
    verdict = review.evaluate()
    check(verdict.labeled(:undecided).size > 100, "there's much to settle")
    decided_for_free(review)
    for goal in Goal.all {
      one_wrong_ruling(review, goal)
      for id in review.ids() {
        outlook = verdict.outlook(id, 100_000_000, goal)
        check(Label.all.all(label => outlook.of(label) is not :unknown), "no label is unknown")
        check(goal is not :maximal or outlook.undecided is :ruled_out, "none stays undecided")
      }
    }
  }
}
