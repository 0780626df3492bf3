// Settles the whole remainder, by combining one way to settle each dispute. The choices turn over
// like an odometer's digits, and a dispute is only searched as far as they need.

import ./attack_graph { AttackGraph }
import ./budget { Budget }
import ./dispute_search { DisputeSearch, is_way_for_goal }
import ./question { Goal, Question, fits_question }
import ./remainder { Dispute, Remainder, end_of }
import ./rules { Label }
import ./schedule

type Digit { search: DisputeSearch, choice: Size = 0 }

pub type Combinations {
  pub readonly question: Question,
  digits: List<Digit> = [],
  pub readonly has_started: Bool = false,
}

pub fn Combinations.new(take question: Question) -> Combinations { Combinations { question } }

// Returns a label for each of the remainder's nodes. Don't call it again once it has returned none,
// or run out of steps.
pub fn Combinations.next(
  edit self,
  graph: AttackGraph,
  remainder: Remainder,
  edit budget: Budget,
) -> List<Label>? {
  proved require remainder.is_of(graph) and @is_for(remainder)

  // No combination is passed over.
  claim every labels: List<Label> {
    if succeeds and (old self).will_list(graph, remainder, labels) {
      result is some(outcomes)
        and (@will_list(graph, remainder, labels)
          or @question.goal.covers(outcomes, remainder.way_in(labels, remainder.whole())))
    }
  }

  claim if succeeds and result is not none { @is_for(remainder) }
  claim identical(@question, old @question)

  claim budget.spent_since(old budget) >= 0
  claim if succeeds and result is some(outcomes) { budget.spent_since(old budget) >= outcomes.size }

  claim if succeeds and result is not none {
    @has_started and (not old @has_started or budget.spent_since(old budget) > 0)
  }

  is_found = if @has_started {
    @advance(graph, remainder, edit budget)
  } else {
    @start(graph, remainder, edit budget)
  }

  if not is_found { return none }

  budget.spend(remainder.nodes.size)
  var outcomes = List<Label>()
  for _at, digit in @digits {
    invariant outcomes.size == end_of(remainder.disputes, _at)
    invariant every labels: List<Label> {
      if @shows(remainder.ways_in(labels)) {
        @question.goal.covers(outcomes, remainder.way_in(labels, Dispute {
          start: 0,
          end: outcomes.size,
        }))
      }
    }

    outcomes.extend(digit.search.ways[digit.choice])
  }

  outcomes
}

fn Combinations.start(
  edit self,
  graph: AttackGraph,
  remainder: Remainder,
  edit budget: Budget,
) -> Bool {
  proved require remainder.is_of(graph) and @digits.is_empty()

  claim every labels: List<Label> {
    if succeeds and fits_question(graph, remainder, @question, labels) {
      result and @can_reach(remainder.ways_in(labels))
    }
  }

  claim if succeeds and result { @is_for(remainder) and @has_started }
  claim budget.spent_since(old budget) >= 0

  @has_started = true
  var started = Map<Size, Digit>()
  for at in schedule.all_disputes(remainder, @question) {
    invariant every done, digit in started {
      done < remainder.disputes.size
        and digit.is_at_start(graph, remainder, remainder.disputes[done], @question)
    }

    var search = DisputeSearch.new(graph, remainder, remainder.disputes[at], @question, edit budget)
    if not search.reach(graph, remainder, 0, edit budget) { return false }
    started[at] = Digit { search }
  }

  // The digits keep the remainder's order, whichever was searched first.
  for at in 0..remainder.disputes.size {
    invariant every done, digit in started {
      done < remainder.disputes.size
        and digit.is_at_start(graph, remainder, remainder.disputes[done], @question)
    }

    invariant @digits.size == at and every done, digit in @digits {
      digit.is_at_start(graph, remainder, remainder.disputes[done], @question)
    }

    @digits.push(started.swap_remove(at) else panic("a dispute wasn't searched"))
  }

  true
}

fn Combinations.advance(
  edit self,
  graph: AttackGraph,
  remainder: Remainder,
  edit budget: Budget,
) -> Bool {
  proved require remainder.is_of(graph)
  proved require every digit in @digits { digit.choice < digit.search.ways.size }

  claim every ways: List<List<Label>> {
    if succeeds
        and (old self).are_ways_for_goal(graph, remainder, ways)
        and (old self).can_reach(ways)
        and (old self).offers_later(ways) {
      result and @can_reach(ways)
    }
  }

  claim if succeeds { @is_like(old self) }
  claim if succeeds and result { @digits.size > 0 }
  claim budget.spent_since(old budget) >= 0

  for _at, edit digit in reverse @digits {
    invariant @is_like(old self)
    invariant every at in 0.._at { identical(@digits[at], (old @digits)[at]) }
    invariant every at in _at..@digits.size { @digits[at].choice == 0 }
    invariant every ways: List<List<Label>> {
      if (old self).are_ways_for_goal(graph, remainder, ways) and (old self).can_reach(ways) {
        every at in _at..@digits.size {
          @digits[at].search.will_offer(ways[at], 0)
            and not (old @digits)[at].offers_later(ways[at])
        }
      }
    }

    digit.choice += 1
    if digit.search.reach(graph, remainder, digit.choice, edit budget) { return true }
    digit.choice = 0
  }

  false
}

// The proofs above are written in these terms. In them, `ways` has one way for each dispute.

// It's fit for another call of `next`.
pub spec fn Combinations.is_for(self, remainder: Remainder) -> Bool {
  @digits.size == (if @has_started { remainder.disputes.size } else { 0 })
    and every at, digit in @digits { digit.is_for(remainder.disputes[at], @question.goal) }
}

spec fn Digit.is_for(self, dispute: Dispute, goal: Goal) -> Bool {
  @search.goal == goal and @search.dispute == dispute and @choice < @search.ways.size
}

// It shows the dispute's first way, and has passed over none that the question allows.
spec fn Digit.is_at_start(
  self,
  graph: AttackGraph,
  remainder: Remainder,
  dispute: Dispute,
  question: Question,
) -> Bool {
  @choice == 0 and @is_for(dispute, question.goal) and every labels: List<Label> {
    if fits_question(graph, remainder, question, labels) {
      @search.will_offer(remainder.way_in(labels, dispute), 0)
    }
  }
}

// Each digit is for the same dispute as before, and has a way to show.
spec fn Combinations.is_like(self, before: Combinations) -> Bool {
  @digits.size == before.digits.size and every at, digit in @digits {
    digit.search.goal == before.digits[at].search.goal
      and digit.search.dispute == before.digits[at].search.dispute
      and digit.choice < digit.search.ways.size
  }
}

// A combination that covers these labels is still to come.
pub spec fn Combinations.will_list(
  self,
  graph: AttackGraph,
  remainder: Remainder,
  labels: [Label],
) -> Bool {
  if not fits_question(graph, remainder, @question, labels) { return false }
  if not @has_started { return true }

  @can_reach(remainder.ways_in(labels)) and @offers_later(remainder.ways_in(labels))
}

// A list for the goal mustn't lose any of these ways.
spec fn Combinations.are_ways_for_goal(
  self,
  graph: AttackGraph,
  remainder: Remainder,
  ways: [List<Label>],
) -> Bool {
  ways.size == @digits.size and every at, digit in @digits {
    is_way_for_goal(graph, remainder, digit.search.dispute, digit.search.goal, ways[at])
  }
}

// A digit that has passed its way will come round again, when one before it turns.
spec fn Combinations.can_reach(self, ways: [List<Label>]) -> Bool {
  ways.size == @digits.size and every at, digit in @digits {
    ways[at].size == digit.search.size
      and digit.search.will_offer(ways[at], 0)
      and (digit.search.will_offer(ways[at], digit.choice)
        or any earlier in 0..at { @digits[earlier].offers_later(ways[earlier]) })
  }
}

spec fn Combinations.offers_later(self, ways: [List<Label>]) -> Bool {
  ways.size == @digits.size and any at, digit in @digits { digit.offers_later(ways[at]) }
}

spec fn Digit.offers_later(self, way: [Label]) -> Bool { @search.will_offer(way, @choice + 1) }

spec fn Combinations.shows(self, ways: [List<Label>]) -> Bool {
  ways.size == @digits.size and every at, digit in @digits {
    digit.search.ways.get(digit.choice) is some(way) and @question.goal.covers(way, ways[at])
  }
}
