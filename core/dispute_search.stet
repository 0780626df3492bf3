// Finds the ways to settle one dispute, by writing the rules as clauses for the solver.

import ./alliance { alliances_of, find_alliances, threats_to }
import ./attack_graph { AttackGraph }
import ./budget { Budget, steps_to_encode }
import ./check { check_pins, replace_way }
import ./hubs { agenda_for, small_dispute }
import ./layout { Layout, encoded }
import ./question { Goal, Question, fits_question }
import ./remainder { Dispute, Remainder }
import ./rules { Label, is_consistent, is_maximal }
import ./schedule
import ./solver { Literal, Solver }

part alliance_clause, maximal_ways, trials, witness

// A way to settle the dispute has a label for each of its members, which are numbered from 0.
pub type DisputeSearch {
  pub readonly goal: Goal,
  pub readonly dispute: Dispute,
  pub readonly size: Size,
  solver: Solver,
  pub readonly ways: List<List<Label>> = [],
  sightings: Map<List<Size>, Int> = Map(),  // How often each alliance has been seen in a way.
}
  claim @size == @dispute.size() and @solver.variable_count() == 2 * @size
  claim every way in @ways { way.size == @size }

pub fn DisputeSearch.new(
  graph: AttackGraph,
  remainder: Remainder,
  dispute: Dispute,
  question: Question,
  edit budget: Budget,
) -> DisputeSearch {
  proved require remainder.is_of(graph) and remainder.disputes.has(dispute)

  // The clauses rule out nothing that the rules and the question allow.
  claim every labels: List<Label> {
    if succeeds and remainder.allows(graph, labels) and question.is_met_by(labels) {
      result.will_offer(remainder.way_in(labels, dispute), 0)
    }
  }

  claim if succeeds {
    result.goal == question.goal and result.dispute == dispute and result.ways.is_empty()
  }

  // Each claim and each attack is paid for.
  claim budget.spent_since(old budget)
    >= if succeeds { graph.weight(remainder.nodes_of(dispute)) } else { 0 }

  nodes = remainder.nodes_of(dispute)
  for node in nodes {
    budget.spend(steps_to_encode * (1 + graph.attackers[node].size))
  }

  goal = question.goal
  pins = question.pins_on(nodes)
  attackers =
    List.filled_by(nodes.size, member => attackers_within(graph, remainder, dispute, member))

  layout = Layout { member_count: nodes.size }
  agenda = agenda_for(layout, attackers, has_undecided_pin: pins.has(:undecided))
  solver = Solver.new(layout.variable_count(), agenda)
  var search = DisputeSearch { goal, dispute, size: nodes.size, solver }
  for member in 0..nodes.size {
    // Each labeling that the rules and the goal allow meets all the clauses so far.
    invariant every labels: List<Label> {
      if remainder.allows(graph, labels) and goal.allows(labels) {
        search.solver.is_solved_by(encoded(remainder.way_in(labels, dispute)))
      }
    }

    search.add_rules(member, attackers[member])
  }

  // A settlement that takes another further keeps its accepted and defeated claims. So with those
  // pinned, the ways that are maximal among the ones that are left are maximal among all.
  for member, pin in pins {
    if pin is some(label) { search.pin(member, label) }
  }

  search
}

// Returns the members that attack this one. Its other attackers are all defeated, so they make no
// difference.
fn attackers_within(
  graph: AttackGraph,
  remainder: Remainder,
  dispute: Dispute,
  member: Size,
) -> List<Size> {
  proved require remainder.is_of(graph) and remainder.disputes.has(dispute)
  proved require member < dispute.size()

  claim every labels: List<Label> {
    if remainder.allows(graph, labels) {
      obeys_rules(remainder.way_in(labels, dispute), member, result)
    }
  }

  node = remainder.nodes[dispute.start + member]
  members = graph.attackers[node].filter_map(attacker => {
    if remainder.default_labels[attacker] is not :undecided { return none }
    remainder.member_of(dispute, attacker)
  })

  prove every other in members {
    dispute.start + other < dispute.end
      and graph.attackers[node].has(remainder.nodes[dispute.start + other])
  }

  prove every attacker in graph.attackers[node] {
    remainder.default_labels[attacker] is :defeated
      or any other in members { remainder.nodes[dispute.start + other] == attacker }
  }

  members
}

fn DisputeSearch.layout(self) -> Layout { Layout { member_count: @size } }

fn DisputeSearch.add_rules(edit self, member: Size, attackers: [Size]) {
  claim every way: List<Label> {
    if (old self).should_keep(way, member, attackers) { @solver.is_solved_by(encoded(way)) }
  }

  claim if (old @solver).is_fresh() { @solver.is_fresh() }

  layout = @layout()
  is_accepted = layout.accepted(member)
  is_defeated = layout.defeated(member)
  @solver.add_clause([is_accepted.negated(), is_defeated.negated()])
  if @goal is :total { @solver.add_clause([is_accepted, is_defeated]) }

  // It's accepted exactly when all its attackers are defeated.
  @solver.add_clause([is_accepted] + attackers.map(attacker => layout.defeated(attacker).negated()))
  for attacker in attackers {
    invariant every way: List<Label> {
      if (old self).should_keep(way, member, attackers) { @solver.is_solved_by(encoded(way)) }
    }

    @solver.add_clause([is_accepted.negated(), layout.defeated(attacker)])
  }

  // It's defeated exactly when one of its attackers is accepted.
  @solver.add_clause([is_defeated.negated()] + attackers.map(attacker => layout.accepted(attacker)))
  for attacker in attackers {
    invariant every way: List<Label> {
      if (old self).should_keep(way, member, attackers) { @solver.is_solved_by(encoded(way)) }
    }

    @solver.add_clause([is_defeated, layout.accepted(attacker).negated()])
  }
}

fn DisputeSearch.pin(edit self, member: Size, label: Label) {
  claim every way: List<Label> {
    if way.size == @size and way.get(member) == label and (old @solver).will_list(encoded(way)) {
      @solver.will_list(encoded(way))
    }
  }

  for literal in @layout().literals_for(member, label) { @solver.assume(literal) }
}

// Says whether `ways` has an item at `index`, searching until it does or there are no more.
pub fn DisputeSearch.reach(
  edit self,
  graph: AttackGraph,
  remainder: Remainder,
  index: Size,
  edit budget: Budget,
) -> Bool {
  proved require remainder.is_of(graph)

  // No way is lost, and none that's still to come is denied.
  claim every way: List<Label>, start: Size {
    if succeeds
        and is_way_for_goal(graph, remainder, @dispute, @goal, way)
        and start <= old @ways.size
        and (old self).will_offer(way, start) {
      @will_offer(way, start) and (result or start < index)
    }
  }

  claim if succeeds { result == (index < @ways.size) }
  claim (old @ways).is_prefix_of(@ways) and @goal == old @goal and @dispute == old @dispute

  // Each way is paid for, when it's found and when it's stored.
  claim budget.spent_since(old budget) >= (@ways.size - old @ways.size) * (1 + @size)

  while @ways.size <= index {
    invariant every way: List<Label>, start: Size {
      if is_way_for_goal(graph, remainder, @dispute, @goal, way)
          and start <= old @ways.size
          and (old self).will_offer(way, start) {
        @will_offer(way, start)
      }
    }

    decreases budget.steps_left

    way = @next_way(edit budget) else return false
    @ways.push(way)
    if @goal is :maximal { @exclude_lesser_ways(graph, remainder, edit budget) }
  }

  true
}

// Moves the solver to its next solution, and pays to read that as a way.
fn DisputeSearch.next_way(edit self, edit budget: Budget) -> List<Label>? {
  if not @solver.find_next(edit budget) { return none }
  budget.spend(@size)
  @current_way()
}

// The way that the solver is at.
fn DisputeSearch.current_way(self) -> List<Label> {
  List.filled_by(@size, member => @layout().label(@solver, member))
}

// The proofs above are written in these terms.

// A list for this goal mustn't lose the way. It has a label for each member, and for `:maximal`,
// it's also part of a maximal settlement.
pub spec fn is_way_for_goal(
  graph: AttackGraph,
  remainder: Remainder,
  dispute: Dispute,
  goal: Goal,
  way: [Label],
) -> Bool {
  way.size == dispute.size()
    and (goal is not :maximal or any labels: List<Label> {
      remainder.allows(graph, labels)
        and is_maximal(graph, labels)
        and way == remainder.way_in(labels, dispute)
    })
}

// One of `ways` from `start` on covers this one, or else the solver has yet to come to it.
pub spec fn DisputeSearch.will_offer(self, way: [Label], start: Int) -> Bool {
  @solver.will_list(encoded(way))
    or any at, found in @ways { at >= start and @goal.covers(found, way) }
}

// This way meets the clauses so far, the goal, and the rules for one more member.
spec fn DisputeSearch.should_keep(self, way: [Label], member: Size, attackers: [Size]) -> Bool {
  way.size == @size
    and obeys_rules(way, member, attackers)
    and @goal.allows(way)
    and @solver.is_solved_by(encoded(way))
}

spec fn obeys_rules(way: [Label], member: Size, attackers: [Size]) -> Bool {
  member < way.size
    and (every attacker in attackers { attacker < way.size })
    and (way[member] is :accepted) == (every attacker in attackers { way[attacker] is :defeated })
    and (way[member] is :defeated) == (any attacker in attackers { way[attacker] is :accepted })
}
