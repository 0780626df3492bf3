// Says which of the solver's variables stand for which labels, in a search for ways or alliances.

import ./rules { Label }
import ./solver { Assignment, Literal, Solver }

// Each member has a variable for being accepted, and one for being defeated. Those for being
// accepted come first, so the solver guesses them first, and they decide the others.
pub data Layout { member_count: Size }

pub fn Layout.variable_count(self) -> Size { 2 * @member_count }

// How many of the variables, from the first, are for being accepted.
pub fn Layout.accepted_count(self) -> Size { @member_count }

pub fn Layout.accepted(self, member: Size) -> Literal { Literal.of(member) }

pub fn Layout.defeated(self, member: Size) -> Literal { Literal.of(@member_count + member) }

// Takes two items for each member, and returns one for each variable.
pub fn Layout.by_variable<T: Copy + Owned>(
  self,
  take accepted: List<T>,
  take defeated: List<T>,
) -> List<T> {
  require accepted.size == @member_count, defeated.size == @member_count

  accepted + defeated
}

// What's true when the member has this label.
pub fn Layout.literals_for(self, member: Size, label: Label) -> List<Literal> {
  claim every way: List<Label> {
    if way.size == @member_count and way.get(member) == label {
      every literal in result { encoded(way).makes_true(literal) }
    }
  }

  match label {
    :accepted => [@accepted(member)]
    :defeated => [@defeated(member)]
    :undecided => [@accepted(member).negated(), @defeated(member).negated()]
  }
}

// The member's label in the solution that the solver is at.
pub fn Layout.label(self, solver: Solver, member: Size) -> Label {
  if solver.is_true(@accepted(member)) { return :accepted }
  if solver.is_true(@defeated(member)) { :defeated } else { :undecided }
}

// The proofs are written in these terms.

// The value of each variable, when the members have these labels.
pub spec fn encoded(way: [Label]) -> Assignment {
  claim every member, label in way {
    result.value(member) == (label is :accepted)
      and result.value(way.size + member) == (label is :defeated)
  }

  Assignment { values: way.map(label => label is :accepted) + way.map(label => label is :defeated) }
}
