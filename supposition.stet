// Lets a caller pick among settlements, by supposing that some claims are accepted or defeated.

part of standing

// A settlement fits some suppositions if the goal asks for it, and it gives each supposed claim
// that label. A supposition is no evidence, and overturns no default label.
pub type Supposition = accepted(Id) | defeated(Id)

pub fn Supposition.id(self) -> Id {
  match self {
    :accepted(id) | :defeated(id) => id
  }
}

pub fn Supposition.label(self) -> Label {
  match self {
    :accepted(_) => :accepted
    :defeated(_) => :defeated
  }
}

// Returns none if the suppositions go against the default verdict, or suppose a claim both ways.
fn Verdict.question(self, goal: Goal, supposing: [Supposition]) -> Question? {
  claim if result is some(question) { question.goal == goal }
  claim every labels: List<Label> {
    if rules.extends(labels, @labeling.labels) {
      (result is some(question) and question.is_met_by(labels))
        == (goal.allows(labels) and are_true_of(supposing, labels))
    }
  }

  var question = Question { goal }
  for supposition in supposing {
    if not question.pin(@labeling.labels, supposition.id().index, supposition.label()) {
      return none
    }
  }

  question
}

// These labels give each supposed claim the label that it's supposed to have.
pub spec fn are_true_of(suppositions: [Supposition], labels: [Label]) -> Bool {
  every supposition in suppositions {
    match supposition {
      :accepted(id) => labels.get(id.index) == :accepted
      :defeated(id) => labels.get(id.index) == :defeated
    }
  }
}

pub spec fn Verdict.fits(self, labels: [Label], goal: Goal, supposing: [Supposition]) -> Bool {
  @is_wanted(labels, goal) and are_true_of(supposing, labels)
}

// The settlement obeys both rules and the suppositions, and leaves nothing undecided if the goal is
// `:total`. This is all that it takes to fit, but for being maximal.
pub spec fn Verdict.is_witness(
  self,
  settlement: Settlement,
  goal: Goal,
  supposing: [Supposition],
) -> Bool {
  @is_settled_by(settlement)
    and are_true_of(supposing, settlement.labels())
    and (goal is not :total or not settlement.labels().has(:undecided))
}
