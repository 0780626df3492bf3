// What `settle`, `outlook` and `find_clash` build on: the remainder that a verdict leaves, and the
// search for one witness in it.

part of standing

// It takes a pass over the debate, so a call makes one, which all of its settlements share.
fn Verdict.remainder(self) -> Frozen<Remainder> {
  claim @leaves(result)

  Frozen.of(Remainder.new(@graph, @labeling.labels))
}

// Returns a settlement that answers the question, or none if there isn't one. If the default
// verdict plainly does, that's the one, and it costs no steps.
fn Verdict.find_witness(
  self,
  remainder: Frozen<Remainder>,
  question: Question,
  edit budget: Budget,
) -> Settlement? {
  proved require @leaves(remainder)

  claim if succeeds and result is some(witness) {
    @is_settled_by(witness) and question.is_met_by(witness.labels())
  }

  claim every labels: List<Label> {
    if succeeds and @is_wanted(labels, question.goal) and question.is_met_by(labels) {
      result is not none
    }
  }

  claim if @plainly_answers(question) {
    succeeds and result is some(witness) and witness.labels() == @labeling.labels
  }

  if question.is_met_by_default(@labeling.labels) {
    return Settlement { remainder, outcomes: List.filled(remainder.nodes.size, Label.undecided) }
  }

  outcomes = try find_outcomes(@graph, remainder, question, edit budget)

  // This pass costs no steps, so a call may only ask for a few witnesses.
  check_outcomes(@graph, remainder, question, outcomes)
  Settlement { remainder, outcomes }
}

// The proofs are written in these terms.

// This is the remainder that the verdict leaves undecided.
spec fn Verdict.leaves(self, remainder: Remainder) -> Bool {
  remainder.default_labels == @labeling.labels and remainder.is_of(@graph)
}

// The default verdict answers the question, and it takes no search to tell.
spec fn Verdict.plainly_answers(self, question: Question) -> Bool {
  question.goal is :consistent and question.is_met_by(@labeling.labels)
}
