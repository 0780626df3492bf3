// Says whether one claim can stand and whether it must, without going through the settlements.

part of standing

// Whether a settlement that fits gives a claim some label. `:possible` has one that does, as a
// witness, and `:unknown` means that the steps ran out.
pub type Prospect = possible(Settlement) | ruled_out | unknown

// The prospect of each label, for one claim.
pub type Outlook {
  pub readonly accepted: Prospect,
  pub readonly defeated: Prospect,
  pub readonly undecided: Prospect,
}

// How often the settlements that fit accept a claim.
pub type Summary = always_stands | sometimes_stands | never_stands | nothing_fits | unknown

// Beyond one pass over the debate and the suppositions, this takes time and memory in proportion to
// `max_steps` at most. A larger budget keeps all that a smaller one found, witnesses too. For
// `:consistent`, unless a supposition differs from the default verdict, that verdict is the witness
// for the claim's default label, and costs no steps. Nor does a dispute that's apart from this
// claim and the supposed ones. For the other goals, a witness has to settle every dispute.
pub fn Verdict.outlook(
  self,
  id: Id,
  max_steps: Size,
  goal: Goal = :consistent,
  supposing: [Supposition] = [],
) -> Outlook {
  require @has(id), supposing.all(supposition => @has(supposition.id()))

  // A label is never ruled out when a settlement that fits has it.
  claim every labels: List<Label> {
    if @fits(labels, goal, supposing) { result.of(labels[id.index]) is not :ruled_out }
  }

  claim every label: Label {
    if result.of(label) is :possible(witness) {
      @is_witness(witness, goal, supposing) and witness.label(id) == label
    }
  }

  // Whatever the budget, a claim that's decided by default can have no other label.
  claim every label: Label {
    if @label(id) is not :undecided and label != @label(id) { result.of(label) is :ruled_out }
  }

  // Whatever the budget, the default verdict is the witness for the label that it gives.
  claim if goal is :consistent and are_true_of(supposing, @labeling.labels) {
    result.of(@label(id)) is :possible(witness) and witness.labels() == @labeling.labels
  }

  claim terminates

  question = @question(goal, supposing)
    else return Outlook { accepted: :ruled_out, defeated: :ruled_out, undecided: :ruled_out }

  remainder = @remainder()
  var budget = Budget.new(max_steps)
  accepted = @prospect(remainder, question, id, :accepted, edit budget)
  defeated = @prospect(remainder, question, id, :defeated, edit budget)
  undecided = @prospect(remainder, question, id, :undecided, edit budget)
  Outlook { accepted, defeated, undecided }
}

fn Verdict.prospect(
  self,
  remainder: Frozen<Remainder>,
  take question: Question,
  id: Id,
  label: Label,
  edit budget: Budget,
) -> Prospect {
  proved require @leaves(remainder) and @has(id)

  claim every labels: List<Label> {
    if @is_wanted(labels, old question.goal)
        and rules.extends(labels, @labeling.labels)
        and (old question).is_met_by(labels)
        and labels[id.index] == label {
      result is not :ruled_out
    }
  }

  claim if result is :possible(witness) {
    @is_settled_by(witness)
      and (old question).is_met_by(witness.labels())
      and witness.label(id) == label
  }

  claim if @label(id) is not :undecided and label != @label(id) { result is :ruled_out }
  claim if label == @label(id) and @plainly_answers(old question) {
    result is :possible(witness) and witness.labels() == @labeling.labels
  }

  if question.goal is :total and label is :undecided { return :ruled_out }
  if not question.pin(@labeling.labels, id.index, label) { return :ruled_out }
  found = @find_witness(remainder, question, edit budget) catch _ {
    // If the next label got the steps that are left over, a larger budget could leave it fewer.
    budget = Budget.new(0)
    return :unknown
  }

  if found is some(witness) { :possible(witness) } else { :ruled_out }
}

pub fn Outlook.of(self, label: Label) -> read Prospect {
  match label {
    :accepted => @accepted
    :defeated => @defeated
    :undecided => @undecided
  }
}

pub fn Outlook.summary(self) -> Summary {
  spec can_fall = @defeated is :possible(_) or @undecided is :possible(_)
  spec cannot_fall = @defeated is :ruled_out and @undecided is :ruled_out

  claim (result is :always_stands) == (@accepted is :possible(_) and cannot_fall)
  claim (result is :sometimes_stands) == (@accepted is :possible(_) and can_fall)
  claim (result is :never_stands) == (@accepted is :ruled_out and can_fall)
  claim (result is :nothing_fits) == (@accepted is :ruled_out and cannot_fall)

  sum_up(@accepted, @defeated, @undecided)
}

table sum_up(accepted: Prospect, defeated: Prospect, undecided: Prospect) -> Summary {
  :possible(_) | :ruled_out   | :ruled_out   => :always_stands
  :possible(_) | :possible(_) | _            => :sometimes_stands
  :possible(_) | _            | :possible(_) => :sometimes_stands
  :ruled_out   | :possible(_) | _            => :never_stands
  :ruled_out   | _            | :possible(_) => :never_stands
  :ruled_out   | :ruled_out   | :ruled_out   => :nothing_fits
  _            | _            | _            => :unknown
}
