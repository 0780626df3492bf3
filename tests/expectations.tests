// What several files of tests expect of an answer.

import standing { Goal, Id, Label, Settlements, Supposition, Verdict }
import ./model
import ./notation { signs, signs_of_each, takes_further }

// A budget that no small debate should use up.
pub const plenty = 10_000_000

// The clash fits none of these settlements, and would fit one if any supposition were dropped.
pub fn expect_minimal_clash(settlements: [List<Label>], clash: [Supposition]) {
  expect model.fitting(settlements, clash).is_empty()
  for at in 0..clash.size {
    expect not model.fitting(settlements, clash[..at] + clash[at + 1..]).is_empty()
  }
}

// A budget or a count only cuts the complete list short, and the answer says so.
pub fn expect_start_of(complete: [Text], ids: [Id], answer: Settlements, max_count: Int) {
  match answer {
    :all(found) => expect signs_of_each(ids, found) == complete and found.size <= max_count
    :more(found) =>
      expect signs_of_each(ids, found) == complete[..max_count] and complete.size > max_count
    :out_of_steps(found) =>
      expect signs_of_each(ids, found) == complete[..found.size] and found.size <= max_count
  }
}

// The list has just these settlements, and none comes before one that takes it further.
pub fn expect_list_of(settlements: [List<Label>], found: [Text]) {
  expect found.sorted() == settlements.map(labels => signs(labels)).sorted()
  for at, later in found {
    expect not found[..at].any(earlier => takes_further(later, earlier))
  }
}

// The labels that are possible. The others have to be ruled out within ten million steps.
pub fn possible(
  verdict: Verdict,
  id: Id,
  goal: Goal,
  supposing: [Supposition] = [],
) -> List<Label> {
  outlook = verdict.outlook(id, 10_000_000, goal, supposing)
  Label.all.filter(label => match outlook.of(label) {
    :possible(_) => true
    :ruled_out => false
    :unknown => panic("the budget ran out")
  })
}
