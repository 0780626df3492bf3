// Laws about several calls. This file is only here for its proofs, and users can't import it.

import ./standing { Debate, Id, Verdict }

// A path's length, which has no limit here.
pub spec data Length { attacks: Int }

// A chain of at most `length` attacks leads from one claim to the other. A claim reaches itself.
pub spec fn reaches(debate: Debate<Text>, from: Id, to: Id, length: Int) -> Bool {
  decreases max(length, 0)

  from == to
    or (length > 0 and any attacker: Id {
      debate.has_attack(attacker, to) and reaches(debate, from, attacker, length - 1)
    })
}

pub spec fn has_path(debate: Debate<Text>, from: Id, to: Id) -> Bool {
  any length: Length { reaches(debate, from, to, length.attacks) }
}

// The two debates have the same attacks, apart from those made by or on `changed`.
pub spec fn differ_only_at(before: Debate<Text>, after: Debate<Text>, changed: Id) -> Bool {
  every attacker: Id, target: Id {
    attacker == changed
      or target == changed
      or before.has_attack(attacker, target) == after.has_attack(attacker, target)
  }
}

// Changing a claim with no attack path to another never alters that other's default label. The
// change may add the claim, reword it, and add or remove any attacks that it makes or receives.
pub proof fn distant_changes_are_ignored(
  before: Debate<Text>,
  after: Debate<Text>,
  changed: Id,
  other: Id,
) {
  require before.has(other), after.has(other), differ_only_at(before, after, changed)
  require not has_path(before, changed, other), not has_path(after, changed, other)

  claim before.evaluate().label(other) == after.evaluate().label(other)

  first = before.evaluate()
  second = after.evaluate()
  length = Length { attacks: max(first.round(other), second.round(other)) + 1 }
  decision_carries_over(before, after, first, second, changed, other, length.attacks)
  decision_carries_over(after, before, second, first, changed, other, length.attacks)
}

// A decision rests on attackers from earlier rounds, which `changed` doesn't reach either.
proof fn decision_carries_over(
  before: Debate<Text>,
  after: Debate<Text>,
  first: Verdict,
  second: Verdict,
  changed: Id,
  id: Id,
  length: Int,
) {
  require first.is_well_founded_in(before), second.is_consistent_with(after)
  require before.has(id), after.has(id), differ_only_at(before, after, changed)
  require not reaches(before, changed, id, length), not reaches(after, changed, id, length)
  require first.label(id) is :undecided or first.round(id) < length
  decreases max(length, 0)

  claim first.label(id) is :undecided or second.label(id) == first.label(id)

  if first.label(id) is :undecided { return }
  prove every attacker: Id {
    before.has_attack(attacker, id) == after.has_attack(attacker, id)
  }

  prove every attacker: Id {
    if before.has_attack(attacker, id)
        and first.label(attacker) is not :undecided
        and first.round(attacker) < first.round(id) {
      second.label(attacker) == first.label(attacker)
    }
  } by {
    decision_carries_over(before, after, first, second, changed, attacker, length - 1)
  }
}
