// Works out which claims still stand, in a graph of claims that attack one another.
//
// core/README.md explains the code's words, and says which file to read next.

pub module

part clash, explanation, groundwork, outlook, settlement, supposition

import ./core/attack_graph { AttackGraph }
import ./core/budget { Budget }
import ./core/check { check_outcomes }
import ./core/combinations { Combinations }
import ./core/dispute_search { Trials, find_outcomes }
import ./core/grounded
import ./core/lists { has_no_repeats }
import ./core/question as questions { Question }
import ./core/remainder { Remainder }
import ./core/rules

// One of `:accepted`, `:defeated` and `:undecided`.
pub type Label = rules.Label

// Refers to a claim in a Debate. Nothing ties it to one debate, so use it only with the debate that
// it came from, or a copy of that. `index` counts the claims that were added before this one.
pub type Id { pub readonly index: Size }

pub Id is Equal
pub Id is Ordered

// Claims of any type, and the attacks between them.
pub type Debate<T: Owned> { claims: List<T>, attacks: Set<(Id, Id)> }
  claim every attack in @attacks {
    attack.0.index < @claims.size and attack.1.index < @claims.size
  }

pub fn Debate.new() -> Debate<T> {
  claim every id: Id { not result.has(id) }

  Debate { claims: [], attacks: Set() }
}

// Adds a claim. Claims are never compared, so two objections with the same words are two claims.
pub fn Debate.add(edit self, take content: T) -> Id {
  claim not (old self).has(result)
  claim every id: Id { @has(id) == (id == result or (old self).has(id)) }
  claim identical(@claims, old @claims + [old content]) and result.index == old @claims.size
  claim identical(@attacks, old @attacks)

  @claims.push(content)
  Id { index: @claims.size - 1 }
}

pub fn Debate.has(self, id: Id) -> Bool { id.index < @claims.size }

// Returns the claim itself and not a copy, so it can be changed in place.
pub fn Debate.get(self, id: Id) -> edit T {
  require @has(id)

  @claims[id.index]
}

// Returns every claim's id, in the order that they were added.
pub fn Debate.ids(self) -> List<Id> {
  claim every id: Id { result.has(id) == @has(id) }
  claim every at, id in result { id.index == at }

  List.filled_by(@claims.size, index => Id { index })
}

pub fn Debate.has_attack(self, attacker: Id, target: Id) -> Bool {
  @attacks.has((attacker, target))
}

// Adding an attack that's already there changes nothing. A claim may attack itself.
pub fn Debate.add_attack(edit self, attacker: Id, target: Id) {
  require @has(attacker), @has(target)

  claim identical(@claims, old @claims)
  claim every a: Id, b: Id {
    @has_attack(a, b) == ((old self).has_attack(a, b) or (a == attacker and b == target))
  }

  @attacks.add((attacker, target))
}

// Removing an attack that isn't there changes nothing.
pub fn Debate.remove_attack(edit self, attacker: Id, target: Id) {
  claim identical(@claims, old @claims)
  claim every a: Id, b: Id {
    @has_attack(a, b) == ((old self).has_attack(a, b) and not (a == attacker and b == target))
  }

  @attacks.swap_remove((attacker, target))
}

// Adds a claim that attacks `target`.
pub fn Debate.object_to(edit self, target: Id, take content: T) -> Id {
  require @has(target)

  claim not (old self).has(result)
  claim every id: Id { @has(id) == (id == result or (old self).has(id)) }
  claim identical(@claims, old @claims + [old content]) and result.index == old @claims.size
  claim every a: Id, b: Id {
    @has_attack(a, b) == ((old self).has_attack(a, b) or (a == result and b == target))
  }

  objection = @add(content)
  @add_attack(objection, target)
  objection
}

// The default label of each claim. It's a snapshot, so later changes to the debate don't affect it.
pub type Verdict { graph: AttackGraph, labeling: grounded.Labeling }
  claim rules.is_consistent(@graph, @labeling.labels)
  claim rules.is_well_founded(@graph, @labeling.labels, @labeling.rounds)

// Labels every claim, in time that's linear in the number of claims and attacks.
pub fn Debate.evaluate(self) -> Verdict {
  claim result.is_of(self)
  claim result.is_consistent_with(self)
  claim result.is_well_founded_in(self)
  claim terminates
  claim never panics

  graph = @graph()
  labeling = grounded.label_all(graph)
  Verdict { graph, labeling }
}

fn Debate.graph(self) -> AttackGraph {
  claim @is_drawn_by(result)

  var targets = List.filled(@claims.size, List<Size>())
  for attack in @attacks {
    invariant every from in 0..targets.size {
      every to in targets[from] { @has_attack(Id { index: from }, Id { index: to }) }
    }

    invariant every other in @attacks {
      _rest.has(other) or targets[other.0.index].has(other.1.index)
    }

    targets[attack.0.index].push(attack.1.index)
  }

  AttackGraph.from_targets(targets)
}

// Says whether the claim was in the debate when that was evaluated.
pub fn Verdict.has(self, id: Id) -> Bool { id.index < @graph.size() }

pub fn Verdict.label(self, id: Id) -> Label {
  require @has(id)

  @labeling.labels[id.index]
}

// Returns the claims that have this label, in the order that they were added.
pub fn Verdict.labeled(self, label: Label) -> List<Id> {
  claim every id: Id { result.has(id) == (@has(id) and @label(id) == label) }
  claim is_in_order(result)

  var ids = List<Id>()
  for index, each_label in @labeling.labels {
    if each_label == label { ids.push(Id { index }) }
  }

  ids
}

// The ids are in the order that their claims were added, and none is there twice.
pub spec fn is_in_order(ids: [Id]) -> Bool {
  every later in 0..ids.size {
    every earlier in 0..later { ids[earlier].index < ids[later].index }
  }
}

// The verdict is about exactly this debate's claims and attacks.
pub spec fn Verdict.is_of<T: Owned>(self, debate: Debate<T>) -> Bool { debate.is_drawn_by(@graph) }

spec fn Debate.is_drawn_by(self, graph: AttackGraph) -> Bool {
  graph.size() == @claims.size and every attacker: Id, target: Id {
    @has_attack(attacker, target)
      == (@has(target) and graph.attackers[target.index].has(attacker.index))
  }
}

// A claim is accepted exactly when all its attackers are defeated, and defeated exactly when an
// accepted claim attacks it.
pub spec fn Verdict.is_consistent_with<T: Owned>(self, debate: Debate<T>) -> Bool {
  @is_of(debate) and every id: Id {
    if debate.has(id) {
      all_defeated = every attacker: Id {
        if debate.has_attack(attacker, id) { @label(attacker) is :defeated }
      }

      any_accepted = any attacker: Id {
        debate.has_attack(attacker, id) and @label(attacker) is :accepted
      }

      (@label(id) is :accepted) == all_defeated and (@label(id) is :defeated) == any_accepted
    }
  }
}

// Each decision rests only on decisions from earlier rounds, so that none can rest on itself.
pub spec fn Verdict.is_well_founded_in<T: Owned>(self, debate: Debate<T>) -> Bool {
  @is_of(debate) and every id: Id {
    if debate.has(id) {
      match @label(id) {
        :accepted => every attacker: Id {
          if debate.has_attack(attacker, id) {
            @label(attacker) is :defeated and @round(attacker) < @round(id)
          }
        }
        :defeated => any attacker: Id {
          debate.has_attack(attacker, id)
            and @label(attacker) is :accepted
            and @round(attacker) < @round(id)
        }
        :undecided => true
      }
    }
  }
}

// When a claim was decided.
pub spec fn Verdict.round(self, id: Id) -> Size { @labeling.rounds.get(id.index) else 0 }
