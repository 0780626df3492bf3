// Works out which claims still stand, in a graph of claims that attack one another.

pub module

// Refers to a claim in a Debate. Nothing ties it to one debate, so use it only with the debate that
// it came from, or a copy of that. `index` counts the claims that were added before this one.
pub type Id { pub readonly index: Size }

pub Id is Equal
pub Id is Ordered

// Claims of any type, and the attacks between them.
pub type Debate<T: Owned> { claims: List<T>, attacks: Set<(Id, Id)> }
  claim every attack in @attacks {
    attack.0.index < @claims.size and attack.1.index < @claims.size
  }

pub fn Debate.new() -> Debate<T> {
  claim every id: Id { not result.has(id) }

  Debate { claims: [], attacks: Set() }
}

// Adds a claim. Claims are never compared, so two objections with the same words are two claims.
pub fn Debate.add(edit self, take content: T) -> Id {
  claim not (old self).has(result)
  claim every id: Id { @has(id) == (id == result or (old self).has(id)) }
  claim identical(@claims, old @claims + [old content]) and result.index == old @claims.size
  claim identical(@attacks, old @attacks)

  @claims.push(content)
  Id { index: @claims.size - 1 }
}

pub fn Debate.has(self, id: Id) -> Bool { id.index < @claims.size }

// Returns the claim itself and not a copy, so it can be changed in place.
pub fn Debate.get(self, id: Id) -> edit T {
  require @has(id)

  @claims[id.index]
}

// Returns every claim's id, in the order that they were added.
pub fn Debate.ids(self) -> List<Id> { List.filled_by(@claims.size, index => Id { index }) }

pub fn Debate.has_attack(self, attacker: Id, target: Id) -> Bool {
  @attacks.has((attacker, target))
}

// Adding an attack that's already there changes nothing. A claim may attack itself.
pub fn Debate.add_attack(edit self, attacker: Id, target: Id) {
  require @has(attacker), @has(target)

  claim identical(@claims, old @claims)
  claim every a: Id, b: Id {
    @has_attack(a, b) == ((old self).has_attack(a, b) or (a == attacker and b == target))
  }

  @attacks.add((attacker, target))
}

// Removing an attack that isn't there changes nothing.
pub fn Debate.remove_attack(edit self, attacker: Id, target: Id) {
  claim identical(@claims, old @claims)
  claim every a: Id, b: Id {
    @has_attack(a, b) == ((old self).has_attack(a, b) and not (a == attacker and b == target))
  }

  @attacks.swap_remove((attacker, target))
}

// Adds a claim that attacks `target`.
pub fn Debate.object_to(edit self, target: Id, take content: T) -> Id {
  require @has(target)

  objection = @add(content)
  @add_attack(objection, target)
  objection
}
