// Makes small debates and suppositions, from generated values or by trying them all.

import random
import standing { Id, Supposition }
import ../test/support/sketch { Sketch }

pub type Node = Int where 0 <= it < 7

pub fn sketch_of(attacks: [(Node, Node)]) -> Sketch {
  Sketch { size: 7, attacks: attacks.map(attack => (Int(attack.0), Int(attack.1))) }
}

// Mutual attacks keep most of the claims undecided, which one-way attacks seldom do.
pub fn contested(one_way: [(Node, Node)], mutual: [(Node, Node)]) -> Sketch {
  sketch_of(mutual.flat_map(((a, b)) => [(a, b), (b, a)]) + one_way)
}

// Claim 0 is a hub, which ten others attack. They come in pieces, with any attacks within each.
pub fn around_a_hub(seed: u64) -> Sketch {
  var rng = random.new(seed), sketch = Sketch { size: 11, attacks: [] }
  pieces = List.filled_by(10, n => n + 1).group_by(_ => rng.below(3))
  for _, nodes in pieces {
    for node in nodes {
      attacker = nodes[rng.below(nodes.size)]
      sketch.attacks.extend([(node, 0), (attacker, node)])
      if rng.below(2) == 0 { sketch.attacks.push((node, attacker)) }
    }
  }

  sketch
}

// Calls `visit` with every debate of this many claims.
pub fn each_sketch(size: Int, visit: fn(Sketch)) {
  for bits in 0..(1 << (size * size)) {
    var attacks = List<(Int, Int)>()
    for pair in 0..size * size {
      if ((bits >> pair) & 1) == 1 { attacks.push((pair / size, pair % size)) }
    }

    visit(Sketch { size, attacks })
  }
}

// A supposition as plain values: a claim's number, and whether it's accepted or else defeated.
pub type Ruling = (Node, Bool)

pub fn suppose(ids: [Id], rulings: [Ruling]) -> List<Supposition> {
  rulings.map(((node, is_accepted)) => {
    if is_accepted { Supposition.accepted(ids[node]) } else { :defeated(ids[node]) }
  })
}
