// The attacks of a debate, indexed from both ends. Here a claim is a node, numbered from 0.

pub type AttackGraph {
  pub readonly attackers: List<List<Size>>,
  pub readonly targets: List<List<Size>>,
}
  claim @attackers.size == @targets.size
  claim every node in 0..@attackers.size {
    every attacker in @attackers[node] { attacker < @targets.size and @targets[attacker].has(node) }
  }
  claim every node in 0..@targets.size {
    every target in @targets[node] { target < @attackers.size and @attackers[target].has(node) }
  }
  claim every nodes in @attackers { is_ascending(nodes) }

// Takes the targets of each node.
pub fn AttackGraph.from_targets(take targets: List<List<Size>>) -> AttackGraph {
  proved require every attacked in targets {
    every target in attacked { target < targets.size }
  }

  claim result.targets == old targets

  var attackers = List.filled(targets.size, List<Size>())
  for attacker, attacked in targets {
    for target in attacked { attackers[target].push(attacker) }
  }

  AttackGraph { attackers, targets }
}

pub fn AttackGraph.size(self) -> Size { @attackers.size }

// A step for each of these nodes, and for each attack on one.
pub fn AttackGraph.steps_to_check(self, nodes: [Size]) -> Size {
  nodes.sum(node => 1 + @attackers[node].size)
}

spec fn is_ascending(nodes: [Size]) -> Bool {
  every later in 0..nodes.size {
    every earlier in 0..later { nodes[earlier] <= nodes[later] }
  }
}

// The number of these nodes, and of the attacks on them.
pub spec fn AttackGraph.weight(self, nodes: [Size]) -> Int {
  claim result >= nodes.size

  nodes.sum(node => 1 + (@attackers.get(node)?.size else 0))
}
