// The attacks of a debate, indexed from both ends. Here a claim is a node, numbered from 0.

pub type AttackGraph {
  pub readonly attackers: List<List<Size>>,
  pub readonly targets: List<List<Size>>,
}

// Takes the targets of each node. Each node's attackers come out in ascending order.
pub fn AttackGraph.from_targets(take targets: List<List<Size>>) -> AttackGraph {
  var attackers = List.filled(targets.size, List<Size>())
  for attacker, attacked in targets {
    for target in attacked { attackers[target].push(attacker) }
  }

  AttackGraph { attackers, targets }
}

pub fn AttackGraph.size(self) -> Size { @attackers.size }
