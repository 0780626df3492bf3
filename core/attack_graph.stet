// The attacks of a debate, indexed from both ends. Here a claim is a node, numbered from 0.

pub type AttackGraph {
  pub readonly attackers: List<List<Size>>,
  pub readonly targets: List<List<Size>>,
}
  claim @attackers.size == @targets.size
  claim every node in 0..@attackers.size {
    every attacker in @attackers[node] { attacker < @targets.size and @targets[attacker].has(node) }
  }
  claim every node in 0..@targets.size {
    every target in @targets[node] { target < @attackers.size and @attackers[target].has(node) }
  }

// Takes the targets of each node. Each node's attackers come out in ascending order.
pub fn AttackGraph.from_targets(take targets: List<List<Size>>) -> AttackGraph {
  proved require every attacked in targets {
    every target in attacked { target < targets.size }
  }

  claim result.targets == old targets

  var attackers = List.filled(targets.size, List<Size>())
  for attacker, attacked in targets {
    invariant attackers.size == targets.size
    invariant every node in 0..targets.size {
      every other in attackers[node] { other < targets.size and targets[other].has(node) }
    }

    invariant every node in 0..attacker {
      every target in targets[node] { attackers[target].has(node) }
    }

    for at, target in attacked {
      invariant attackers.size == targets.size
      invariant every node in 0..targets.size {
        every other in attackers[node] { other < targets.size and targets[other].has(node) }
      }

      invariant every node in 0..attacker {
        every other in targets[node] { attackers[other].has(node) }
      }

      invariant every done in 0..at { attackers[attacked[done]].has(attacker) }

      attackers[target].push(attacker)
    }
  }

  AttackGraph { attackers, targets }
}

pub fn AttackGraph.size(self) -> Size { @attackers.size }
