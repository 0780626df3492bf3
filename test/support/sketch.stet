// Debates as plain numbers, for the tests in tests/ and the scripts in test/.

import standing { Debate, Id }

// Each attack is an attacker and its target.
pub data Sketch { size: Int, attacks: List<(Int, Int)> }

// Reads a list such as "ab bc d", in which a attacks b, b attacks c, and d stands apart.
pub fn Sketch.parse(text: Str) -> Sketch {
  var sketch = Sketch { size: 0, attacks: [] }
  for word in text.words() {
    nodes = word.bytes.map(letter => Int(letter - 'a'))
    for node in nodes { sketch.size = max(sketch.size, node + 1) }
    if nodes is [attacker, target] { sketch.attacks.push((attacker, target)) }
  }

  sketch
}

// The claims are the letters from a on.
pub fn Sketch.debate(self) -> Debate<Text> {
  var debate = Debate<Text>.new(), ids = List<Id>()
  for node in 0..@size { ids.push(debate.add("{Char(u8('a' + node))}")) }
  for (attacker, target) in @attacks { debate.add_attack(ids[attacker], ids[target]) }
  debate
}
