// Debates as plain numbers, for the tests in tests/ and the scripts in test/.

import standing { Debate, Id }

// Each attack is an attacker and its target.
pub data Sketch { size: Int, attacks: List<(Int, Int)> }

// Reads a list such as "ab bc d", in which a attacks b, b attacks c, and d stands apart.
pub fn Sketch.parse(text: Str) -> Sketch {
  require is_sketch(text)

  var sketch = Sketch { size: 0, attacks: [] }
  for word in text.words() {
    nodes = word.bytes.map(letter => Int(letter - 'a'))
    for node in nodes { sketch.size = max(sketch.size, node + 1) }
    if nodes is [attacker, target] { sketch.attacks.push((attacker, target)) }
  }

  sketch
}

pub fn is_sketch(text: Str) -> Bool { text.bytes.all(byte => byte.is_space() or byte is 'a'..='z') }

// The claims are the letters from a on.
pub fn Sketch.debate(self) -> Debate<Text> {
  var debate = Debate<Text>.new(), ids = List<Id>()
  for node in 0..@size { ids.push(debate.add("{Char(u8('a' + node))}")) }
  for (attacker, target) in @attacks { debate.add_attack(ids[attacker], ids[target]) }
  debate
}

// README.md's tangled debate, which has one talk too many, and so no total settlement. Each talk's
// first claim is that it's left out, and its others are its bookings.
pub fn timetable(slots: Int) -> Sketch {
  talks = slots + 1
  var sketch = Sketch { size: talks * talks, attacks: [] }
  for from in 0..sketch.size {
    for to in 0..sketch.size {
      is_rival = from != to and (from / talks == to / talks or from % talks == to % talks)
      attacks = if from % talks == 0 { from == to } else { is_rival }
      if attacks { sketch.attacks.push((from, to)) }
    }
  }

  sketch
}
