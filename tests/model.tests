// Small debates for the tests, and a slow model that's written from the spec's words.

import random
import standing { Debate, Fit, Goal, Id, Label, Outlook, Supposition }

pub type Node = Int where 0 <= it < 7

// A debate as plain numbers. Each attack is an attacker and its target.
pub data Sketch { size: Int, attacks: List<(Int, Int)> }

pub fn Sketch.of(attacks: [(Node, Node)]) -> Sketch {
  Sketch { size: 7, attacks: attacks.map(attack => (Int(attack.0), Int(attack.1))) }
}

// Mutual attacks keep most of the claims undecided, which one-way attacks seldom do.
pub fn contested(one_way: [(Node, Node)], mutual: [(Node, Node)]) -> Sketch {
  Sketch.of(mutual.flat_map(((a, b)) => [(a, b), (b, a)]) + one_way)
}

// Claim 0 is a hub, which ten others attack. They come in groups, with any attacks within each.
pub fn around_a_hub(seed: u64) -> Sketch {
  var rng = random.new(seed), sketch = Sketch { size: 11, attacks: [] }
  groups = List.filled_by(10, n => n + 1).group_by(_ => rng.below(3))
  for _, nodes in groups {
    for node in nodes {
      attacker = nodes[rng.below(nodes.size)]
      sketch.attacks.extend([(node, 0), (attacker, node)])
      if rng.below(2) == 0 { sketch.attacks.push((node, attacker)) }
    }
  }

  sketch
}

// Reads a list such as "ab bc d", in which a attacks b, b attacks c, and d stands apart.
pub fn Sketch.parse(text: Str) -> Sketch {
  var sketch = Sketch { size: 0, attacks: [] }
  for word in text.words() {
    nodes = word.bytes.map(letter => Int(letter - 'a'))
    for node in nodes { sketch.size = max(sketch.size, node + 1) }
    if nodes is [attacker, target] { sketch.attacks.push((attacker, target)) }
  }

  sketch
}

// Calls `visit` with every debate of this many claims.
pub fn each_sketch(size: Int, visit: fn(Sketch)) {
  for bits in 0..(1 << (size * size)) {
    var attacks = List<(Int, Int)>()
    for pair in 0..size * size {
      if ((bits >> pair) & 1) == 1 { attacks.push((pair / size, pair % size)) }
    }

    visit(Sketch { size, attacks })
  }
}

// The claims are the letters from a on.
pub fn Sketch.debate(self) -> Debate<Text> {
  var debate = Debate<Text>.new(), ids = List<Id>()
  for node in 0..@size { ids.push(debate.add("{Char(u8('a' + node))}")) }
  for (attacker, target) in @attacks { debate.add_attack(ids[attacker], ids[target]) }
  debate
}

// The label that the spec's two rules give a claim, from the labels of its attackers.
fn Sketch.ruling(self, labels: [Label], node: Int) -> Label {
  if @attacks.all(((from, to)) => to != node or labels[from] is :defeated) { return :accepted }
  if @attacks.any(((from, to)) => to == node and labels[from] is :accepted) { return :defeated }
  :undecided
}

pub fn Sketch.default_labels(self) -> List<Label> {
  var labels = List.filled(@size, Label.undecided)
  loop {
    next = List.filled_by(@size, node => @ruling(labels, node))
    if next == labels { return labels }
    labels = next
  }
}

pub fn Sketch.attackers(self, node: Int) -> List<Int> {
  List.filled_by(@size, from => from).filter(from => @attacks.has((from, node)))
}

// Every challenge to the claim has an answer, and so on, within this many exchanges.
fn Sketch.can_defend(self, node: Int, exchanges: Int) -> Bool {
  @attackers(node).all(challenge => {
    exchanges > 0 and @attackers(challenge).any(answer => @can_defend(answer, exchanges - 1))
  })
}

// The attacker with the shortest defense, or in a tie, the one that was added first.
pub fn Sketch.best_answer(self, node: Int) -> Int? {
  for exchanges in 0..@size {
    for answer in @attackers(node) {
      if @can_defend(answer, exchanges) { return answer }
    }
  }

  none
}

// Tries every set of accepted claims. The second rule then says which of the others are defeated.
fn Sketch.consistent_labelings(self) -> List<List<Label>> {
  var labelings = List<List<Label>>()
  for bits in 0..(1 << @size) {
    var labels = List.filled_by(@size, node => if ((bits >> node) & 1) == 1 {
      Label.accepted
    } else {
      :undecided
    })

    for (from, to) in @attacks {
      if labels[from] is :accepted and labels[to] is :undecided { labels[to] = :defeated }
    }

    if labels == List.filled_by(@size, node => @ruling(labels, node)) { labelings.push(labels) }
  }

  labelings
}

fn extends(more: [Label], less: [Label]) -> Bool {
  for node, label in less {
    if label is not :undecided and more[node] != label { return false }
  }

  more != less
}

pub fn Sketch.settlements(self, goal: Goal) -> List<List<Label>> {
  all = @consistent_labelings()
  all.filter(labels => match goal {
    :consistent => true
    :maximal => not all.any(other => extends(other, labels))
    :total => not labels.has(:undecided)
  })
}

// A supposition as plain values: a claim's number, and whether it's accepted or else defeated.
pub type Ruling = (Node, Bool)

pub fn suppose(ids: [Id], rulings: [Ruling]) -> List<Supposition> {
  rulings.map(((node, is_accepted)) => {
    if is_accepted { Supposition.accepted(ids[node]) } else { :defeated(ids[node]) }
  })
}

// Keeps the settlements that give each supposed claim that label.
pub fn fitting(settlements: [List<Label>], supposing: [Supposition]) -> List<List<Label>> {
  settlements.filter(labels => supposing.all(supposition => match supposition {
    :accepted(id) => labels[id.index] is :accepted
    :defeated(id) => labels[id.index] is :defeated
  }))
}

// Writes + for accepted, - for defeated and ? for undecided.
pub fn signs(labels: [Label]) -> Text {
  labels
    .map(label => match label {
      :accepted => "+"
      :defeated => "-"
      :undecided => "?"
    })
    .join("")
}

// Writes each label's prospect as its witness, as "no" if it's ruled out, or as "unknown".
pub fn prospects(ids: [Id], outlook: Outlook) -> List<Text> {
  Label.all.map(label => match outlook.of(label) {
    :possible(witness) => signs(ids.map(id => witness.label(id)))
    :ruled_out => "no"
    :unknown => "unknown"
  })
}

// Writes a fit as its witness, as its clash, or as "unknown".
pub fn text_of(ids: [Id], fit: Fit) -> Text {
  match fit {
    :fits(witness) => signs(ids.map(id => witness.label(id)))
    :clash(clash) => {
      rulings = clash.map(supposition => {
        (ids.find(supposition.id()) else panic("it's another claim"), supposition.label())
      })

      "{rulings}"
    }
    :out_of_steps => "unknown"
  }
}

pub fn takes_further(way: Str, other: Str) -> Bool {
  for at, sign in other.bytes {
    if sign != '?' and way[at] != sign { return false }
  }

  way != other
}
