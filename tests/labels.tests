import standing { Debate, Label }
import ../test/support/sketch { Sketch }
import ./generators { Node, each_sketch, sketch_of }
import ./model
import ./notation { signs }

fn labels_of(debate: Debate<Text>) -> List<Label> {
  verdict = debate.evaluate()
  debate.ids().map(id => verdict.label(id))
}

fn default_signs(attacks: Str) -> Text { signs(labels_of(Sketch.parse(attacks).debate())) }

test default_signs {
  ""               => ""
  "a"              => "+"
  "ba"             => "-+"
  "ba cb"          => "+-+"
  "ba ca db"       => "--++"
  "aa"             => "?"
  "aa ba"          => "-+"
  "ab ba"          => "??"
  "ab bc ca"       => "???"
  "ab ba cb"       => "+-+"
  "ab ba ac bc cd" => "????"
}

test "every debate of up to four claims gets the model's labels" {
  set_time_limit(120s)
  for size in 0..=4 {
    each_sketch(size, sketch => {
      expect labels_of(sketch.debate()) == model.default_labels(sketch)
    })
  }
}

test "larger debates get the model's labels" (attacks: List<(Node, Node)>) {
  sketch = sketch_of(attacks)
  expect labels_of(sketch.debate()) == model.default_labels(sketch)
}

test "a verdict lists claims by label, and isn't changed by a later objection" {
  var debate = Sketch.parse("ba cb dd").debate()
  [a, b, c, d] = debate.ids() else panic("there are four claims")
  verdict = debate.evaluate()
  late = debate.object_to(c, "e")

  expect verdict.labeled(:accepted) == [a, c]
  expect verdict.labeled(:defeated) == [b] and verdict.labeled(:undecided) == [d]
  expect not verdict.has(late)
  expect debate.evaluate().labeled(:accepted) == [b, late]
}

test "an objection is withdrawn by removing its attack, and its claim stays" {
  var debate = Sketch.parse("ba ab ca").debate()
  [a, b, c] = debate.ids() else panic("there are three claims")
  expect signs(labels_of(debate)) == "-++"

  debate.remove_attack(c, a)
  expect signs(labels_of(debate)) == "??+" and debate.get(c) == "c"

  debate.remove_attack(b, a)
  expect signs(labels_of(debate)) == "+-+"
}

test "a change to one claim leaves alone the claims that it has no path to" (
  attacks: List<(Node, Node)>,
  changed: Node,
  toggles: List<(Node, Bool)>,
) {
  sketch = sketch_of(attacks)
  var debate = sketch.debate(), either = copy sketch
  ids = debate.ids()
  before = labels_of(debate)
  for (other, is_outgoing) in toggles {
    (from, to) = if is_outgoing { (changed, other) } else { (other, changed) }
    either.attacks.push((from, to))
    if debate.has_attack(ids[from], ids[to]) {
      debate.remove_attack(ids[from], ids[to])
    } else {
      debate.add_attack(ids[from], ids[to])
    }
  }

  var reached = Set<Int>.of([Int(changed)])
  for _ in ids {
    for (from, to) in either.attacks {
      if reached.has(from) { reached.add(to) }
    }
  }

  for node, label in labels_of(debate) { expect reached.has(node) or label == before[node] }
}
