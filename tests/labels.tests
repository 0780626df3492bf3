import standing { Debate, Label }
import ./model { Node, Sketch, each_sketch, signs }

fn labels_of(debate: Debate<Text>) -> List<Label> {
  verdict = debate.evaluate()
  debate.ids().map(id => verdict.label(id))
}

fn signs_of(attacks: Str) -> Text { signs(labels_of(Sketch.parse(attacks).debate())) }

test signs_of {
  ""               => ""
  "a"              => "+"
  "ba"             => "-+"
  "ba cb"          => "+-+"
  "ba ca db"       => "--++"
  "aa"             => "?"
  "aa ba"          => "-+"
  "ab ba"          => "??"
  "ab bc ca"       => "???"
  "ab ba cb"       => "+-+"
  "ab ba ac bc cd" => "????"
}

test "every debate of up to four claims gets the model's labels" {
  set_time_limit(120s)
  for size in 0..=4 {
    each_sketch(size, sketch => { expect labels_of(sketch.debate()) == sketch.default_labels() })
  }
}

test "larger debates get the model's labels" (attacks: List<(Node, Node)>) {
  sketch = Sketch.of(attacks)
  expect labels_of(sketch.debate()) == sketch.default_labels()
}

test "a verdict lists claims by label, and isn't changed by a later objection" {
  var debate = Sketch.parse("ba cb dd").debate()
  [a, b, c, d] = debate.ids() else panic("there are four claims")
  verdict = debate.evaluate()
  late = debate.object_to(c, "e")

  expect verdict.labeled(:accepted) == [a, c]
  expect verdict.labeled(:defeated) == [b] and verdict.labeled(:undecided) == [d]
  expect not verdict.has(late)
  expect debate.evaluate().labeled(:accepted) == [b, late]
}
