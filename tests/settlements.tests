import standing { Debate, Settlement, Settlements }
import ./model { Node, Sketch, each_sketch, signs }

const plenty = 10_000_000

fn signs_of(debate: Debate<Text>, found: [Settlement]) -> List<Text> {
  found.map(settlement => signs(debate.ids().map(id => settlement.label(id))))
}

fn all_of(sketch: Sketch) -> List<Text> {
  debate = sketch.debate()
  :all(found) = debate.evaluate().settle(plenty) else panic("the budget is ample")
  signs_of(debate, found)
}

fn ways(attacks: Str) -> Text { all_of(Sketch.parse(attacks)).join(" ") }

test ways {
  ""               => ""
  "ba"             => "-+"
  "aa"             => "?"
  "ab ba"          => "+- -+ ??"
  "ab bc ca"       => "???"
  "ab ba ac bc cd" => "+--+ -+-+ ????"
  "ac ca bd db"    => "++-- +--+ +?-? -++- --++ -?+? ?+?- ?-?+ ????"
}

fn check_against_model(sketch: Sketch) {
  expect all_of(sketch).sorted()
    == sketch.consistent_labelings().map(labels => signs(labels)).sorted()
}

test "every debate of up to four claims has the model's settlements" {
  set_time_limit(120s)
  for size in 0..=4 { each_sketch(size, check_against_model) }
}

// Mutual attacks keep most of the claims undecided, which one-way attacks seldom do.
fn contested(one_way: [(Node, Node)], mutual: [(Node, Node)]) -> Sketch {
  Sketch.of(mutual.flat_map(((a, b)) => [(a, b), (b, a)]) + one_way)
}

test "larger debates have the model's settlements" (
  one_way: List<(Node, Node)>,
  mutual: List<(Node, Node)>,
) {
  check_against_model(contested(one_way, mutual))
}

test "a budget only cuts the list short, and says so" (
  one_way: List<(Node, Node)>,
  mutual: List<(Node, Node)>,
  steps: u8,
  count: Node,
) {
  sketch = contested(one_way, mutual)
  debate = sketch.debate()
  all = all_of(sketch)
  match debate.evaluate().settle(8 * Int(steps), max_count: count) {
    :all(found) => expect signs_of(debate, found) == all and found.size <= count
    :more(found) => expect signs_of(debate, found) == all[..count] and all.size > count
    :out_of_steps(found) =>
      expect signs_of(debate, found) == all[..found.size] and found.size <= count
  }
}

fn standoffs(count: Int) -> Debate<Text> {
  var debate = Debate<Text>.new()
  for n in 0..count {
    yes = debate.add("yes {n}")
    debate.add_attack(yes, debate.object_to(yes, "no {n}"))
  }

  debate
}

test "the budget bounds what's stored, when there are 3^50 settlements" {
  :out_of_steps(found) = standoffs(50).evaluate().settle(100_000) else panic("they can't all fit")
  expect 100 < found.size <= 100_000 / 100
}

test "with nothing undecided, the default verdict is the one settlement, and costs nothing" {
  expect Sketch.parse("ba cb").debate().evaluate().settle(0) is :all([_])
  expect standoffs(1).evaluate().settle(0) is :out_of_steps([])
}

test "a settlement lists only the claims that were left to it" {
  debate = Sketch.parse("ac ca bd db ef").debate()
  [a, b, c, d, _, _] = debate.ids() else panic("there are six claims")
  :more([first]) = debate.evaluate().settle(plenty, max_count: 1) else panic("there are nine")
  expect first.settled_as(:accepted) == [a, b] and first.settled_as(:defeated) == [c, d]
  expect first.settled_as(:undecided).is_empty()
}
