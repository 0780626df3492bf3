import random
import standing { Debate, Goal, Id }
import ../test/support/sketch { Sketch }
import ./expectations { expect_list_of, expect_start_of, plenty }
import ./generators { Node, around_a_hub, contested, each_sketch }
import ./model
import ./notation { signs, signs_of_each, takes_further }

fn all_of(sketch: Sketch, goal: Goal) -> List<Text> {
  debate = sketch.debate()
  :all(found) = debate.evaluate().settle(plenty, goal) else panic("the budget is ample")
  signs_of_each(debate.ids(), found)
}

fn ways(attacks: Str, goal: Goal) -> Text { all_of(Sketch.parse(attacks), goal).join(" ") }

test ways {
  "", :consistent               => ""
  "ba", :consistent             => "-+"
  "aa", :consistent             => "?"
  "ab ba", :consistent          => "+- -+ ??"
  "ab ba", :maximal             => "+- -+"
  "ab bc ca", :consistent       => "???"
  "ab bc ca", :maximal          => "???"
  "ab bc ca", :total            => ""
  "ab ba ac bc cd", :consistent => "+--+ -+-+ ????"
  "ab ba bc cc", :maximal       => "+-? -+-"
  "ab ba bc cc", :total         => "-+-"
  "ac ca bd db", :consistent    => "++-- +--+ +?-? -++- --++ -?+? ?+?- ?-?+ ????"
}

fn check_against_model(sketch: Sketch) {
  for goal in Goal.all {
    found = all_of(sketch, goal)
    expect_list_of(model.settlements(sketch, goal), found)
    expect goal is not :consistent or found.last() == signs(model.default_labels(sketch))
  }
}

test "every debate of up to four claims has the model's settlements" {
  set_time_limit(120s)
  for size in 0..=4 { each_sketch(size, check_against_model) }
}

test "larger debates have the model's settlements" (
  one_way: List<(Node, Node)>,
  mutual: List<(Node, Node)>,
) {
  check_against_model(contested(one_way, mutual))
}

test "debates with a hub have the model's settlements" {
  set_time_limit(120s)
  check_against_model(around_a_hub(u64(each(0..100))))
}

fn accepted_in(way: Str) -> List<Bool> { way.bytes.map(sign => sign == '+') }

test "with nothing but standoffs, the first settlement favors the earliest claims" (
  mutual: List<(Node, Node)>,
) {
  found = all_of(contested([], mutual.filter(((a, b)) => a != b)), each(Goal.all))
  expect found.all(way => accepted_in(way) <= accepted_in(found[0]))
}

// Accepting a is a dead end, in which c has a part and b has none.
test "after a dead end, the claims that were in it are tried before earlier ones" {
  expect ways("aa ac ca bc cb", :maximal) == "--+ ?+-"
}

test "sparse debates of twelve claims have the model's settlements" {
  set_time_limit(120s)
  var rng = random.new(each(0..20)), sketch = Sketch { size: 12, attacks: [] }
  for _ in 0..14 {
    (from, to) = (Int(rng.below(12)), Int(rng.below(12)))
    sketch.attacks.push((from, to))
    if rng.below(3) > 0 { sketch.attacks.push((to, from)) }
  }

  check_against_model(sketch)
}

// These are too large for the model, and large enough to meet dead ends between their settlements.
test "the goals agree on debates of thirty claims, whichever end they're added from" {
  set_time_limit(120s)
  var rng = random.new(each(0..200)), sketch = Sketch { size: 30, attacks: [] }
  for n in 0..50 {
    (from, to) = (Int(rng.below(30)), n % 30)
    sketch.attacks.push((from, to))
    if rng.below(3) == 0 { sketch.attacks.push((to, from)) }
  }

  all = all_of(sketch, :consistent)
  expect Set.of(all).size == all.size and all.last() == signs(model.default_labels(sketch))

  mirrored = Sketch { size: 30, attacks: sketch.attacks.map(((from, to)) => (29 - from, 29 - to)) }
  for goal in Goal.all {
    wanted = all.filter(way => match goal {
      :consistent => true
      :maximal => not all.any(other => takes_further(other, way))
      :total => not way.has('?')
    })

    found = all_of(mirrored, goal).map(way => way.bytes.reversed().utf8_lossy())
    expect found.sorted() == wanted.sorted()
  }
}

// Its maximal settlements are the ring's maximal independent sets, which the Perrin numbers count.
test "a ring of 24 claims that attack both neighbors has 853 maximal settlements, each once" {
  attacks = List
    .filled_by(24, node => node)
    .flat_map(node => [(node, (node + 1) % 24), ((node + 1) % 24, node)])

  found = all_of(Sketch { size: 24, attacks }, each(Goal.maximal, Goal.total))
  expect found.size == 853 and Set.of(found).size == 853
}

// Each comment objects to an earlier one, which often objects back. Some also object to a second.
fn review_with_cross_attacks(size: Int, seed: u64) -> Debate<Int> {
  var rng = random.new(seed), debate = Debate<Int>.new(), ids: List<Id> = [debate.add(0)]
  for n in 1..size {
    target = ids[rng.below(n)]
    comment = debate.object_to(target, n)
    if rng.below(10) < 7 { debate.add_attack(target, comment) }
    if rng.below(10) < 3 { debate.add_attack(comment, ids[rng.below(n)]) }
    ids.push(comment)
  }

  debate
}

test "a million steps are enough to list twenty settlements of a review with a thousand comments" {
  verdict = review_with_cross_attacks(1000, u64(each(0..10))).evaluate()
  expect verdict.settle(1_000_000, each(Goal.all), max_count: 20) is :more(_)
}

fn least_budget(attacks: Str, goal: Goal) -> Int {
  verdict = Sketch.parse(attacks).debate().evaluate()
  var steps: Size = 0
  while verdict.settle(steps, goal) is :out_of_steps(_) { steps += 1 }
  steps
}

// These were measured. The spec doesn't fix them, but they decide how far a caller's budget goes.
test least_budget {
  "ab ba", :consistent       => 112
  "ab ba", :maximal          => 102
  "ab bc ca", :total         => 103
  "ab ba cd dc", :consistent => 296
}

test "one more step never takes back a settlement" {
  debate = Sketch.parse("ab ba bc cc de ed").debate()
  verdict = debate.evaluate()
  goal = each(Goal.all)
  var steps: Size = 0, before = List<Text>()
  while verdict.settle(steps, goal) is :out_of_steps(found) {
    listed = signs_of_each(debate.ids(), found)
    expect listed.first_items(before.size) == before and steps < 1000
    before = listed
    steps += 1
  }

  expect not before.is_empty()
}

test "a budget only cuts the list short, and says so" (
  one_way: List<(Node, Node)>,
  mutual: List<(Node, Node)>,
  goal: Goal,
  steps: u8,
  count: Node,
) {
  sketch = contested(one_way, mutual)
  debate = sketch.debate()
  answer = debate.evaluate().settle(8 * Int(steps), goal, max_count: count)
  expect_start_of(all_of(sketch, goal), debate.ids(), answer, count)
}

test "a count only says that there are more if there are" {
  verdict = Sketch.parse("ab ba").debate().evaluate()
  expect verdict.settle(1_000_000, :maximal, 0) is :more([])
  expect verdict.settle(1_000_000, :maximal, 1) is :more([_])
  expect verdict.settle(1_000_000, :maximal, 2) is :all([_, _])
  expect Sketch.parse("aa").debate().evaluate().settle(1_000_000, :total, 0) is :all([])
}

test "a debate with no claims has one settlement, which fits, and costs nothing" {
  verdict = Debate<Text>.new().evaluate()
  goal = each(Goal.all)
  expect verdict.settle(0, goal) is :all([_])
  expect verdict.find_clash(0, goal) is :fits(_)
}

fn standoffs(count: Int) -> Debate<Text> {
  var debate = Debate<Text>.new()
  for n in 0..count {
    yes = debate.add("yes {n}")
    debate.add_attack(yes, debate.object_to(yes, "no {n}"))
  }

  debate
}

test "the budget bounds what's stored, when there are 3^50 settlements" {
  :out_of_steps(found) = standoffs(50).evaluate().settle(100_000) else panic("they can't all fit")
  expect 100 < found.size <= 100_000 / 100
}

test "with nothing undecided, the default verdict is the one settlement, and costs nothing" {
  expect Sketch.parse("ba cb").debate().evaluate().settle(0, each(Goal.all)) is :all([_])
  expect standoffs(1).evaluate().settle(0) is :out_of_steps([])
}

test "a settlement lists only the claims that were left to it" {
  debate = Sketch.parse("ac ca bd db ef").debate()
  [a, b, c, d, _, _] = debate.ids() else panic("there are six claims")
  :more([first]) = debate.evaluate().settle(plenty, max_count: 1) else panic("there are nine")
  expect first.settled_as(:accepted) == [a, b] and first.settled_as(:defeated) == [c, d]
  expect first.settled_as(:undecided).is_empty()
}

test "a settlement lists claims in the order that they were added, across disputes" {
  debate = Sketch.parse("aa bb ac").debate()
  :all([only]) = debate.evaluate().settle(plenty) else panic("there is one")
  expect only.settled_as(:undecided) == debate.ids()
}

test "a dispute that can't be settled isn't retried for each way to settle the others" {
  var debate = standoffs(50)
  liar = debate.add("This claim is false")
  debate.add_attack(liar, liar)
  expect debate.evaluate().settle(10_000, :total) is :all([])
}
