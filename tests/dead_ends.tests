// Debates with many standoffs, which mustn't multiply the work of getting past a dead end.

import random
import standing { Goal }
import ../test/support/patterns { Order, Pattern, orders }
import ../test/support/sketch { Sketch }
import ./generators { Node }
import ./model
import ./notation { signs, signs_of_each }

// Each settlement is written as signs, in the pattern's order whichever the claims were added in.
type Answer = all(List<Text>) | more(List<Text>) | out_of_steps

fn Pattern.settle(self, order: Order, goal: Goal, max_count: Size? = none) -> Answer {
  (verdict, ids) = @evaluate(order)
  max_steps = if @count <= 30 { 1_000_000 } else { 100_000_000 }
  match verdict.settle(max_steps, goal, max_count) {
    :all(found) => :all(signs_of_each(ids, found))
    :more(found) => :more(signs_of_each(ids, found))
    :out_of_steps(_) => :out_of_steps
  }
}

// The claim at `objection` and the next attack each other, and are repeated.
fn with_standoffs(attacks: Str, count: Int, objection: Int = 1) -> Pattern {
  var sketch = Sketch.parse(attacks)
  sketch.size = max(sketch.size, objection + 2)
  sketch.attacks.extend([(objection, objection + 1), (objection + 1, objection)])
  Pattern { sketch, start: objection, end: objection + 2, count }
}

// In these, a is the plan, b an objection and c its reply.
const doubt_from_ring = "da db ef fg ge ed fd gd"

test "a doubt that a ring keeps open leaves one maximal settlement, and no total one" {
  count = each(30, 300)
  debate = with_standoffs(doubt_from_ring, count)
  order = each(orders(20))
  expect debate.settle(order, :maximal) == :all(["?" + "-+".repeat(count) + "????"])
  expect debate.settle(order, :total) == :all([])
}

test "a doubt that a ring keeps open lets no objection be accepted" {
  debate = with_standoffs(doubt_from_ring, each(30, 300))
  :more(ways) = debate.settle(each(orders(20)), :consistent, 3) else panic("there are many")
  expect Set.of(ways).size == 3
  for way in ways {
    expect way.starts_with("?") and way.ends_with("????")
    for repeat in 0..debate.count { expect way[debate.place(1, repeat)] != '+' }
  }
}

test "under that doubt, each reply is accepted or left open, and the default verdict comes last" {
  :all(ways) = with_standoffs(doubt_from_ring, 2).settle(each(orders(200)), :consistent)
    else panic("there are four")
  expect ways.sorted() == ["?-+-+????", "?-+??????", "???-+????", "?????????"]
  expect ways.last() == "?????????"
}

test "a ring, or a claim that attacks itself, leaves no total settlement" {
  debate = with_standoffs(each("ba de ef fd da", "ba dd da"), each(30, 300))
  expect debate.settle(each(orders(20)), :total) == :all([])
}

// Here b and c come before the standoffs, and c attacks the ring's last claim.
test "every total settlement accepts the claim that breaks a ring" {
  debate = with_standoffs("bc cb ch da fg gh hf fa", each(30, 300), objection: 3)
  :more(ways) = debate.settle(each(orders(20)), :total, 3) else panic("there are many")
  expect Set.of(ways).size == 3
  for way in ways {
    expect way.starts_with("--+") and way.ends_with("+--")
    for at in 3..way.size - 3 by 2 { expect way[at..at + 2] is "+-" | "-+" }
  }
}

test "a side that attacks itself loses every standoff, in the one maximal settlement" {
  count = each(30, 300)
  (attacks, only) = each(("ba bb", "+" + "-+".repeat(count)), ("ba cc", "-" + "+-".repeat(count)))
  expect with_standoffs(attacks, count).settle(each(orders(20)), :maximal) == :all([only])
}

// Claims 0 to 6 are any small debate, 7 and 8 are a standoff, and 9 is a plan that attacks nothing.
type Side = Int where 7 <= it <= 8
type Target = Int where 0 <= it <= 9

// No standoff attacks the small debate or another standoff. So each can be settled in just the ways
// that one alone can, which the model lists.
test "any small debate is answered rightly with thirty standoffs hung on it, in any order" (
  attackers: [Node; 7],  // Each claim has one, so that none is decided by default.
  more_attacks: List<(Node, Target)>,
  side_attacks: List<(Side, Side)>,
  order: Order,
) {
  var sketch = Sketch { size: 10, attacks: [(7, 8), (8, 7), (7, 9), (0, 9)] }
  for target, attacker in attackers { sketch.attacks.push((attacker, target)) }
  for (from, to) in more_attacks { sketch.attacks.push((from, to)) }
  for (from, to) in side_attacks { sketch.attacks.push((from, to)) }

  goal = each(Goal.all)
  with_one = model.settlements(sketch, goal).map(labels => signs(labels))
  has_choice = Set.of(with_one.map(way => copy way[..7])).size < with_one.size
  debate = Pattern { sketch, start: 7, end: 9, count: 30 }
  answer = debate.settle(order, goal, 3)
  (:all(ways) | :more(ways)) = answer else panic("the budget ran out")
  expect (answer is :more(_)) == (has_choice or with_one.size > 3)
  expect Set.of(ways).size == ways.size
  expect ways.size == if answer is :more(_) { 3 } else { with_one.size }
  for way in ways {
    for at in 7..way.size - 1 by 2 {
      expect with_one.any(small => small[..7] == way[..7] and small[7..9] == way[at..at + 2])
    }
  }
}

// Each of these threads has two standoffs, and a dead end of its own.
test "thirty threads that only meet at the plan have one maximal settlement" {
  sketch = Sketch.parse("bc cb de ed ac bd be cd da")
  answer = Pattern { sketch, start: 1, end: 5, count: 30 }.settle(each(orders(20)), :maximal)
  expect answer == :all(["+" + "+---".repeat(30)])
}

// A thread is a standoff and a few more claims, with any attacks among them and a few shared ones.
fn threads_with_standoffs(seed: u64) -> Pattern {
  var rng = random.new(seed)
  start = 1 + rng.below(3)
  size = start + 4 + rng.below(5)
  var sketch = Sketch { size, attacks: [(start, start + 1), (start + 1, start)] }
  for target in 0..size {
    if not (start <= target < start + 2) { sketch.attacks.push((rng.below(size), target)) }
  }

  for _ in 0..size { sketch.attacks.push((rng.below(size), rng.below(size))) }
  Pattern { sketch, start, end: size, count: 30 }
}

test "thirty threads of any one shape get the same answer in every order" {
  set_time_limit(120s)
  debate = threads_with_standoffs(u64(each(0..300)))
  goal = each(Goal.all)
  as_named = debate.settle(:as_named, goal, 3)
  for order in orders(1) {
    match debate.settle(order, goal, 3) {
      :all(ways) => expect as_named is :all(same) and ways.sorted() == same.sorted()
      :more(ways) => expect as_named is :more(_) and Set.of(ways).size == 3
      :out_of_steps => panic("the budget ran out")
    }
  }
}
