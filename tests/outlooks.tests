import random
import standing { Goal, Label, Summary }
import ../test/support/sketch { Sketch }
import ./expectations { plenty }
import ./generators { Node, Ruling, around_a_hub, contested, each_sketch, suppose }
import ./model
import ./notation { prospects, signs }

fn outlook_of_a(attacks: Str, goal: Goal, steps: Size) -> Text {
  debate = Sketch.parse(attacks).debate()
  outlook = debate.evaluate().outlook(debate.ids()[0], steps, goal)
  "{prospects(debate.ids(), outlook).join(" ")}: {outlook.summary().name}"
}

test outlook_of_a {
  "a", :maximal, 0                   => "+ no no: always_stands"
  "ab ba", :consistent, plenty       => "+- -+ ??: sometimes_stands"
  "ab ba", :maximal, plenty          => "+- -+ no: sometimes_stands"
  "ab ba", :maximal, 0               => "unknown unknown unknown: unknown"
  "ab ba", :total, 0                 => "unknown unknown no: unknown"
  "ab ba aa", :maximal, plenty       => "no -+ no: never_stands"
  "ba bc cb dd da", :maximal, plenty => "no -+-? ?-+?: never_stands"
  "a bb", :total, plenty             => "no no no: nothing_fits"
  "a bb", :total, 0                  => "unknown no no: unknown"
  "ba cd dc", :consistent, 0         => "no -+?? no: never_stands"
}

test "with nothing undecided, an outlook is free, and no supposition saves a defeated plan" {
  debate = Sketch.parse("ba").debate()
  verdict = debate.evaluate()
  [plan, objection] = debate.ids() else panic("there are two claims")
  goal = each(Goal.all)
  outlook = verdict.outlook(plan, 0, goal)
  expect prospects(debate.ids(), outlook) == ["no", "-+", "no"]
  expect outlook.summary() is :never_stands
  expect prospects(debate.ids(), verdict.outlook(plan, 0, goal, [:accepted(objection)]))
    == ["no", "-+", "no"]
  expect verdict.outlook(plan, 0, goal, [:defeated(objection)]).summary() is :nothing_fits
}

// What each summary means, from the prospects of accepted, defeated and undecided.
fn summary_of(found: [Text]) -> Summary {
  is_possible = found.map(prospect => prospect is not "no" | "unknown")
  is_ruled_out = found.map(prospect => prospect == "no")
  if is_possible[0] and not is_ruled_out[1..].has(false) { return :always_stands }
  if is_possible[0] and is_possible[1..].has(true) { return :sometimes_stands }
  if is_ruled_out[0] and is_possible[1..].has(true) { return :never_stands }
  if is_ruled_out.has(false) { :unknown } else { :nothing_fits }
}

fn check_outlooks(sketch: Sketch, goal: Goal, settlements: [List<Label>], rulings: [Ruling]) {
  debate = sketch.debate()
  verdict = debate.evaluate()
  ids = debate.ids()
  supposing = suppose(ids, rulings)
  wanted = model.fitting(settlements, supposing)
  for id in ids {
    outlook = verdict.outlook(id, plenty, goal, supposing)
    found = prospects(ids, outlook)
    expect outlook.summary() == summary_of(found)
    for at, label in Label.all {
      witnesses = wanted.filter(labels => labels[id.index] == label).map(labels => signs(labels))
      expect if witnesses.is_empty() { found[at] == "no" } else { witnesses.has(found[at]) }
    }
  }
}

fn check_against_model(sketch: Sketch, rulings: [Ruling]) {
  for goal in Goal.all {
    settlements = model.settlements(sketch, goal)
    for count in 0..=rulings.size { check_outlooks(sketch, goal, settlements, rulings[..count]) }
  }
}

test "every debate of three claims has the model's outlooks" {
  set_time_limit(120s)
  rulings: List<Ruling> = [(0, each(true, false)), (Node(each(0..2)), each(true, false))]
  each_sketch(3, sketch => check_against_model(sketch, rulings))
}

test "larger debates have the model's outlooks" (
  one_way: List<(Node, Node)>,
  mutual: List<(Node, Node)>,
  rulings: [Ruling; 3],
) {
  check_against_model(contested(one_way, mutual), rulings)
}

test "debates with a hub have the model's outlooks" {
  set_time_limit(120s)
  check_against_model(around_a_hub(u64(each(0..100))), [(1, false), (0, false)])
}

// These are too large for the model, and have circles of many lengths, both odd and even.
test "the outlooks of debates of twenty claims agree with their lists" {
  set_time_limit(120s)
  var rng = random.new(each(0..100)), sketch = Sketch { size: 20, attacks: [] }
  for n in 0..28 {
    (from, to) = (Int(rng.below(20)), n % 20)
    sketch.attacks.push((from, to))
    if rng.below(4) == 0 { sketch.attacks.push((to, from)) }
  }

  debate = sketch.debate()
  goal = each(Goal.all)
  :all(listed) = debate.evaluate().settle(plenty, goal) else panic("the budget is ample")
  settlements = listed.map(settlement => debate.ids().map(id => settlement.label(id)))
  check_outlooks(sketch, goal, settlements, [])
  check_outlooks(sketch, goal, settlements, [(0, rng.below(2) == 0)])
}

test "one more step never takes back a prospect, or changes a witness" {
  debate = Sketch.parse(each("ba bc cb dd da", "ab ba bc cd db ef fe", "ab bc cd da ee")).debate()
  verdict = debate.evaluate()
  ids = debate.ids()
  goal = each(Goal.all)
  var steps: Size = 0, before = List<Text>.filled(3, "unknown")
  while before.has("unknown") {
    outlook = verdict.outlook(ids[0], steps, goal)
    found = prospects(ids, outlook)
    expect outlook.summary() == summary_of(found) and steps < 2000
    for at, prospect in before { expect prospect == "unknown" or prospect == found[at] }
    before = found
    steps += 1
  }

  expect before == prospects(ids, verdict.outlook(ids[0], plenty, goal))
}
