import standing { Goal, Id, Settlement }
import ../test/support/sketch { Sketch }
import ./generators { Node, Ruling, contested, each_sketch, suppose }
import ./model
import ./notation { signs, takes_further }

const plenty = 10_000_000

fn signs_of(ids: [Id], found: [Settlement]) -> List<Text> {
  found.map(settlement => signs(ids.map(id => settlement.label(id))))
}

fn check_against_model(sketch: Sketch, rulings: [Ruling]) {
  debate = sketch.debate()
  supposing = suppose(debate.ids(), rulings)
  for goal in Goal.all {
    :all(listed) =
      debate.evaluate().settle(plenty, goal, supposing: supposing) else panic("the budget is ample")
    found = signs_of(debate.ids(), listed)
    wanted = model.fitting(model.settlements(sketch, goal), supposing)
    expect found.sorted() == wanted.map(labels => signs(labels)).sorted()
    for at, later in found {
      expect not found[..at].any(earlier => takes_further(later, earlier))
    }
  }
}

test "every debate of three claims lists what fits any two suppositions" {
  set_time_limit(120s)
  rulings: List<Ruling> = [(0, each(true, false)), (Node(each(0..2)), each(true, false))]
  each_sketch(3, sketch => check_against_model(sketch, rulings))
}

test "larger debates list what fits" (
  one_way: List<(Node, Node)>,
  mutual: List<(Node, Node)>,
  rulings: List<Ruling>,
) {
  check_against_model(contested(one_way, mutual), rulings.first_items(each(1, 2, 3, 20)))
}

test "with suppositions, a budget or a count only cuts the list short, and says so" (
  one_way: List<(Node, Node)>,
  mutual: List<(Node, Node)>,
  ruling: Ruling,
  goal: Goal,
  steps: u8,
  count: Node,
) {
  debate = contested(one_way, mutual).debate()
  ids = debate.ids()
  supposing = suppose(ids, [ruling])
  :all(listed) = debate.evaluate().settle(plenty, goal, none, supposing) else panic("it's ample")
  all = signs_of(ids, listed)
  match debate.evaluate().settle(8 * Int(steps), goal, count, supposing) {
    :all(found) => expect signs_of(ids, found) == all and found.size <= count
    :more(found) => expect signs_of(ids, found) == all[..count] and all.size > count
    :out_of_steps(found) => expect signs_of(ids, found) == all[..found.size] and found.size <= count
  }
}

test "supposing what's plainly false leaves nothing, at no cost" {
  debate = Sketch.parse("ba cd dc").debate()
  [a, _, c, _] = debate.ids() else panic("there are four claims")
  goal = each(Goal.all)
  expect debate.evaluate().settle(0, goal, supposing: [:accepted(a)]) is :all([])
  expect debate.evaluate().settle(0, goal, supposing: [:accepted(c), :defeated(c)]) is :all([])
}
