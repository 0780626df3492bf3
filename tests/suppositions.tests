import standing { Goal }
import ../test/support/sketch { Sketch }
import ./expectations { expect_list_of, expect_start_of, plenty }
import ./generators { Node, Ruling, contested, each_sketch, suppose }
import ./model
import ./notation { signs_of_each }

fn check_against_model(sketch: Sketch, rulings: [Ruling]) {
  debate = sketch.debate()
  supposing = suppose(debate.ids(), rulings)
  for goal in Goal.all {
    :all(listed) =
      debate.evaluate().settle(plenty, goal, supposing: supposing) else panic("the budget is ample")
    wanted = model.fitting(model.settlements(sketch, goal), supposing)
    expect_list_of(wanted, signs_of_each(debate.ids(), listed))
  }
}

test "every debate of three claims lists what fits any two suppositions" {
  set_time_limit(120s)
  rulings: List<Ruling> = [(0, each(true, false)), (Node(each(0..2)), each(true, false))]
  each_sketch(3, sketch => check_against_model(sketch, rulings))
}

test "larger debates list what fits" (
  one_way: List<(Node, Node)>,
  mutual: List<(Node, Node)>,
  rulings: List<Ruling>,
) {
  check_against_model(contested(one_way, mutual), rulings.first_items(each(1, 2, 3, 20)))
}

test "with suppositions, a budget or a count only cuts the list short, and says so" (
  one_way: List<(Node, Node)>,
  mutual: List<(Node, Node)>,
  ruling: Ruling,
  goal: Goal,
  steps: u8,
  count: Node,
) {
  debate = contested(one_way, mutual).debate()
  ids = debate.ids()
  supposing = suppose(ids, [ruling])
  :all(listed) = debate.evaluate().settle(plenty, goal, none, supposing) else panic("it's ample")
  answer = debate.evaluate().settle(8 * Int(steps), goal, count, supposing)
  expect_start_of(signs_of_each(ids, listed), ids, answer, count)
}

test "supposing what's plainly false leaves nothing, at no cost" {
  debate = Sketch.parse("ba cd dc").debate()
  [a, _, c, _] = debate.ids() else panic("there are four claims")
  goal = each(Goal.all)
  expect debate.evaluate().settle(0, goal, supposing: [:accepted(a)]) is :all([])
  expect debate.evaluate().settle(0, goal, supposing: [:accepted(c), :defeated(c)]) is :all([])
}
