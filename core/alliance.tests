// Takes the targets of each node. They make one dispute, and the way leaves all of it undecided.
fn alliance_in(targets: List<List<Size>>) -> List<Size>? {
  graph = AttackGraph.from_targets(targets)
  way = List.filled(graph.size(), Label.undecided)
  remainder = Remainder.new(graph, way)
  var budget = Budget.new(1_000_000)
  find_alliance(graph, remainder, remainder.disputes[0], way, edit budget) catch _ {
    panic("the budget is ample")
  }
}

test "no alliance holds its own in a ring of three, or where each claim attacks itself" {
  expect alliance_in([[1], [2], [0]]) is none
  expect alliance_in([[0]]) is none
  expect alliance_in([[0, 1], [0, 1]]) is none
}

test "a circle of four needs every other claim" {
  expect alliance_in([[1], [2], [3], [0]]) == [1, 3]
}

test "an alliance leaves out the claims that it would only defend" {
  expect alliance_in([[1], [0, 1, 2], [3], []]) == [0]
}

test "the attackers that a way defeats need no answer" {
  graph = AttackGraph.from_targets([[1], [0, 2], [3], [2, 3]])
  remainder = Remainder.new(graph, List.filled(4, Label.undecided))
  var budget = Budget.new(1_000_000)
  way: List<Label> = [:accepted, :defeated, :undecided, :undecided]
  expect find_alliance(graph, remainder, remainder.disputes[0], way, edit budget) == [2]
}
