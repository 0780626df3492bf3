// Takes the targets of each node, and the nodes that are undecided.
fn alliances_in(targets: List<List<Size>>, open: List<Size>) -> List<List<Size>> {
  var budget = Budget.new(1_000_000)
  found = find_alliances(AttackGraph.from_targets(targets), open, edit budget) catch _ {
    panic("the budget is ample")
  }

  Set.of(found).keys().sorted()
}

test "no alliance holds its own in a ring of three, or where each claim attacks itself" {
  expect alliances_in([[1], [2], [0]], [0, 1, 2]) == []
  expect alliances_in([[0]], [0]) == []
  expect alliances_in([[0, 1], [0, 1]], [0, 1]) == []
}

test "a circle of four needs every other claim" {
  expect alliances_in([[1], [2], [3], [0]], [0, 1, 2, 3]) == [[0, 2], [1, 3]]
}

test "an alliance leaves out the claims that it would only defend" {
  expect alliances_in([[1], [0, 1, 2], [3], []], [0, 1, 2, 3]) == [[0], [2]]
}

test "the attackers that a way defeats need no answer" {
  expect alliances_in([[1], [0, 2], [3], [2, 3]], [2, 3]) == [[2]]
}

// Two circles of four, 0 1 2 3 and 0 4 5 6, meet at 0.
test "the alliances that do without the busiest ally are found too" {
  found = alliances_in([[1, 4], [2], [3], [0], [5], [6], [0]], [0, 1, 2, 3, 4, 5, 6])
  expect found.has([0, 2, 5]) and found.any(alliance => not alliance.has(0) and alliance.size == 2)
}
