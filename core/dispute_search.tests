import ./budget { OutOfSteps }

// Two claims attack each other, and the second also attacks itself.
fn encode_within(steps: Size) {
  graph = AttackGraph.from_targets([[1], [0, 1]])
  remainder = Remainder.new(graph, [:undecided, :undecided])
  var budget = Budget.new(steps)
  question = Question { goal: :consistent }
  _ = DisputeSearch.new(graph, remainder, remainder.disputes[0], question, edit budget)
}

test "writing the clauses costs ten steps for each claim and each attack" {
  expect encode_within(49) fails OutOfSteps {}
  expect encode_within(50) succeeds
}
