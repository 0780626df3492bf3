test "claims with the same words are separate, and can be reworded" {
  var debate = Debate<Text>.new()
  first = debate.add("No")
  second = debate.add("No")
  debate.get(second).add(", never")
  expect debate.ids() == [first, second]
  expect debate.get(first) == "No" and debate.get(second) == "No, never"
}

test "an attack has a direction, and counts once however often it's added" {
  var debate = Debate<Text>.new()
  plan = debate.add("plan")
  objection = debate.object_to(plan, "objection")
  expect debate.has_attack(objection, plan) and not debate.has_attack(plan, objection)

  debate.add_attack(objection, plan)
  debate.remove_attack(objection, plan)
  expect not debate.has_attack(objection, plan)
}

test "an id from another debate is taken for the claim at its position, if there is one" {
  var debate = Debate<Text>.new(), other = Debate<Text>.new()
  a = debate.add("a")
  b = debate.object_to(a, "b")
  _ = other.add("x")
  y = other.add("y")
  z = other.add("z")
  expect not debate.has(z) and not debate.has_attack(z, a) and not debate.has_attack(a, z)

  verdict = debate.evaluate()
  :all([settlement]) = verdict.settle(1_000_000) else panic("there is one")
  expect not verdict.has(z) and not settlement.has(z)

  debate.remove_attack(z, a)
  expect debate.ids() == [a, b] and debate.has_attack(b, a)
  expect debate.has(y) and debate.get(y) == "b"
}
