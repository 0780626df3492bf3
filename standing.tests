test "claims with the same words are separate, and can be reworded" {
  var debate = Debate<Text>.new()
  first = debate.add("No")
  second = debate.add("No")
  debate.get(second).add(", never")
  expect debate.ids() == [first, second]
  expect debate.get(first) == "No" and debate.get(second) == "No, never"
}

test "an attack has a direction, and counts once however often it's added" {
  var debate = Debate<Text>.new()
  plan = debate.add("plan")
  objection = debate.object_to(plan, "objection")
  expect debate.has_attack(objection, plan) and not debate.has_attack(plan, objection)

  debate.add_attack(objection, plan)
  debate.remove_attack(objection, plan)
  expect not debate.has_attack(objection, plan)
}
