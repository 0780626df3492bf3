import standing { Debate, Id, Step }
import ../test/support/sketch { Sketch }
import ./generators { Node, each_sketch, sketch_of }
import ./model

fn ancestors_of(steps: [Step], at: Int) -> List<Int> {
  var ancestors = List<Int>(), parent = steps[at].parent
  while parent is some(above) {
    ancestors.push(above)
    parent = steps[above].parent
  }

  ancestors
}

fn check_tree(sketch: Sketch, steps: [Step]) {
  labels = model.default_labels(sketch)
  for at, step in steps {
    node = step.id.index
    ancestors = ancestors_of(steps, at)
    expect step.label == labels[node] and step.depth == ancestors.size
    expect (step.role is :subject) == (at == 0) and (step.parent is none) == (at == 0)
    expect step.children.all(child => steps[child].parent == at)
    if step.parent is some(above) {
      expect steps[above].children.has(at)
      expect (step.role is :answer) == (steps[above].label is :defeated)
      expect above == at - 1 or ancestors_of(steps, at - 1).has(above)
    }

    first = steps.find_where(other => other.id == step.id) else panic("this step is one")
    shown = step.children.map(child => Int(steps[child].id.index))
    attackers = model.attackers(sketch, node)
    if first != at {
      expect shown.is_empty()
      expect step.mention == if ancestors.has(first) { :circular(first) } else { :repeated(first) }
      expect step.mention is not :circular(_) or step.label is :undecided
    } else if step.label is :defeated {
      expect step.mention is :first and shown.size == 1
      expect attackers.has(shown[0]) and labels[shown[0]] is :accepted
      expect shown[0] == model.best_answer(sketch, node)
    } else {
      expect step.mention is :first and shown == attackers
    }
  }
}

fn check_explanations(sketch: Sketch) {
  debate = sketch.debate()
  verdict = debate.evaluate()
  for id in debate.ids() {
    steps = verdict.explain(id).steps
    expect steps[0].id == id
    check_tree(sketch, steps)
  }
}

test "every debate of three claims is explained in full" { each_sketch(3, check_explanations) }

test "larger debates are explained in full" (attacks: List<(Node, Node)>) {
  check_explanations(sketch_of(attacks))
}

test "a claim isn't offered as its own defense, though it attacks its challenger" {
  debate = Sketch.parse("ab ba cb").debate()
  steps = debate.evaluate().explain(debate.ids()[0]).steps
  expect steps.map(step => copy debate.get(step.id)) == ["a", "b", "c"]
}

test "the answer with the shortest defense is chosen" {
  debate = Sketch.parse("ba cb dc ea").debate()
  steps = debate.evaluate().explain(debate.ids()[0]).steps
  expect steps.map(step => copy debate.get(step.id)) == ["a", "e"]
}

test "a tie between two answers goes to the claim that was added first" {
  debate = Sketch.parse(each("ba ca", "ca ba")).debate()
  steps = debate.evaluate().explain(debate.ids()[0]).steps
  expect steps.map(step => copy debate.get(step.id)) == ["a", "b"]
}

test "a defense that's needed 2^100 times is given once" {
  var debate = Debate<Int>.new()
  root = debate.add(0)
  var defended: Id = root
  for level in 1..=100 {
    left = debate.object_to(defended, level)
    right = debate.object_to(defended, level)
    defended = debate.object_to(left, level)
    debate.add_attack(defended, right)
  }

  expect debate.evaluate().explain(root).steps.size == 401
}
