// Explains a default label as a tree of challenges and answers.

part of standing

// An answer is the accepted claim that defeats its parent. A challenge is any other attack.
pub type Role = subject | challenge | answer

// Only a claim's first step has children, or a tree could be exponentially larger than its debate.
// A later one holds the position of the first, and is `:circular` if that is among its ancestors.
pub type Mention = first | repeated(Size) | circular(Size)

// One node of the tree. `parent` and `children` are positions in the explanation's steps.
pub data Step {
  id: Id,
  label: Label,
  role: Role,
  mention: Mention,
  depth: Size,
  parent: Size?,
  children: List<Size>,
}

// The steps are in reading order, with the root first. They're a flat list so that no chain of
// defenses is too long to build, copy or walk.
pub type Explanation { pub readonly steps: List<Step> }

// Under a claim that's accepted or undecided are all its challenges. Under one that's defeated is
// the attacker that was accepted first, which is the one whose defense has the fewest levels.
pub fn Verdict.explain(self, id: Id) -> Explanation {
  require @has(id)

  claim result.steps.size > 0 and result.steps[0].id == id
  claim every step in result.steps { @is_truthful(step, result.steps) }
  claim every at in 0..result.steps.size { @is_complete(at, result.steps) }
  claim every at in 1..result.steps.size { hangs_from_parent(at, result.steps) }
  claim result.steps[0].parent is none and explains_each_once(result.steps)
  claim terminates

  var steps = List<Step>(), first_steps = Map<Size, Size>(), ancestors = List<Size>()
  var waiting: List<(Size, Size?)> = [(id.index, none)]
  while waiting.pop() is some((node, parent)) {
    invariant every step in steps { @is_truthful(step, steps) }
    invariant if steps.is_empty() { waiting == [(id.index, none)] } else { steps[0].id == id }
    invariant every entry in waiting {
      entry.0 < @graph.size()
        and if entry.1 is some(above) {
          above < steps.size
            and steps[above].mention is :first
            and @is_reason(entry.0, steps[above].id.index)
        }
    }

    invariant every seen, first in first_steps { is_first_step(first, seen, steps) }
    invariant every at in 0..steps.size { is_linked(at, steps) }

    invariant every step in steps {
      if step.mention is :first and step.label is :defeated {
        any reason: Size { @is_reason(reason, step.id.index) }
      }
    }

    invariant every at in 1..steps.size { hangs_from_parent(at, steps) }
    invariant steps.is_empty()
      or (steps[0].parent is none and every entry in waiting { entry.1 is not none })
    invariant every at, step in steps {
      if step.mention is :first { first_steps.get(step.id.index) == at }
    }

    // A reason that isn't shown yet is waiting its turn.
    invariant every at, step in steps {
      if step.mention is :first {
        every reason: Size {
          if @is_reason(reason, step.id.index) {
            step.shows(reason, steps) or waiting.has((reason, at))
          }
        }
      }
    }

    decreases (max(@graph.size() - first_steps.size, 0), waiting.size)

    at = steps.size
    depth = if parent is some(above) { steps[above].depth + 1 } else { 0 }
    ancestors.truncate(depth)
    mention = mention_of(first_steps.get(node), steps, ancestors)
    role = role_under(parent.map(above => steps[above].label))
    spec earlier = steps
    steps.push(Step {
      id: Id { index: node },
      label: @labeling.labels[node],
      role,
      mention,
      depth,
      parent,
      children: [],
    })

    if parent is some(above) { steps[above].children.push(at) }
    prove if parent is some(above) { steps[above].shows(node, steps) }
    prove every other in 0..at {
      every reason: Size {
        if earlier[other].shows(reason, earlier) { steps[other].shows(reason, steps) }
      }
    }

    if mention is :first {
      first_steps[node] = at
      proof pigeonhole_in_range(first_steps.keys(), seen => seen, 0, @graph.size())
      ancestors.push(at)
      push_reversed(edit waiting, @reasons(node), at)
    }
  }

  Explanation { steps }
}

// The last entry is taken first, so the nodes will come up in their own order.
fn push_reversed(edit waiting: List<(Size, Size?)>, nodes: [Size], parent: Size) {
  claim every entry in old waiting { waiting.has(entry) }
  claim every node in nodes { waiting.has((node, parent)) }
  claim every entry in waiting {
    (old waiting).has(entry) or (nodes.has(entry.0) and entry.1 == parent)
  }

  for node in reverse nodes { waiting.push((node, parent)) }
}

// Returns the attackers that a node's label rests on.
fn Verdict.reasons(self, node: Size) -> List<Size> {
  proved require node < @graph.size()

  claim every reason: Size { result.has(reason) == @is_reason(reason, node) }
  claim if @labeling.labels[node] is :defeated { result.size == 1 and @is_reason(result[0], node) }

  attackers = @graph.attackers[node]
  if @labeling.labels[node] is not :defeated { return attackers }
  answers = attackers.filter(attacker => @labeling.labels[attacker] is :accepted)
  [answers.min_by(answer => @labeling.rounds[answer]) else panic("something defeated this claim")]
}

fn role_under(parent: Label?) -> Role {
  label = parent else return :subject
  if label is :defeated { :answer } else { :challenge }
}

// `ancestors` has one step for each depth above the step that's being added.
fn mention_of(first_step: Size?, steps: [Step], ancestors: [Size]) -> Mention {
  first = first_step else return :first
  if ancestors.get(steps[first].depth) == first { :circular(first) } else { :repeated(first) }
}

// Deeper lines give their depth as a number, or a long chain's outline would be quadratic in size.
const max_indent = 20

// Writes the tree with one line for each step. `describe` gives the words of a claim.
pub fn Explanation.outline(self, describe: fn(Id) -> Text) -> Text {
  var text = ""
  for step in @steps {
    text.add("  ".repeat(min(step.depth, max_indent)))
    if step.depth > max_indent { text.add("(depth {step.depth}) ") }
    words = on_one_line(describe(step.id))
    text.add("{step.lead_in()}{words} [{step.label.name}{step.remark()}]\n")
  }

  text
}

// A claim's author could otherwise forge a step, with a line break or a terminal's escape. Lines
// are joined first, so that CR LF becomes a single space.
fn on_one_line(words: Str) -> Text {
  var line = ""
  for char in words.lines().join(" ").chars {
    line.push_char(if char.is_unsafe_to_print() { ' ' } else { char })
  }

  line
}

fn Step.lead_in(self) -> Str {
  match @role {
    :subject => ""
    :challenge => "challenged by: "
    :answer => if @depth == 1 { "defeated by: " } else { "answered by: " }
  }
}

fn Step.remark(self) -> Str {
  match @mention {
    :first => if @children.is_empty() { ", unchallenged" } else { "" }
    :repeated(_) => ", see above"
    :circular(_) => ", circular"
  }
}

// A step has its claim's label, and attacks its parent. If the parent is decided, then the step has
// the opposite label, and was decided earlier. An answer is the attacker that was accepted first,
// or in a tie, the one that was added first.
pub spec fn Verdict.is_truthful(self, step: Step, steps: [Step]) -> Bool {
  if not @has(step.id) or step.label != @label(step.id) { return false }
  above = step.parent else return true
  above < steps.size and @is_reason(step.id.index, steps[above].id.index)
}

// A claim's first step has a child for each of its challenges, or an answer if it's defeated.
pub spec fn Verdict.is_complete(self, at: Size, steps: [Step]) -> Bool {
  step = steps.get(at) else return false
  if not @has(step.id) or not is_linked(at, steps) { return false }
  if step.mention is not :first { return true }
  if step.label is :defeated { return not step.children.is_empty() }
  every attacker in @graph.attackers[step.id.index] { step.shows(attacker, steps) }
}

// The step is a child of an earlier one, so a walk down from the root comes to it.
pub spec fn hangs_from_parent(at: Size, steps: [Step]) -> Bool {
  steps.get(at)?.parent is some(above) and above < at and steps[above].children.has(at)
}

// No claim has two first steps.
pub spec fn explains_each_once(steps: [Step]) -> Bool {
  every later, step in steps {
    every earlier in 0..later { step.mention is not :first or steps[earlier].id != step.id }
  }
}

// A step's children come after it, and have it as their parent. If its claim has come up before, it
// has none, and points back to that claim's first step.
spec fn is_linked(at: Size, steps: [Step]) -> Bool {
  step = steps.get(at) else return false
  match step.mention {
    :first => every child in step.children { at < child < steps.size and steps[child].parent == at }
    :repeated(first) | :circular(first) =>
      step.children.is_empty() and first < at and is_first_step(first, step.id.index, steps)
  }
}

spec fn is_first_step(at: Size, node: Size, steps: [Step]) -> Bool {
  at < steps.size and steps[at].id.index == node and steps[at].mention is :first
}

spec fn Step.shows(self, node: Size, steps: [Step]) -> Bool {
  any child in @children { child < steps.size and steps[child].id.index == node }
}

spec fn Verdict.is_reason(self, attacker: Size, target: Size) -> Bool {
  labels = @labeling.labels
  rounds = @labeling.rounds
  target < @graph.size() and @graph.attackers[target].has(attacker) and match labels[target] {
    :accepted => labels[attacker] is :defeated and rounds[attacker] < rounds[target]
    :defeated => labels[attacker] is :accepted
      and rounds[attacker] < rounds[target]
      and every rival in @graph.attackers[target] {
        labels[rival] is not :accepted or (rounds[attacker], attacker) <= (rounds[rival], rival)
      }
    :undecided => labels[attacker] is not :accepted
  }
}
