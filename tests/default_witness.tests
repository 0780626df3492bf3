// What outlooks and clashes take from the default verdict, with no search.

import standing { Fit, Goal, Id, Label, Supposition, Verdict }
import ../test/support/patterns { Order, contested_plan, orders }
import ../test/support/sketch { Sketch }
import ./expectations { plenty }
import ./generators { Node, Ruling, contested, each_sketch, suppose }
import ./model
import ./notation { prospects, signs, signs_of }

fn witness_of(ids: [Id], fit: Fit) -> Text? {
  :fits(witness) = fit else return none
  signs_of(ids, witness)
}

const plan = 0
const complaint = 61
const note = 62

// The contested plan, and beside it a complaint and a note that attacks it.
fn plan_beside_a_note(order: Order) -> (Verdict, List<Id>) {
  var pattern = contested_plan()
  pattern.sketch = Sketch.parse("ba bc cb ed")
  pattern.evaluate(order)
}

fn plain_witness() -> Text { "?".repeat(61) + "-+" }

test "the note stands always and the complaint never, whatever the budget" {
  (verdict, ids) = plan_beside_a_note(each(orders(3)))
  steps = each(0, plenty)
  of_note = verdict.outlook(ids[note], steps)
  expect prospects(ids, of_note) == [plain_witness(), "no", "no"]
  expect of_note.summary() is :always_stands

  of_complaint = verdict.outlook(ids[complaint], steps)
  expect prospects(ids, of_complaint) == ["no", plain_witness(), "no"]
  expect of_complaint.summary() is :never_stands
}

test "the plan can stay undecided for free, but its other labels take a search" {
  (verdict, ids) = plan_beside_a_note(each(orders(3)))
  unpaid = verdict.outlook(ids[plan], 0)
  expect prospects(ids, unpaid) == ["unknown", "unknown", plain_witness()]
  expect unpaid.summary() is :unknown

  paid = verdict.outlook(ids[plan], plenty)
  expect paid.accepted is :possible(_) and paid.defeated is :possible(_)
  expect prospects(ids, paid)[2] == plain_witness() and paid.summary() is :sometimes_stands
}

test "suppositions that agree with the default verdict fit for free" {
  (verdict, ids) = plan_beside_a_note(each(orders(3)))
  supposing: List<Supposition> = [:accepted(ids[note]), :defeated(ids[complaint])]
  steps = each(0, plenty)
  expect witness_of(ids, verdict.find_clash(steps, supposing: supposing)) == plain_witness()
  expect witness_of(ids, verdict.find_clash(steps)) == plain_witness()

  outlook = verdict.outlook(ids[note], steps, supposing: supposing)
  expect prospects(ids, outlook) == [plain_witness(), "no", "no"]
  expect outlook.summary() is :always_stands
}

test "a supposition that goes against the default verdict clashes for free" {
  (verdict, ids) = plan_beside_a_note(:as_named)
  supposing: List<Supposition> = [:accepted(ids[plan]), :defeated(ids[note])]
  goal = each(Goal.consistent, Goal.maximal)
  :clash(clash) = verdict.find_clash(0, goal, supposing) else panic("there's a clash")
  expect clash == [supposing[1]]
  expect verdict.outlook(ids[note], 0, supposing: supposing).summary() is :nothing_fits
}

test "the plain witness settles nothing, and lists what's undecided in order" {
  (verdict, ids) = plan_beside_a_note(each(orders(3)))
  :fits(witness) = verdict.find_clash(0) else panic("the default verdict fits")
  expect witness.settled_as(:accepted).is_empty() and witness.settled_as(:defeated).is_empty()
  expect witness.settled_as(:undecided) == ids[..61].sorted()
}

test "a plan under a ring of three is undecided for free, and never stands after a search" {
  debate = Sketch.parse("ab ad bc ca").debate()
  verdict = debate.evaluate()
  ids = debate.ids()
  unpaid = verdict.outlook(ids[3], 0)
  expect prospects(ids, unpaid) == ["unknown", "unknown", "????"] and unpaid.summary() is :unknown

  paid = verdict.outlook(ids[3], 1_000_000)
  expect prospects(ids, paid) == ["no", "no", "????"] and paid.summary() is :never_stands
}

test "a list of settlements still has to be paid for" {
  (verdict, _) = plan_beside_a_note(:as_named)
  expect verdict.settle(0) is :out_of_steps([])
}

test "with nothing undecided, an objection stands always and its plan never, for every goal" {
  debate = Sketch.parse("ba").debate()
  goal = each(Goal.all)
  expect debate.ids().map(id => debate.evaluate().outlook(id, 0, goal).summary())
    == [:never_stands, :always_stands]
}

test "the plain witness isn't offered for a goal or a supposition that it doesn't fit" {
  (verdict, ids) = plan_beside_a_note(:as_named)
  (goal, count) = each((Goal.maximal, 0), (Goal.total, 0), (Goal.consistent, 1))
  supposing = List.filled(count, Supposition.accepted(ids[plan]))
  unpaid = verdict.outlook(ids[note], 0, goal, supposing)
  expect prospects(ids, unpaid) == ["unknown", "no", "no"]
  expect verdict.find_clash(0, goal, supposing) is :out_of_steps

  :possible(witness) =
    verdict.outlook(ids[note], plenty, goal, supposing).accepted else panic("the budget is ample")
  expect witness.settled_as(:undecided).is_empty()
}

// The default verdict is the witness wherever it's owed, and no witness fails to fit.
fn check_against_model(sketch: Sketch, rulings: [Ruling], steps: Size) {
  debate = sketch.debate()
  verdict = debate.evaluate()
  ids = debate.ids()
  supposing = suppose(ids, rulings)
  by_default = model.default_labels(sketch)
  for goal in Goal.all {
    wanted = model.fitting(model.settlements(sketch, goal), supposing).map(labels => signs(labels))
    is_owed = goal is :consistent and wanted.has(signs(by_default))
    witness = witness_of(ids, verdict.find_clash(steps, goal, supposing))
    if witness is some(found) { expect wanted.has(found) }
    if is_owed { expect witness == signs(by_default) }

    for id in ids {
      for at, found in prospects(ids, verdict.outlook(id, steps, goal, supposing)) {
        expect found is "no" | "unknown" or wanted.has(found)
        if is_owed and Label.all[at] == by_default[id.index] { expect found == signs(by_default) }
      }
    }
  }
}

test "in every debate of three claims, a budget of 0 gets the default witness, if it fits" {
  set_time_limit(120s)
  rulings: List<Ruling> = [(0, each(true, false)), (1, each(true, false))]
  each_sketch(3, sketch => {
    for count in 0..=2 { check_against_model(sketch, rulings[..count], 0) }
  })
}

test "in larger debates, any budget gets the default witness, if it fits" (
  one_way: List<(Node, Node)>,
  mutual: List<(Node, Node)>,
  rulings: List<Ruling>,
  steps: u8,
) {
  check_against_model(contested(one_way, mutual), rulings.first_items(each(0..3)), 4 * Int(steps))
}
