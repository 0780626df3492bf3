// A design review, in which each comment is a claim that may object to others.

import standing { Debate, Id, Supposition }

data Comment { author: Text, says: Text }

// A million steps take up to about a tenth of a second. A review this small needs far fewer.
const max_steps = 1_000_000

fn describe(review: Debate<Comment>, id: Id) -> Text {
  comment = review.get(id)
  "{comment.author}: {comment.says}"
}

fn print_explanation(review: Debate<Comment>, id: Id) {
  outline = review.evaluate().explain(id).outline(step => describe(review, step))
  Console.print(outline)
}

fn print_settlements(review: Debate<Comment>, rulings: [Supposition]) {
  found = match review.evaluate().settle(max_steps, :maximal, supposing: rulings) {
    :all(all) => all
    :more(first) | :out_of_steps(first) => {
      Console.print("There may be other ways than these.")
      first
    }
  }

  for index, settlement in found {
    Console.print("Way {index + 1} to settle it accepts:")
    for id in settlement.settled_as(:accepted) { Console.print("  {describe(review, id)}") }
  }
}

fn print_outlook(review: Debate<Comment>, id: Id, rulings: [Supposition]) {
  words = match review.evaluate().outlook(id, max_steps, :maximal, rulings).summary() {
    :always_stands => "stands however the rest is settled"
    :sometimes_stands => "can stand, but needn't"
    :never_stands => "can't stand"
    :nothing_fits => "has no outlook, since the rulings clash"
    :unknown => "needs more steps to judge"
  }

  Console.print("\"{review.get(id).says}\" {words}.")
}

fn print_clash(review: Debate<Comment>, rulings: [Supposition]) {
  match review.evaluate().find_clash(max_steps, :maximal, rulings) {
    :fits(_) => Console.print("The rulings can all hold.")
    :out_of_steps => Console.print("It needs more steps to tell whether the rulings can all hold.")
    :clash(clash) => {
      Console.print("Take back one of these rulings:")
      for ruling in clash {
        Console.print("  {describe(review, ruling.id())} [{ruling.label().name}]")
      }
    }
  }
}

fn main() {
  var review = Debate<Comment>.new()
  plan = review.add(Comment { author: "Ann", says: "Cache the prices" })
  stale = review.object_to(plan, Comment { author: "Bo", says: "They'd go stale" })
  print_explanation(review, plan)

  _ = review.object_to(stale, Comment { author: "Ann", says: "Each write clears the cache" })
  print_explanation(review, plan)

  // These two contradict each other, and nothing else bears on them.
  too_big = review.object_to(plan, Comment { author: "Cy", says: "They won't fit in memory" })
  fits = review.object_to(too_big, Comment { author: "Di", says: "They take 40 MB" })
  review.add_attack(too_big, fits)
  print_explanation(review, plan)
  print_settlements(review, [])
  print_outlook(review, plan, [])

  Console.print("\nSuppose that Di is right.")
  print_settlements(review, [:accepted(fits)])
  print_outlook(review, plan, [:accepted(fits)])

  Console.print("\nSuppose instead that Cy is right, Bo is wrong, and the plan stands.")
  print_clash(review, [:accepted(too_big), :defeated(stale), :accepted(plan)])
}
