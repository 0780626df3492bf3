// A design review, in which each comment is a claim that may object to others.

import standing { Debate, Id }

data Comment { author: Text, says: Text }

fn describe(review: Debate<Comment>, id: Id) -> Text {
  comment = review.get(id)
  "{comment.author}: {comment.says}"
}

fn print_explanation(review: Debate<Comment>, id: Id) {
  outline = review.evaluate().explain(id).outline(step => describe(review, step))
  Console.print(outline)
}

fn print_settlements(review: Debate<Comment>) {
  found = match review.evaluate().settle(1_000_000, :maximal) {
    :all(all) => all
    :more(first) | :out_of_steps(first) => {
      Console.print("There may be other ways than these.")
      first
    }
  }

  for index, settlement in found {
    Console.print("Way {index + 1} to settle it accepts:")
    for id in settlement.settled_as(:accepted) { Console.print("  {describe(review, id)}") }
  }
}

fn main() {
  var review = Debate<Comment>.new()
  plan = review.add(Comment { author: "Ann", says: "Cache the prices" })
  stale = review.object_to(plan, Comment { author: "Bo", says: "They'd go stale" })
  print_explanation(review, plan)

  _ = review.object_to(stale, Comment { author: "Ann", says: "Each write clears the cache" })
  print_explanation(review, plan)

  // These two contradict each other, and nothing else bears on them.
  too_big = review.object_to(plan, Comment { author: "Cy", says: "They won't fit in memory" })
  fits = review.object_to(too_big, Comment { author: "Di", says: "They take 40 MB" })
  review.add_attack(too_big, fits)
  print_explanation(review, plan)
  print_settlements(review)
}
