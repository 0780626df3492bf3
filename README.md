# standing
This Stet package works out which claims still stand, for review tools and reasoning systems that collect objections, and then objections to those. You give it claims of any type, and the attacks between them. It labels each claim accepted, defeated or undecided, and explains each label as a tree of challenges and answers.

It accepts the unattacked, defeats whatever they attack, and repeats until nothing changes. That gives the *default verdict*. Claims in a circular dispute that nothing outside it resolves stay undecided, as do those that hang on one. The simplest such dispute is a *standoff*, in which two claims attack each other.

A *settlement* is a self-consistent way to label what's undecided. The package can list the settlements. Without going through them, it can also say whether a claim can stand, whether it must, and what follows once you rule on a few disputes.

## Using it
Add this folder to your project with `stet add DIR local/standing`. Then build a debate, evaluate it, and ask the verdict your questions.

```stet
import local/standing { Debate }

const max_steps = 1_000_000

fn main() {
  var debate = Debate<Text>.new()
  plan = debate.add("Ship on Friday")
  objection = debate.object_to(plan, "The tests fail")
  reply = debate.object_to(objection, "The tests pass")
  Console.print(debate.evaluate().explain(plan).outline(id => debate.get(id)))

  // Now the objection and the reply attack each other.
  debate.add_attack(objection, reply)
  verdict = debate.evaluate()
  Console.print("The reply is {verdict.label(reply).name}.")
  Console.print("The plan is {verdict.label(plan).name}.")

  // How could that be settled?
  match verdict.settle(max_steps, :maximal) {
    :all(settlements) => for settlement in settlements {
      Console.print("The plan may be {settlement.label(plan).name}.")
    }
    :more(_) | :out_of_steps(_) => Console.print("The search was cut short.")
  }

  // Does the plan stand? Does it if we rule that the reply is right?
  Console.print(verdict.outlook(plan, max_steps, :maximal).summary().name)
  Console.print(verdict.outlook(plan, max_steps, :maximal, [:accepted(reply)]).summary().name)

  // Can we rule for the plan, and against the reply?
  match verdict.find_clash(max_steps, :maximal, [:accepted(plan), :defeated(reply)]) {
    :fits(_) => Console.print("Both can hold.")
    :clash(clash) => Console.print("Take back one of {clash.size} rulings.")
    :out_of_steps => Console.print("The search was cut short.")
  }
}
```
It prints this:
```text
Ship on Friday [accepted]
  challenged by: The tests fail [defeated]
    answered by: The tests pass [accepted, unchallenged]

The reply is undecided.
The plan is undecided.
The plan may be accepted.
The plan may be defeated.
sometimes_stands
always_stands
Take back one of 2 rulings.
```
demo/main.stet is a longer example, whose claims are records.

## Choosing a goal and a budget
Labels and explanations need neither. But `settle`, `outlook` and `find_clash` have to search, so they take a goal, which says which settlements count, and a budget, `max_steps`.

**Ask for `:maximal` to learn whether a claim must stand once the disputes are settled.** The default goal, `:consistent`, can't tell you that about an undecided claim, since it counts leaving everything as it is. But it's the one least likely to run out of steps for an outlook or a clash, and it's enough to learn whether a claim can stand, or whether your rulings clash. Ask for `:total` only if nothing may stay undecided.

| Goal | The settlements that count | In the literature |
|-|-|-|
| `:consistent` | Every self-consistent labeling counts, including the default verdict. | complete |
| `:maximal` | Those that can't be taken any further count. There's at least one. | preferred |
| `:total` | Those that leave nothing undecided count. There may be none. | stable |

**Start with a million steps.** The budget counts work, and not time. A million steps take 2 to 110 ms, and up to about 30 MB. They're usually enough for the first twenty settlements of a review with a thousand comments.

**If the steps run out,** the answer says so, as `:out_of_steps` or `:unknown`, and whatever it did find is right. Then try these:
1. Ask again with ten times the steps, and then a hundred times. A larger budget keeps all that a smaller one found.
2. Ask for less. An outlook answers for one claim without a list, and `max_count` keeps a list short.
3. Ask for the outlook or the clash with `:consistent`, which doesn't search the disputes that are apart from your question.
4. If 100 million steps don't answer that, the debate probably has a tangle, which more steps may not get through. Show the default verdict and its explanation, which need no search.

## The calls
| Type | Call | What it does |
|-|-|-|
| `Debate<T>` | `add(claim)`, `object_to(target, claim)` | Add a claim and return its `Id`. The second also has it attack `target`. |
| | `add_attack(from, to)`, `remove_attack`, `has_attack` | Change or read one attack. |
| | `get(id)`, `has(id)`, `ids()` | Read the claims. What `get` returns can be edited in place. |
| | `evaluate()` | Returns a `Verdict`, which later changes to the debate don't affect. |
| `Verdict` | `label(id)`, `labeled(label)` | Give a claim's default label, or the claims that have one. |
| | `explain(id)` | Returns an `Explanation`. |
| | `settle(max_steps, goal, max_count, supposing)` | Lists `Settlement`s. In this and the next two, the arguments after `max_steps` are optional. |
| | `outlook(id, max_steps, goal, supposing)` | Returns a claim's `Outlook`. |
| | `find_clash(max_steps, goal, supposing)` | Says whether the suppositions fit, and if not, which of them clash. |
| `Explanation` | `steps` | The tree, root first. Each step has its claim, label, role, parent and children. |
| | `outline(describe)` | Writes the tree as text. |
| `Settlement` | `label(id)`, `settled_as(label)` | Give any claim's label, or the claims that were undecided by default and now have one. |
| `Supposition` | `id()`, `label()` | Give its claim, and the label that it supposes. |
| `Outlook` | `accepted`, `defeated`, `undecided`, `of(label)` | Give a label's `Prospect`. |
| | `summary()` | Says whether the claim stands. |

Use an `Id` only with the debate that made it. It's just a position, so another debate takes it for its own claim at that position, and `has(id)` can't tell. If there's no claim there, `has` and `has_attack` return false, `remove_attack` does nothing, and any other call panics.

A call that takes suppositions checks each one's id, so the compiler may warn you of a `slow-guard`. The call goes through them anyway, so you can put `// allow(slow-guard): why` above the function that makes it.

### Explanations
Under an accepted or undecided claim are all its challenges, and under a defeated one is an accepted claim that defeats it. That's the one with the shortest defense, which means the fewest levels, though it may take more lines than another. A claim that comes up again points back to its first step, so a tree is never much larger than its debate. An outline repeats the claim's words each time, so that each line can be read alone. Have `describe` shorten long ones.

### Settlements
`settle` lists the settlements that the goal asks for. For `:consistent`, the default verdict is one of them, and comes last. The answer is `:all(list)` if there are no others, `:more(list)` if there are more than `max_count`, or `:out_of_steps(list)` if the budget ran out, perhaps before any was found.

### Suppositions
`supposing` is a list such as `[:accepted(reply), :defeated(plan)]`. A settlement *fits* if the goal asks for it, and it gives each supposed claim that label. Supposing only picks among settlements. It's no evidence, and overturns no default label. `settle` then lists just those that fit.

### Outlooks
A list that's cut short can mislead, since a claim may keep one label throughout and yet have others. An outlook speaks of all the settlements that fit. Each label's prospect is `:possible(witness)`, with a settlement that fits and gives the claim that label, `:ruled_out` if there's none, or `:unknown` if the steps ran out.

| `summary()` | When |
|-|-|
| `:always_stands` | Accepted is possible, and both other labels are ruled out. |
| `:sometimes_stands` | Accepted and another label are possible. |
| `:never_stands` | Accepted is ruled out, and another label is possible. |
| `:nothing_fits` | All three are ruled out. |
| `:unknown` | Anything else. |

### Clashes
`find_clash` answers `:fits(witness)`, `:out_of_steps` or `:clash(list)`. A clash is some of the suppositions, in the order given, that fit nothing by themselves, and would fit something if any one were dropped. The rest may hold another clash, so ask again after you take one back. It's empty when the goal has no settlement at all.

## Cost
`evaluate` and `explain` take linear time. A million claims with four million attacks are labeled in about 0.4 s. `settle`, `outlook` and `find_clash` make one pass over the debate and the suppositions. The rest of their time and memory, counting all that the search remembers, is in proportion to `max_steps`.

An outlook takes at most a search for each label, which costs at most about as much as listing one settlement. The exception is undecided for `:maximal`, which may search again for each dispute that the claim hangs on. A clash takes a few cheaper searches for each supposition that's in it, or a few dozen if it's among thousands.

### What's free
If the goal is `:consistent`, and no supposition differs from the default verdict, that verdict is the witness for a claim's default label and for `find_clash`, with a budget of 0 or any other. So a claim that's accepted by default stands always, and one that's defeated by default never stands, however large or tangled the rest is. An undecided claim's other two labels are still searched for.

With anything undecided, the default verdict isn't `:total`, may not be `:maximal`, and fits no supposition about an undecided claim. So for those questions, even a claim that nothing attacks needs a search for its witness. `settle` pays for the default verdict as it does for any settlement.

### Budgets that are enough
These hold in any order of adding.

| Question | Steps |
|-|-|
| A plan with 30 objections in standoffs, and a circular one | A million |
| The same with 300 standoffs | 100 million |
| The outlook or the clash of a plan that hangs on 30 small disputes, and attacks none of them | Ten million |
| The outlook of any of 1,000 comments that each attack one earlier comment, which may attack back | 100 million |
| All 131,072 `:maximal` settlements of a plan on 17 standoffs | 500 million |

A small dispute has at most eight claims, and meets the others only at the plan. Larger ones are promised no figure. Each of such a plan's `:maximal` settlements costs about the same to list, however many there are.

The search learns from each dead end, so standoffs that have no part in it don't multiply the work. Where many dead ends bear on the same claim, the work can grow as the square of their number, or rarely faster.

Most questions take less than is promised. These were measured:

| Question | Steps |
|-|-|
| The outlook of a plan that hangs on 30 standoffs, or on 30 circles of four | Under 200,000 |
| The same with 300, for `:maximal` | Up to about 10 million |
| The costliest outlook that a search among plans on 30 small disputes found | Under 3 million |
| The costliest clash that it found, among 241 suppositions | About 2 million |
| A clash of 31 suppositions, about a plan and 30 standoffs | Under 100,000 |
| The outlook of any of 1,000 comments that each attack an earlier one at random, which may attack back | Under 400,000 |
| The same for `:maximal`, if the comments are one long thread, or are standoffs against one plan | Up to about 20 million |
| All 131,072 `:maximal` settlements of a plan on 17 standoffs | About 75 million |
| All 262,144 with 18 standoffs | About 155 million |

### Tangles
A *tangle* is a dispute that's too hard for the budget. Claims are *apart* if no chain of attacks joins them through claims that are undecided by default, whichever way each attack points. Disputes that are apart are searched separately, so a tangle that's apart from the claim asked about, and from every supposed claim, only holds up some questions:

| Goal | Beside such a tangle |
|-|-|
| `:consistent` | It costs an outlook or a clash no steps, and their witnesses leave it undecided. A list may still wait on it. |
| `:maximal` | It doesn't hold up naming a clash, or saying that nothing fits. |
| `:total` | It can't hide that a dispute with fewer claims has no total settlement. A clash that isn't empty waits on it, since the suppositions are only to blame if something fits without them. |

Two limits follow:
- **A `:maximal` or `:total` witness may wait on a tangle anywhere in the debate,** since it has to settle that too. A label is only called possible with a witness, so it's then `:unknown`, as are any that were still to be searched for.
- **A dispute with no total settlement may wait on a tangle that has fewer claims,** or just as many, since the smallest disputes are searched first. The steps may then run out before the answer that there's none.

A tangle can take exponential time, and needn't be large. Here are two:
- Say that eleven talks need ten slots. Each booking of a talk in a slot is a claim, which attacks every other booking of that talk or that slot. For each talk, the claim that it's left out attacks itself, and is attacked by its bookings. That's 121 claims, and 100 million steps don't show that they have no `:total` settlement.
- A plan that attacks back into many disputes that it hangs on ties them into one. For `:maximal`, ruling out that it's undecided can then take exponential time. That was rare in generated debates, and the other two labels are searched first. For one that 100 million steps don't answer, repeat the claims c to j 30 times, with the attacks `ae ja cd dc cg gc ch ed ef eh hi if dj fj hj ij jc`, in which a is the plan, and `ae` means that a attacks e.

## What's proved
- A claim is accepted exactly when all its attackers are defeated, and defeated exactly when an accepted claim attacks it.
- The default verdict never rests on circular support: each decision follows from ones that were made before it.
- Adding a claim, rewording it, or changing the attacks that it makes or receives never alters another's default label, if it has no attack path to that other before or after the change (proved.stet).
- `evaluate` always finishes, and never panics.
- Each step of an explanation has its claim's true label, and attacks its parent. A step under a decided claim was decided earlier, so no claim appears in its own defense.
- An explanation leaves out no challenge. A claim's first step has a child for each of its attackers, or an answer if it's defeated. Any other step points back to such a step for the same claim.
- An explanation is one tree, in which each step but the root is a child of an earlier one. No claim is explained twice, and `explain` always finishes.
- A defeated claim is explained by the attacker that `evaluate` accepted in the earliest round, or in a tie, the one that was added first.
- When `settle` answers `:all`, the list has every settlement that fits, whatever the size of the debate.
- An outlook never calls a label ruled out when a settlement that fits has it. If the default verdict decided the claim, its other two labels are ruled out, whatever the budget. The summary is as the table says.
- For `:consistent`, when no supposition differs from the default verdict, that verdict is the witness for a claim's default label and for `find_clash`, whatever the budget.
- A clash is made of the given suppositions, fits nothing, and would fit something if any one were dropped. That last part rests on the check that the next section describes.
- `settle` lists at most `max_count` settlements, and exactly that many when it answers `:more`.
- A list can't outgrow its budget: its length, times the number of claims that are undecided by default, is at most half of `max_steps`.
- `settle`, `outlook` and `find_clash` always finish.
- `add`, `object_to`, `add_attack` and `remove_attack` make just the change that they name.
- `ids`, `labeled` and `settled_as` list exactly the claims that they should, each once, in the order that they were added.

The proofs leave three gaps:
- A search may finish by running out of steps. No budget is proved to be enough for one.
- For `:maximal`, it's only tested that a listed settlement or a witness is maximal. So when such an outlook says that a claim can stay undecided, it isn't proved that a maximal settlement leaves it so.
- Apart from `evaluate`, no call is proved never to panic.

The proofs are checked for the types of claim that this project uses, such as Text. The code that labels, explains and settles never sees a claim's content.

## What's checked on every call
Each settlement that a search finds is checked before it's listed or given as a witness, and one that failed would be a panic. It's proved that those that pass, and the default verdict when it's a free witness, obey the first rule under "What's proved", overturn nothing that the default verdict decided, give each supposed claim its label, and leave nothing undecided if the goal is `:total`. An outlook's witness also gives the claim the label that it's a witness for.

## What's only tested
- No settlement is listed twice, those for `:maximal` are maximal, `:more` means that there's another, and they come in the right order. The settlements are compared with brute force on every debate of up to four claims, and on generated ones of seven, eleven and twelve. On debates of thirty, the goals are compared with each other. Suppositions, outlooks and clashes are compared with brute force on every debate of three claims, and on generated ones of seven and eleven.
- A clash is in the order given, and a larger budget keeps what a smaller one found. A budget of 0 answers everything when nothing is undecided, and finds a `:consistent` clash with a label that's decided by default.
- The search's work is in proportion to its budget. Each part of the search is proved to spend steps on what it does, such as visiting a clause or remembering a dead end, but no proof adds up all of its work.
- The budgets under Cost are enough, and a long `:maximal` list has a steady cost. They're tried in many orders of adding, and on generated shapes.
- A tangle holds up no more than Cost says, which is tried with generated debates beside one.
- The check on every call lets a right settlement through.
- The earliest round means the defense with the fewest levels, and no step has the same child twice.
- An explanation has the right order, roles, depths and outline, and tells a circular step from a repeated one. A claim's words can't start a line of their own.
- `get` returns the right claim, and the calls are fast enough for debates of a million claims.

No test or proof checks how much memory a call takes. The figure under Cost was measured by hand, as were the times and the steps that it gives as measured.

## Changing the package
core/README.md explains the code's words, and says which file to read first. A change has to pass `stet prove --thorough`, and then `stet test --thorough --scripts`.
