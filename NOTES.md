# Notes

## Open questions about the spec
None.

## Rules that must always hold
1. A claim is accepted exactly when all its attackers are defeated, and defeated exactly when an accepted claim attacks it.
2. The default verdict never rests on circular support.
3. Changing a claim with no attack path to another never alters that other's default label. "No attack path" means none before the change and none after it.
4. An explanation shows only real attacks and real labels, and leaves out no challenge to a claim that isn't defeated.
5. Every settlement that's listed, or given as a witness, obeys rule 1, overturns nothing that the default verdict decided, and fits the goal and the suppositions. A `:total` one leaves nothing undecided. A `:maximal` one is maximal among all settlements, even when it's the witness that a claim can stay undecided.
6. Suppositions only pick among settlements. They never lose one that fits, or bring in one that the goal wouldn't list without them.
7. A clash fits nothing by itself, and would fit something if any one of its suppositions were dropped.
8. Running out of steps is never passed off as an answer. A list is never called complete when a settlement is missing, and a label is never called ruled out when a settlement that fits has it, or possible without a witness.
9. The time and memory of a list, an outlook or a clash stay in proportion to its budget, beyond one pass over the debate and the suppositions. That counts anything that the search remembers along the way.
10. A larger budget keeps whatever a smaller one found, witnesses too. A list has the same settlements in the same order, and then goes on.
11. Standoffs that have no part in a dead end don't multiply the work of getting past it, no outlook or clash waits on going through the settlements one by one, and the work of listing a plan's `:maximal` settlements on standoffs grows about as the list does. These budgets are enough, in any order of adding:
    - A million steps for a small dead end with 30 standoffs, and 100 million with 300.
    - Ten million for the outlook or the clash of a plan that hangs on 30 small disputes, and attacks none of them. Each has at most eight claims, and they meet only at the plan.
    - 100 million for any outlook in a review of 1,000 comments that each attack one earlier comment, which may attack back.
    - 500 million for all 131,072 `:maximal` settlements of a plan on 17 standoffs.
12. A tangle doesn't hold up these answers, in any order of adding. README.md says when claims are apart.
    - For `:consistent`, an outlook or a clash, if the tangle is apart from the claim asked about and from every supposed claim.
    - For `:maximal`, the clash among suppositions that are all apart from the tangle.
    - For `:total`, the answer that there's no settlement, if a dispute that's apart from the rest has none, and has fewer claims than the tangle.

## Other rules
- Claims are never compared, so two with the same content are two claims.
- A claim can't be removed. To withdraw an objection, remove its attacks.
- An attack counts once however often it's added, and removing one that isn't there does nothing. A claim may attack itself.
- The challenges under a step are in the order that the claims were added.
- An outline indents 20 levels, and deeper lines give their depth as a number. So that a claim can't forge a step, each line break, other control character (such as a tab or a terminal's escape) and mark of text direction in its words becomes a space. A line ending at their very end is dropped.
- No settlement is listed before one that takes it further, so the first is always maximal.
- Finishing sooner matters more than favoring the earliest claims. The search tries to accept claims in the order that they were added, but after a dead end it first tries the claims that were in it, and takes the disputes that a plan hangs on one at a time. If every attack is part of a standoff between two claims, the first settlement accepts the first claim, then the second if it still can, and so on.
- The same debate, built the same way, gives the same answer to the same question on every machine.
- A supposition that's given twice counts once, at its first place. A claim that's supposed both ways leaves nothing that fits. Where there are several clashes, any one will do.
- An outlook spends its budget on accepted, then defeated, then undecided. Once the steps run out, it searches for none of the rest, but still gives those that need no search.
- Besides the free witness that README.md describes, a budget of 0 is enough for these:
  - With nothing undecided, it answers everything, and the default verdict is the one settlement for every goal.
  - An outlook rules out each label that goes against the default verdict or a supposition, and undecided for `:total`.
  - For `:consistent` and `:maximal`, a supposition that goes against a label that the default verdict decided is a clash by itself.
