# Notes

## Open questions about the spec
None.

## Rules that must always hold
1. A claim is accepted exactly when all its attackers are defeated, and defeated exactly when an accepted claim attacks it.
2. The default verdict never rests on circular support.
3. Changing a claim with no attack path to another never alters that other's default label. "No attack path" means none before the change and none after it.
4. An explanation shows only real attacks and real labels, and leaves out no challenge to a claim that isn't defeated.
5. Every settlement that's listed, or given as a witness, obeys rule 1, and overturns nothing that the default verdict decided. A `:total` one leaves nothing undecided.
6. The search for settlements never calls a list complete when one is missing.
7. The time and memory of a list, an outlook or a clash stay in proportion to its budget, beyond one pass over the debate and the suppositions. That counts anything that the search remembers along the way.
8. Standoffs that have no part in a dead end don't multiply the work of getting past it. In whatever order they're added, a small dead end with 30 of them is answered within a million steps, and with 300 within 100 million.
9. Suppositions only pick among settlements. They never lose one that fits, or bring in one that the goal wouldn't list without them.
10. A label is never called ruled out when a settlement that fits has it, and every witness fits. For `:maximal`, a witness is maximal among all settlements, even when it leaves the claim undecided.
11. A clash fits nothing by itself, and would fit something if any one of its suppositions were dropped.
12. Running out of steps is never passed off as an answer.
13. No answer waits on going through the settlements one by one. In whatever order it's added, a plan that hangs on 30 small disputes (of at most eight claims each), and attacks none of them, gets its outlook or its clash within ten million steps. In a review of 1,000 comments that each attack one earlier comment, which may attack back, each outlook takes at most 100 million.
14. A larger budget keeps whatever a smaller one found for an outlook or a clash, witnesses too.
15. For `:consistent`, a tangle that's apart from the claim asked about, and from every supposed claim, never holds up an outlook or a clash. Claims are apart if no chain of attacks joins them through claims that are undecided by default, whichever way each attack points.
16. Suppositions that clash, and are all apart from a tangle, have their clash named for `:maximal` too.
17. If a small dispute that's apart from the rest has no `:total` settlement, no tangle holds up the answer that there's none, in any order of adding.
18. The work of listing the `:maximal` settlements of a plan on standoffs grows about as the list does. With 17 standoffs, in any order of adding, all 131,072 are listed within 500 million steps.

## Other rules
- Claims are never compared, so two with the same content are two claims.
- A claim can't be removed. To withdraw an objection, remove its attacks.
- An attack counts once however often it's added, and removing one that isn't there does nothing. A claim may attack itself.
- Lists of ids, and the challenges under a step, are in the order that the claims were added.
- A defeated claim is explained by the accepted attacker with the shortest defense, which means the fewest levels and not the fewest lines. A tie goes to the one that was added first.
- An outline indents 20 levels, and deeper lines give their depth as a number. So that a claim can't forge a step, each line break, other control character (such as a tab or a terminal's escape) and mark of text direction in its words becomes a space. A line ending at their very end is dropped.
- No settlement is listed before one that takes it further, so the first is always maximal.
- Finishing sooner matters more than favoring the earliest claims. The search tries to accept claims in the order that they were added, but after a dead end it first tries the claims that were in it, and takes the disputes that a plan hangs on one at a time. If every attack is part of a standoff between two claims, the first settlement accepts the first claim, then the second if it still can, and so on.
- The same debate, built the same way, gives the same answer to the same question on every machine.
- The budget counts steps of work, and not time.
- A larger budget lists the same settlements in the same order, and then goes on.
- With nothing undecided, the default verdict is the one settlement for every goal, and a budget of 0 answers everything.
- A supposition that's given twice counts once, at its first place. A claim that's supposed both ways leaves nothing that fits.
- Even with a budget of 0, an outlook rules out each label that goes against the default verdict or a supposition, and undecided for `:total`.
- For `:consistent`, if no supposition differs from the default verdict, that verdict is the witness for a claim's default label, and for `find_clash`. It costs no steps, and is the same for every budget. A supposition about an undecided claim always differs.
- The default verdict is a free witness only where it's known to fit, and a possible label always has a witness.
- For `:consistent` and `:maximal`, a supposition that goes against a label that the default verdict decided is a clash by itself, even with a budget of 0.
- An outlook spends its budget on accepted, then defeated, then undecided. Once the steps run out, it searches for none of the rest, but still gives those that need no search.
- Where there are several clashes, any one will do.
