# Notes

## Open questions about the spec
None.

## Rules that must always hold
1. A claim is accepted exactly when all its attackers are defeated, and defeated exactly when an accepted claim attacks it.
2. The default verdict never rests on circular support.
3. Changing a claim with no attack path to another never alters that other's default label. "No attack path" means none before the change and none after it.
4. An explanation shows only real attacks and real labels, and leaves out no challenge to a claim that isn't defeated.
5. Every settlement that's listed obeys rule 1, and overturns nothing that the default verdict decided. A `:total` one leaves nothing undecided.
6. The search for settlements never calls a list complete when one is missing.
7. Its time and memory stay in proportion to its budget, counting anything that it remembers along the way.
8. Standoffs that have no part in a dead end don't multiply the work of getting past it. In whatever order they're added, a small dead end with 30 of them is answered within a million steps, and with 300 within 100 million.

## Other rules
- Claims are never compared, so two with the same content are two claims.
- A claim can't be removed. To withdraw an objection, remove its attacks.
- An attack counts once however often it's added, and removing one that isn't there does nothing. A claim may attack itself.
- Lists of ids, and the challenges under a step, are in the order that the claims were added.
- A defeated claim is explained by the accepted attacker with the shortest defense, which means the fewest levels and not the fewest lines. A tie goes to the one that was added first.
- An outline indents 20 levels, and deeper lines give their depth as a number. So that a claim can't forge a step, each line break, other control character (such as a tab or a terminal's escape) and mark of text direction in its words becomes a space. A line ending at their very end is dropped.
- No settlement is listed before one that takes it further, so the first is always maximal.
- Finishing sooner matters more than favoring the earliest claims. The search tries to accept claims in the order that they were added, but after a dead end it first tries the claims that were in it. If every attack is part of a standoff between two claims, the first settlement accepts the first claim, then the second if it still can, and so on.
- The same debate, built the same way, gives the same list on every machine.
- The budget counts steps of work, and not time.
- A larger budget lists the same settlements in the same order, and then goes on.
- With nothing undecided, the default verdict is the one settlement for every goal, even with a budget of 0.
