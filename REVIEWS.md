# Reviews

## 2027-01-08, at d1e6d21
No wrong label, list, witness or clash was found, and no panic. Two promises about cost are broken.

### What was tried
All of it went through a separate caller, built with `stet build`.
- 18,000 drawn debates of up to 18 claims, against brute force: five million lists, outlooks and clashes, for each goal, with suppositions, `max_count`, and small and large budgets. That checked the order of lists, maximal witnesses, that a clash is minimal, and that a larger budget keeps what a smaller one found.
- The outline of every claim in 5,000 drawn debates, against a separate model.
- The empty debate, the largest budget, 200,000 repeated suppositions, and a claim with 400,000 targets. Time kept in proportion to the budget.
- Searches for costly debates, in several orders of adding. Rule 8 in NOTES.md held, and so did rule 13's 100 million steps for 1,000 comments (the worst took under 20 million). The rest of rule 13 didn't.

### Bugs
**1. A plan that hangs on 30 small disputes, and attacks none, gets no answer from a billion steps.** Rule 13 in NOTES.md promises its outlook and its clash within ten million, in whatever order it's added.

Input: 211 claims. As in README.md, a is the plan, and `bc` means that b attacks c. Repeat the claims b to h 30 times, with the attacks `bc cb cf dd ed eh fd fg ga gc ha he hf hh`. Add the plan, then all 30 b's, then all the c's, and so on to the h's. Then add the attacks, one dispute at a time.

The plan is never defeated. Only g and h attack it, h attacks itself, and g needs c to be accepted, which g attacks. The one maximal settlement accepts the plan and each b, e and f.

| Call | Right answer | With ten million steps, and with a billion (7 to 9 s) |
|-|-|-|
| `outlook(plan, steps, :maximal)` | `:always_stands` | Defeated, undecided and the summary are `:unknown` |
| `outlook(plan, steps)` | Defeated is ruled out | Defeated is `:unknown` |
| `find_clash(steps, :maximal, [:defeated(plan)])` | A clash of that supposition | `:out_of_steps` |
| `settle(steps, :maximal, none, [:defeated(plan)])` | `:all([])` | `:out_of_steps([])` |

With its claims added one dispute at a time, the same debate gets all four answers within a million steps, in about 1 ms. In the bad order, 16 disputes are enough to use up ten million. Such cases are rare: 1,000 shuffles of this debate were all answered, as were 30,000 drawn shapes in three orders each. These two also break the rule:
- `bd ca cc db dg fa gf gh ha hd he hg hh`, repeated and added in the same way. For `:maximal` the plan never stands, but the summary is `:unknown` after a billion steps.
- `be bi ca cd dc de dg ed ef eg fb fg fh fi ga gb gc gi hc hf ia ie`, with b to i repeated 30 times, and added one dispute at a time. No claim attacks itself. For `:total` the plan always stands, but with ten million steps the summary is `:unknown`, and supposing it defeated gives `:out_of_steps`. Fifteen million are enough.

**2. README.md's figure for a review of 1,000 comments is far too low (minor).** Its table says that the outlook of any of 1,000 comments that each attack an earlier one, which may attack back, takes under 400,000 steps.

Input: a plan and 499 objections that attack it, each in a standoff with a reply, which is 999 comments. `outlook(plan, 400_000, :maximal)` should rule out undecided, and leaves it `:unknown`. Ten million steps are enough. A single thread of 999 comments, in which every second one is attacked back, takes 13 to 20 million for its first comment.

### For the owner to decide
- **A tangle still blocks questions that have nothing to do with it.** NOTES.md names this gap. Beside 300 claims that each have four drawn attackers, add a comment that nothing attacks, and a standoff that's apart from both. The comment stands always for free for `:consistent`. But after 100 million steps its summary is `:unknown` for `:maximal`, which README.md recommends for asking whether a claim must stand. So it is for `:consistent` once a side of the standoff is supposed accepted, and so is the standoff's own summary.
- **A claim that's supposed both ways isn't reported as a clash for free.** In that same debate, `outlook` says `:nothing_fits` with a budget of 0, but `find_clash` answers `:out_of_steps` after 100 million. The reviewer hears that the rulings fit nothing, and can't learn which to take back.
