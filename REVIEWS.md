# Reviews

## 2027-01-08, at d1e6d21
No wrong label, list, witness or clash was found, and no panic. Two promises about cost are broken.

### What was tried
All of it went through a separate caller, built with `stet build`.
- 18,000 drawn debates of up to 18 claims, against brute force: five million lists, outlooks and clashes, for each goal, with suppositions, `max_count`, and small and large budgets. That checked the order of lists, maximal witnesses, that a clash is minimal, and that a larger budget keeps what a smaller one found.
- The outline of every claim in 5,000 drawn debates, against a separate model.
- The empty debate, the largest budget, 200,000 repeated suppositions, and a claim with 400,000 targets. Time kept in proportion to the budget.
- Searches for costly debates, in several orders of adding. Rule 8 in NOTES.md held, and so did rule 13's 100 million steps for 1,000 comments (the worst took under 20 million). The rest of rule 13 didn't.

### Bugs
**1. A plan that hangs on 30 small disputes, and attacks none, gets no answer from a billion steps.** Rule 13 in NOTES.md promises its outlook and its clash within ten million, in whatever order it's added.

Input: 211 claims. As in README.md, a is the plan, and `bc` means that b attacks c. Repeat the claims b to h 30 times, with the attacks `bc cb cf dd ed eh fd fg ga gc ha he hf hh`. Add the plan, then all 30 b's, then all the c's, and so on to the h's. Then add the attacks, one dispute at a time.

The plan is never defeated. Only g and h attack it, h attacks itself, and g needs c to be accepted, which g attacks. The one maximal settlement accepts the plan and each b, e and f.

| Call | Right answer | With ten million steps, and with a billion (7 to 9 s) |
|-|-|-|
| `outlook(plan, steps, :maximal)` | `:always_stands` | Defeated, undecided and the summary are `:unknown` |
| `outlook(plan, steps)` | Defeated is ruled out | Defeated is `:unknown` |
| `find_clash(steps, :maximal, [:defeated(plan)])` | A clash of that supposition | `:out_of_steps` |
| `settle(steps, :maximal, none, [:defeated(plan)])` | `:all([])` | `:out_of_steps([])` |

With its claims added one dispute at a time, the same debate gets all four answers within a million steps, in about 1 ms. In the bad order, 16 disputes are enough to use up ten million. Such cases are rare: 1,000 shuffles of this debate were all answered, as were 30,000 drawn shapes in three orders each. These two also break the rule:
- `bd ca cc db dg fa gf gh ha hd he hg hh`, repeated and added in the same way. For `:maximal` the plan never stands, but the summary is `:unknown` after a billion steps.
- `be bi ca cd dc de dg ed ef eg fb fg fh fi ga gb gc gi hc hf ia ie`, with b to i repeated 30 times, and added one dispute at a time. No claim attacks itself. For `:total` the plan always stands, but with ten million steps the summary is `:unknown`, and supposing it defeated gives `:out_of_steps`. Fifteen million are enough.

**2. README.md's figure for a review of 1,000 comments is far too low (minor).** Its table says that the outlook of any of 1,000 comments that each attack an earlier one, which may attack back, takes under 400,000 steps.

Input: a plan and 499 objections that attack it, each in a standoff with a reply, which is 999 comments. `outlook(plan, 400_000, :maximal)` should rule out undecided, and leaves it `:unknown`. Ten million steps are enough. A single thread of 999 comments, in which every second one is attacked back, takes 13 to 20 million for its first comment.

### For the owner to decide
- **A tangle still blocks questions that have nothing to do with it.** NOTES.md names this gap. Beside 300 claims that each have four drawn attackers, add a comment that nothing attacks, and a standoff that's apart from both. The comment stands always for free for `:consistent`. But after 100 million steps its summary is `:unknown` for `:maximal`, which README.md recommends for asking whether a claim must stand. So it is for `:consistent` once a side of the standoff is supposed accepted, and so is the standoff's own summary.
- **A claim that's supposed both ways isn't reported as a clash for free.** In that same debate, `outlook` says `:nothing_fits` with a budget of 0, but `find_clash` answers `:out_of_steps` after 100 million. The reviewer hears that the rulings fit nothing, and can't learn which to take back.

## 2027-01-08, at 3e05673
A second look at the same code, where the first didn't go. Again there was no wrong answer or panic. It found two more bugs about cost. The two above are still open.

### What was tried
All of it went through separate callers, which added the package with `stet add`.
- 10,000 histories of up to 200 edits, which add claims, and add and remove attacks. Each debate gave the same answers as one built afresh, and editing it after `evaluate` changed none.
- The last ticket's promises, against the package at 41d3937: 1,500 debates, each with 231 budgets. No list changed, and no answer was lost.
- 5,400 drawn debates of 25 to 80 claims, which is beyond brute force. With and without suppositions, each goal's lists and outlooks agreed with what a separate model picked from the complete `:consistent` list. So did `:maximal` witnesses that leave a claim undecided.
- Which settlement comes first, in 5,000 debates made of standoffs.
- Rule 13 in NOTES.md under many suppositions: 4,800 clashes about a plan on 30 drawn disputes, and outlooks in 4,000 reviews of 1,000 comments. All were answered within its budgets.
- Reviews of up to 100,000 comments, one wrong ruling among 100,000, comments that attack two or three others, and adding and removing four million attacks.
- Memory, which no test checks. A million steps took at most about 30 MB, as README.md says.
- README.md's example, claims of odd types (a unique type, NaN, a debate), and outlines of empty words, of emoji and of ten million line breaks.

### Bugs
**1. Listing the `:maximal` settlements of 35 claims takes two minutes, where `:total` lists the same ones in 0.15 s.**

Input: a plan, and 17 objections that attack it, each in a standoff with a reply. Add the plan, and then each objection and its reply. Call `settle(steps, :maximal)`.

The right answer is `:all`, with 131,072 settlements, one for each way to pick a side in every standoff. None leaves a claim undecided, so they're just the `:total` ones, which take 31 million steps. For `:maximal`, 100 million steps give `:out_of_steps` with 14,977 of them, and a billion give 52,860. With enough steps the list is right, but each further standoff doubles its length, and takes about four times as long, or more:

| Standoffs | Settlements | `:total` | `:maximal` |
|-|-|-|-|
| 14 | 16,384 | 0.02 s | 1.5 s, and over 100 million steps |
| 16 | 65,536 | 0.08 s | 34 s |
| 17 | 131,072 | 0.15 s | 2 minutes |
| 18 | 262,144 | 0.3 s | 14 minutes |

The order of adding is no cure: reversed, and in five shuffles, 100 million steps listed at most a fifth of the 131,072. Without the attacks on the plan, `:maximal` lists as many in 0.08 s. The budget is obeyed, but this is README.md's own kind of debate, with no circular objection, and its Cost doesn't warn that each maximal settlement costs more than the last.

**2. A plan on 30 disputes among ten rivals gets no clash from ten million steps (minor).** Rule 13 in NOTES.md promises one, if eleven claims are a small dispute. It gives no size.

Input: 331 claims. Add a plan, and then 30 times, ten rivals that all attack one another, and a worry. The tenth rival attacks the worry, which attacks the plan. Suppose the first nine rivals of each dispute defeated, and then the plan defeated.

The right answer is a clash of all 271 suppositions. The first 270 leave every tenth rival accepted, and so the plan too, and without any one of them a worry can stand. For each goal, `find_clash` answers `:out_of_steps` with ten million steps, and gives that clash with fifteen million. With nine rivals, ten million are enough.

### For the owner to decide
- **A tangle can hide a plain proof that nothing fits, depending on which was added first.** Take README.md's eleven talks, and one more claim that attacks only itself, which alone rules out any `:total` settlement. If that claim is added first, `settle(100, :total)` answers `:all([])`. If it's added last, `settle` and `find_clash` both run out of 100 million steps. README.md lets a tangled debate run out, but an earlier ticket says that users don't choose the order in which comments arrive.
