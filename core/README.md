# A guide to the code
The files at the package's top are one module, standing.stet, which has the public calls. This folder does their work, and never sees a claim's content. The package's README.md explains the words that a user meets, such as settlement, goal, supposition, witness, standoff and tangle.

## Words
| Word | What it means |
|-|-|
| node | A claim, as its position in the debate. |
| remainder | The nodes that the default verdict leaves undecided. They're all that a search has to settle. |
| dispute | As much of the remainder as attacks join together. No attack runs between two disputes. |
| slot | A node's position in the remainder, which lists one dispute after another. |
| member | A node of one dispute, as its position in that dispute. |
| way | A label for each member of one dispute. |
| outcome | The label in one slot. A settlement is the default labels and the outcomes, which are one way after another. |
| pin | A label that a search must give to a node of the remainder. It comes from a supposition, or is the one that an outlook is trying. |
| question | A goal and some pins. |
| alliance | Some nodes, none of which attacks another. If one holds its own, a maximal settlement accepts it. |
| hub | A member with many attackers that it can't affect, such as a plan. |
| piece | What attacks join together in a dispute, once its hubs are taken away. The "small disputes" that a user hangs a plan on are the pieces of one dispute here. |
| agenda | An order for the solver's guesses, which takes the pieces one at a time. |
| dead end, lesson | A clause that the solver's guesses have broken, and the clause that it learns from that. |

Say that a and c attack each other, b and d do too, and e stands alone. The remainder is the nodes 0, 2, 1 and 3, in two disputes. So d is node 3, is in slot 3, and is member 1 of the second dispute, and c is node 2, in slot 1.

## What to read, in order
| Files | What they do |
|-|-|
| ../standing.stet, rules.stet | Start here, with a debate, its verdict, and what it means for labels to be right. |
| attack_graph.stet, grounded.stet, ../explanation.stet | Work out the default labels, and explain them. |
| remainder.stet, disputes.stet, question.stet | Say what's left to settle, and what a search is for. |
| ../settlement.stet, ../outlook.stet, ../clash.stet | Have the three calls that search. They share ../supposition.stet and ../groundwork.stet. |
| combinations.stet, witness.stet, trials.stet | Search dispute by dispute, in the order of schedule.stet: for a list, for one witness, and to narrow a clash. |
| check.stet, independence.stet | Check what a search found, and prove that a change to one dispute leaves the others right. |
| dispute_search.stet, layout.stet | Write one dispute's rules as clauses, and read a solution as a way. |
| solver.stet, dead_ends.stet, budget.stet | Solve clauses, and count the steps. |
| alliance.stet, alliance_clause.stet, maximal_ways.stet | Keep a search to what's maximal. |
| hubs.stet, agenda.stet | Keep the pieces around a hub from multiplying each other's work. |

A file's code comes first, and the terms that only its proofs use come last. ../proved.stet has the law about distant changes.

## Tests
../tests has the tests of the public calls, and ../test has scripts for what's too large for those. They share these helpers:

| File | What it has |
|-|-|
| ../tests/model.tests | The slow model. Keep it apart from the code that it checks. |
| ../tests/generators.tests | Small debates and suppositions. |
| ../tests/notation.tests, ../tests/expectations.tests | Answers as short texts, and what several files expect of them. |
| ../test/support | Debates as plain numbers, large ones that repeat a small one, and the orders to add them in. |
