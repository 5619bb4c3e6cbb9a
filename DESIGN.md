# A guide to the code
congruence.stet gives each key, field name and constant a number, and everything behind it works in those numbers. A *forest* knows what the groups are now. A *history* knows how they came to be, so that `why` can explain them and `take_back` can undo just a part.

## Words
Take two records, with `A.office -> p`, `B.office -> q` and `A = B`.

- A **join** makes one group of two. Each group has a *root*, and the root of the group with fewer members, or less *weight*, is *absorbed* by the other. A join is known by the root that it absorbed. Here there are two joins, of A with B and of p with q. The user is told of the second as a *merge*.
- A **tie** is two links of one field from one group. Their *owners* are A and B, and their targets p and q are the tie's *ends*, which have to be the same. The group's table of fields keeps one link and drops the other, and the tie is known by the dropped one. It's a tie whether or not it made a join, so when a group is rebuilt, its ties say what still holds it together, with no search through all that points at it.
- A join's **basis** is what it rests on: an `equal`, as for A and B, or a tie, as for p and q.
- A join's **rank** says how far it is from the declarations. It's at least the rank of the earlier joins in its group. If it rests on a tie, it's also higher than that of the joins which put the tie's owners in one group. So no join ever rests on itself, even around a loop. Here A and B's join has rank 0, and p and q's has rank 1.
- A **bundle** is the ties that have the same two ends, sorted by the least rank of a join that could rest on each. A million records can tie the same two cities, and only the lowest tie need be tried. Declarations can't afford the sorting, so a tie stays *loose*, in a plain chain, until taking back comes near it.
- The **ledger** gives each declaration in force an *id*, and keeps it in a *chain* of one of its nodes, newest first. An `equal` that's the basis of no join is *idle*, and can be taken back without touching a group.
- A **withdrawal** works out the groups without some declarations. It *dissolves* their group into single nodes, which puts in *doubt* the joins that rested on that group's links. Each of those is kept, or has its own group dissolved in turn. A **rebuild** is a withdrawal that's made for real.
- A **trial** makes joins on top of a forest without changing it. What it's asked to try is the *proposal*, which is a third kind of basis. A **rehearsal** is a withdrawal in a trial, which shows whether a correction would clash.

## Files
| File | What it's for |
|-|-|
| congruence.stet | The public calls, and their claims. |
| forest.stet | The groups, with their fields and constants. It makes the joins that a declaration forces, and undoes them at a clash. |
| declarations.stet | The three kinds of declaration, in numbers. |
| history.stet | Records each accepted declaration in the ledger, the causes and the ties. |
| ledger.stet, lookup.stet | The declarations in force, with their ids and ages, and the ways to find one. |
| basis.stet, causes.stet | What a basis and a tie are, and each join's basis and rank. |
| ties.stet, neighbors.stet | The loose and bundled ties, and which nodes they connect. |
| withdrawal.stet | The steps of a withdrawal. Its `Stage` trait lists how a rebuild and a rehearsal differ. |
| rebuild.stet | `take_back`, and the stage that it works on. |
| trial.stet, rehearsal.stet | Trials, and the stage that a correction is tried on. |
| reasons.stet, pruning.stet | `why`. The first collects enough reasons, and the second drops the spare ones. |
| terms.stet, meaning.stet | The terms that the public claims and the forest's claims are written in. |
| proved.stet, proofs/ | Laws about several calls, the ledger's terms, lemmas, and saved proofs. |

## Tests
| Where | What's there |
|-|-|
| congruence.tests, tests/ | Examples of the public calls, by subject, which share tests/helpers.tests. tests/model.tests compares random histories with a plain model. |
| The other .tests files | Tests of the inner module of the same name, which share fixture.tests. |
| test/ | Scripts that run costly shapes within limits of time and memory, by subject. They share limits.stet and samples.stet. |
| slow/ | Two longer runs, of four billion merges and of forty million corrections, to build and run by hand. |
