# Notes

## Open questions about the spec
- **Is "the standard server" `http.serve` with its default, `http.json_errors`?** It's taken to be.
  `http.coded_errors` also sends a code for some causes, such as `:no_memory` on a 507. Under the
  default those only reach the log, so rule 8 keeps them out of an observation.
- **May a whole turn of needless requests stay, where finding it would make checks much slower?**
  It's taken that it may, in the cases that README.md lists. Trying every run of up to 32 steps would
  make each long leak take about 16 times as long, and trying steps that are apart would be far worse.

## Rules that must always hold
1. The two worlds that I'm shown start out the same in everything that the viewer may know.
2. A difference in a fact that I publish on purpose is never called a leak. That pair is discarded,
   and counted apart from the others.
3. A leak names the first step at which the viewer sees a difference.
4. If one of my hidden changes shows in a reply, an error or a count, I'm told.
5. The reduced pair really leaks, and has no step, data change or variation that I could drop.
6. A check that compared nothing never tells me that all is well.
7. If a hidden change alters anything that my client is sent in a standard error, and I observe that
   outcome, I'm told. So two errors that the standard server sends differently are observed
   differently. README.md lists the parts, and I don't have to spell out each failure's text.
8. What only reaches my log in a standard error is never called a leak.
9. A reply, and a failure of any other type, is observed as it prints.
10. The two runs of a leak differ only by changes that I offered for that viewer, and each is hidden
    from her, even after reducing.
11. If a variation shows in what she observes before any published fact differs, I'm told, unless
    I asked for pairs to be set aside and its pair isn't hidden by that step.
12. A system that lists no variations needs no code for them. They don't slow its check, or show in
    its report.
13. Unless I ask for pairs to be set aside, my code needs no change for that, and I get the same
    report or failure, no slower.
14. A pair that's set aside is never reported as a leak, and never keeps me from being told of
    another pair's leak.

## Other rules
- A pair that leaks before a published fact differs is a leak, as a sealed bid is if it shows before
  the auction closes. If the fact and the observations first differ at one step, it's discarded.
- "Identical in what the viewer may know" means `==`, and `may_know` needn't return text. So a change
  that only reorders a Map that she may know, or flips a zero's sign, is hidden, and leaks if it shows.
- A hidden change is a data change, or a variation at one step. The original world always runs the
  script as written.
- A "hidden" change that alters what the viewer may know fails the check, which names the change. If
  it also alters a fact that's published at the start, the pair is just discarded.
- If I ask, a pair that would fail the check is set aside and counted apart. More changes are still
  added to it, and the viewer's verdict is what her other pairs make it. She's inconclusive if her
  pairs are all set aside, discarded or unchanged.
- At a varied step, a published fact that differs comes first, then a variation that isn't hidden,
  and then a leak. One that only stops being hidden in a shorter pair doesn't fail the check, and
  reducing keeps what hides it.
- A change that turns what the viewer may know into a NaN isn't hidden.
- If my own action at a varied step leaves a NaN in what she may know, the pair stops there. It's in
  no count, and is never set aside. Her verdict is inconclusive unless another pair leaks.
- A replacement that prints as my action does is still run, and may leak.
- If the world isn't `==` to itself, as when it holds a NaN, the verdict is inconclusive where it would
  have been "no leak", and leaks are still reported. If the NaN is in what a viewer may know at the
  start, none of her pairs is run and her verdict is inconclusive.
- A 5xx's problems and its sentence for the caller are observed, though its attachments aren't.
- An observation doesn't know whether its step is a read or a write. Two errors that are sent
  differently for either are observed differently, as in "retry after 1s unless it's a write".
- A 501, or a 505 or above, with no client message is observed with its public message, "it failed",
  though the server words it otherwise. If I set that very message, it's "in those words".
- The order of a step's observations counts, and so does the order of published facts.
- Data changes are combined in every order, and one may be made twice if it's still on offer.
- Every pair is run, even after one has leaked, so the counts are complete.
- Each viewer gets at most one leak. It's reduced from the first leaking pair with the fewest
  changes, and may end up showing another leak than that pair did. The starting world isn't reduced.
- When reducing leaves out a data change, a later one may be swapped for an offer that prints the same.
- The same check always gives the same report.
- A report for no viewers isn't clean.
- A panic in the developer's code isn't an observation. It stops the check.
