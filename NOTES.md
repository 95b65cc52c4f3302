# Notes

## Open questions about the spec
- **Is a pair discarded if it leaks first, and differs in a published fact only later?** We say no.
  A sealed bid that shows before the auction closes is a leak, though the close would have published
  it. The pair that's reported ends at the leak, so it differs in no published fact. If the fact and
  the observations first differ at the same step, the pair is discarded.
- **Can a hidden change alter the script?** We say no. Both worlds run the same actions, and only
  their starting data differs. What another customer is going to send can be kept in that data.
- **What if a "hidden" change alters what the viewer may know?** We take it for the developer's
  mistake, and the check fails and names the change. If it also alters a fact that's published at the
  start, the pair is just discarded, since a viewer may know what's published.
- **What if the world isn't `==` to itself, as when it holds a NaN?** We then can't tell whether a
  change did anything, so we call the verdict inconclusive where it would have been "no leak". Leaks
  are still reported. The developer can give the world its own `==`. If the NaN is in what a viewer
  may know, none of her pairs is run and her verdict is inconclusive, until `may_know` returns its bits.
- **Does "identical in everything the viewer may know" mean `==`?** We say yes, since code has no
  other test. So a change that only reorders a Map that she may know, or flips a zero's sign, counts
  as hidden, and is a leak if it shows. The alternative is to have `may_know` return text.
- **Should the package compare the parts of an error that don't print?** We say no, since the
  developer supplies the observations. But `outcome.observation()` then misses a 403 in place of a 404,
  and the README only warns of it. The alternative is to have her spell out every failure's text.

## Rules that must always hold
1. The two worlds that I'm shown start out the same in everything that the viewer may know.
2. A difference in a fact that I publish on purpose is never called a leak. That pair is discarded,
   and counted apart from the others.
3. A leak names the first step at which the viewer sees a difference.
4. If one of my hidden changes shows in a reply, an error or a count, I'm told.
5. The reduced pair really leaks, and has no action or change that I could leave out.
6. A check that compared nothing never tells me that all is well.

## Other rules
- The order of a step's observations counts, and so does the order of published facts.
- Changes are combined in every order, and one may be made twice if it's still on offer.
- Every pair is run, even after one has leaked, so the counts are complete.
- Each viewer gets at most one leak. It's reduced from the first leaking pair with the fewest
  changes, and may end up showing another leak than that pair did. The starting world isn't reduced.
- When reducing leaves out a change, a later one may be swapped for an offer that prints the same.
- The same check always gives the same report.
- A report for no viewers isn't clean.
- A panic in the developer's code isn't an observation. It stops the check.
