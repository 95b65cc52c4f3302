# Notes

## Rules that must always hold
1. The two runs that I'm shown start out the same in everything that the viewer may know. They differ
   only by changes that I offered for her, and each is hidden from her, even after reducing.
2. A difference in a fact that I publish on purpose is never called a leak. That pair is discarded,
   and counted apart from the others.
3. A leak names the first step at which the viewer sees a difference.
4. If a data change or a variation shows in a reply, an error or a count that the viewer observes,
   before any published fact differs, I'm told, unless I asked for pairs to be set aside and its pair
   isn't hidden by that step. That includes anything that my client is sent in a standard error: two
   errors that the standard server sends differently are observed differently, and I don't have to
   spell out their texts.
5. The reduced pair really leaks, and has no step, data change or variation that I could drop.
6. A check that compared nothing never tells me that all is well.
7. When my step fails with a standard error, what only reaches my log is never called a leak. A reply,
   and a failure of any other type, is observed as it prints.
8. A pair that's set aside is never reported as a leak, and never keeps me from being told of
   another pair's leak.

## Other rules
- A change that only reorders a Map that the viewer may know, or flips a zero's sign, is hidden, and
  leaks if it shows.
- A change that turns what the viewer may know into a NaN isn't hidden.
- A replacement that prints as my action does is still run, and may leak.
- Data changes are combined in every order, and one may be made twice if it's still on offer.
- The order of a step's observations counts, and so does the order of published facts.
- An observation doesn't know whether its step is a read or a write. Two errors that are sent
  differently for either are observed differently, as in "retry after 1s unless it's a write".
- A 501, or a 505 or above, with no client message is observed with its public message, "it failed",
  though the server words it otherwise. If I set that very message, it's "in those words".
- Each viewer gets at most one leak. It's reduced from the first leaking pair with the fewest
  changes, and may end up showing another leak than that pair did. The starting world isn't reduced.
- A variation that only stops being hidden in a shorter pair doesn't fail the check, and reducing
  keeps what hides it.
- When reducing leaves out a data change, a later one may be swapped for another on offer that prints
  the same.
- The same check always gives the same report.
