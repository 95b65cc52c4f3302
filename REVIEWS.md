# Reviews

## 2027-01-08, at c83f1f8
I found three bugs. Two are in how a standard error is observed, and one is slowness. I found none in setting pairs aside, in the counts or in a reduced leak.

**What I tried.** I had a real server/http server send 1,495 standard errors (13 statuses, 23 causes, and several waits and client messages), and compared its responses with `error_observation`. From callers of my own, I tried pairs that are set aside beside leaks and published facts, an empty script, replies that nearly print alike, nested scripts of 100,000 actions, many variations in one pair, and the gaps below. In a copy, the prover refused three planted slips: no test of published facts after a step, no test of step 0, and no observation of a failed step. The 119 tests pass. I didn't run the gate.

### Bugs
In 1 and 2, the script is "home", which replies "welcome", and then "private". That fails with the first error in the original world, and with the second after the one hidden change. The viewer observes both steps by `outcome.observation()`. The responses are those of a route that fails with the error, under `http.serve` with `http.json_errors`.

**1. "No leak", though the client is sent different responses.**

| First error | Second error | What the client is sent |
|-|-|-|
| `error.new(507, "no room")` | `error.new_with_cause(507, "no room", :full)` | Only the second has `retry-after: 1` |
| `error.new(409, "in use")` | `error.new_with_cause(409, "in use", :key_conflict)` | Only the second has an `x-key-conflict` header |

- Right answer: a leak at "private". NOTES.md's rule 7 says that I'm told if anything that my client is sent changes, and README.md lists "its Retry-After, if one is sent". Its list leaves out `x-key-conflict`, but says that the observation "holds just what a client is sent". That header would tell one tenant that another has used an idempotency key.
- What it did: `no leak (pairs: 1 same, 0 leaked, 0 discarded, 0 unchanged)` for each.
- Also observed alike, but sent with and without a Retry-After: a 507 with and without the cause `:too_large`, and a 503 with and without the cause `:unknown`, if both have the same client message.

**2. A leak, though the client is sent the same response.**
- Input: `error.new(429, "slow down")`, and the same through `error.with_retry_after(…, 1s)`.
- Right answer: no leak. Both are sent with `retry-after: 1` and the same body, and README.md says that errors that agree in what's sent are observed alike.
- What it did: `LEAK at step 1`, showing `429, message "slow down"` against `429, message "slow down", retry after 1s`. The same two 503s are also sent alike and observed differently.

**3. One pair with many variations takes minutes.**
- Input: `compare` on a long log with all of the other customer's actions left out. The world is one Int, and a step adds to it. The script alternates 0 and 1, and each even step has a `:left_out`, listed in order.
- Right answer: `:same` within seconds, since it's two runs of the script. README.md gives no limit or cost for this.
- What it did: an optimized build gave `:same` after 2 s for 100,000 actions, 46 s for 400,000, and 5 min 24 s for 1,000,000.

### For the owner to decide
README.md or NOTES.md allows each of these. I saw each happen, and each could hurt a user.
1. **A report can be clean though the worlds never differed.** Ann isn't signed in, so her one edit is refused. Leaving it out, before Bo asks for a suggestion, gives `no leak (pairs: 1 same, …)` on a service that does leak her edits. A data change that does nothing would be `unchanged`, and inconclusive.
2. **A leak that only shows in pairs that are set aside gives a clean report.** Ann's edit of a shared page also puts private text in Bo's suggestions. With one harmless variation before it, the report is `no leak (pairs: 1 same, …, 2 set aside)`.
3. **Sharing a page after editing it is called a leak, even with `:set_aside`.** Ann edits a private page, Ann shares it, and Bo reads it. Leaving out the edit gives `LEAK at step 3`, though the text is in Bo's `may_know` by then. A variation is only judged at its own step. This is close to the ticket's own story, and only `published` avoids it.
4. **A leak between two changed worlds is missed.** The number of bids is published, and a bug shows Bo the top bid. From a start with no bids, with a bid of 5, a bid of 9 and one harmless change on offer, it's `no leak (pairs: 2 same, 0 leaked, 10 discarded, …)`. `compare` of the worlds with 5 and with 9 gives a leak.
5. **A wrapped 403 and 404 look alike** to `outcome.observation()`. Both are `error "http(no such page)"`, with no warning.
6. **A 500's problems are called a leak,** though `http.coded_errors` sends the same response with and without them.
7. **Reducing is cubic if actions only go in one order.** I built two numbered runs that can only lose their first actions, in turns. It took 3 s for 1,001 actions, 22 s for 2,001, and 3 min 10 s for 4,001.
8. **A viewer whose pairs are all set aside is inconclusive,** as NOTES.md's first question says. That seems right to me.
