# Reviews

## 2027-01-08, at c83f1f8
I found three bugs. Two are in how a standard error is observed, and one is slowness. I found none in setting pairs aside, in the counts or in a reduced leak.

**What I tried.** I had a real server/http server send 1,495 standard errors (13 statuses, 23 causes, and several waits and client messages), and compared its responses with `error_observation`. From callers of my own, I tried pairs that are set aside beside leaks and published facts, an empty script, replies that nearly print alike, nested scripts of 100,000 actions, many variations in one pair, and the gaps below. In a copy, the prover refused three planted slips: no test of published facts after a step, no test of step 0, and no observation of a failed step. The 119 tests pass. I didn't run the gate.

### Bugs
In 1 and 2, the script is "home", which replies "welcome", and then "private". That fails with the first error in the original world, and with the second after the one hidden change. The viewer observes both steps by `outcome.observation()`. The responses are those of a route that fails with the error, under `http.serve` with `http.json_errors`.

**1. "No leak", though the client is sent different responses.**

| First error | Second error | What the client is sent |
|-|-|-|
| `error.new(507, "no room")` | `error.new_with_cause(507, "no room", :full)` | Only the second has `retry-after: 1` |
| `error.new(409, "in use")` | `error.new_with_cause(409, "in use", :key_conflict)` | Only the second has an `x-key-conflict` header |

- Right answer: a leak at "private". NOTES.md's rule 7 says that I'm told if anything that my client is sent changes, and README.md lists "its Retry-After, if one is sent". Its list leaves out `x-key-conflict`, but says that the observation "holds just what a client is sent". That header would tell one tenant that another has used an idempotency key.
- What it did: `no leak (pairs: 1 same, 0 leaked, 0 discarded, 0 unchanged)` for each.
- Also observed alike, but sent with and without a Retry-After: a 507 with and without the cause `:too_large`, and a 503 with and without the cause `:unknown`, if both have the same client message.

**2. A leak, though the client is sent the same response.**
- Input: `error.new(429, "slow down")`, and the same through `error.with_retry_after(…, 1s)`.
- Right answer: no leak. Both are sent with `retry-after: 1` and the same body, and README.md says that errors that agree in what's sent are observed alike.
- What it did: `LEAK at step 1`, showing `429, message "slow down"` against `429, message "slow down", retry after 1s`. The same two 503s are also sent alike and observed differently.

**3. One pair with many variations takes minutes.**
- Input: `compare` on a long log with all of the other customer's actions left out. The world is one Int, and a step adds to it. The script alternates 0 and 1, and each even step has a `:left_out`, listed in order.
- Right answer: `:same` within seconds, since it's two runs of the script. README.md gives no limit or cost for this.
- What it did: an optimized build gave `:same` after 2 s for 100,000 actions, 46 s for 400,000, and 5 min 24 s for 1,000,000.

### For the owner to decide
README.md or NOTES.md allows each of these. I saw each happen, and each could hurt a user.
1. **A report can be clean though the worlds never differed.** Ann isn't signed in, so her one edit is refused. Leaving it out, before Bo asks for a suggestion, gives `no leak (pairs: 1 same, …)` on a service that does leak her edits. A data change that does nothing would be `unchanged`, and inconclusive.
2. **A leak that only shows in pairs that are set aside gives a clean report.** Ann's edit of a shared page also puts private text in Bo's suggestions. With one harmless variation before it, the report is `no leak (pairs: 1 same, …, 2 set aside)`.
3. **Sharing a page after editing it is called a leak, even with `:set_aside`.** Ann edits a private page, Ann shares it, and Bo reads it. Leaving out the edit gives `LEAK at step 3`, though the text is in Bo's `may_know` by then. A variation is only judged at its own step. This is close to the ticket's own story, and only `published` avoids it.
4. **A leak between two changed worlds is missed.** The number of bids is published, and a bug shows Bo the top bid. From a start with no bids, with a bid of 5, a bid of 9 and one harmless change on offer, it's `no leak (pairs: 2 same, 0 leaked, 10 discarded, …)`. `compare` of the worlds with 5 and with 9 gives a leak.
5. **A wrapped 403 and 404 look alike** to `outcome.observation()`. Both are `error "http(no such page)"`, with no warning.
6. **A 500's problems are called a leak,** though `http.coded_errors` sends the same response with and without them.
7. **Reducing is cubic if actions only go in one order.** I built two numbered runs that can only lose their first actions, in turns. It took 3 s for 1,001 actions, 22 s for 2,001, and 3 min 10 s for 4,001.
8. **A viewer whose pairs are all set aside is inconclusive,** as NOTES.md's first question says. That seems right to me.

## 2027-01-08, a second review, at 416cf38
I found three more bugs. Each takes minutes where seconds would do, and the first also leaves its leak unreduced. I found no new wrong verdict or count. The code hasn't changed since the review above, so its three bugs are still open.

**What I tried,** mostly from projects that got the package by `stet add`. These found nothing:
- `check` against a model of my own, on 200,000 random systems of a kind that the proofs leave out. Their state is a Set's order and a float that may be -0 or a NaN. With limits of 1 to 4, and with pairs set aside and not, the counts and failures agreed. Each of the 58,217 leaks was real, and needed all of its steps and variations.
- 11,520 standard errors sent by a real server, under `http.json_errors` and `http.coded_errors`. They had long and odd field names, subjects, log tags, `join`, `as_partly_done` and `as_unavailable`, in pairs. None was sent differently and observed alike.
- Both of README.md's examples, worlds that hold a `Frozen` and a `Table`, a reply of 1,000,000 items, a failure of 1 MB, one viewer given twice, and the largest `max_changes` with nothing on offer.

### Bugs
The times are from `stet build`. In each, Bo is the viewer, observes the replies to her own actions, and may know nothing.

**1. A long script isn't reduced at all if the system takes turns among workers.**
- Input: the world is the next worker's number and a secret, both 0. Each request goes to the next of 32 workers, in a ring. Worker 0 replies with the secret, and the others with 0. The one data change adds 1 to the secret. The script is 100,000 requests by Ann and then one by Bo, and `check` has its defaults.
- Right answer: a short leak, within seconds. Bo's request leaks by itself, so none of Ann's has to stay. SPEC.md promises "a reduced pair of runs", and README.md says that they're "cut down to the actions that matter".
- What it did: `LEAK at step 100001`, with every action kept, after 3 min 39 s. That does meet NOTES.md's rule 5, since Ann's requests can only go 32 at a time.
- It's common with small rings too. I tried 100 scripts of 1,000 to 1,990 requests, with the secret on the worker that Bo reaches. Over 90% of the script was kept in 12 of them with 3 workers, 16 with 4, 53 with 8, and 79 with 16.

**2. A leak that needs many data changes takes cubic time.**
- Input: a shared quota of n notes. The world is Ann's count, which starts at 0, and the one data change, "extra note", adds 1 and is always on offer. The script is one request by Bo, which replies "full" if the count is at least n, and otherwise "ok". `max_changes` is n, so there are just n pairs.
- Right answer: a leak with all n changes, within seconds. With a quota of 2,001, the same 2,000 pairs give "no leak" in 0.04 s. README.md gives a cost of n × n for reducing actions, and none for data changes.
- What it did: it reported the leak after 4 s for n = 500, 35 s for 1,000, and 4 min 35 s for 2,000.

**3. Many variations of one action take quadratic time at the default limit.**
- Input: the script is "Ann sets her PIN to 0" and "Bo asks", and both reply "ok". Ann's action has n variations, which replace the PIN with each of 0 to n - 1. No data change is offered.
- Right answer: "no leak" in under a second. A pair has at most one variation at a step, so limits of 1 and 2 both run the same n pairs.
- What it did: with `max_changes` of 1, n = 500,000 took 0.14 s. With 2, it gave the same report after 4 min 29 s. It took 8 s for 100,000, and 40 s for 200,000. This isn't the earlier review's bug 3, since no pair here has more than one variation.

### For the owner to decide
These aren't in the list above. I saw each happen, and each could hurt a user.
1. **A standard error in a reply hides a 403 from a 404.** A step may return its error, or a list of them as a batch request would. `error.forbidden("no such page")` and `error.not_found("no such page")` are then both observed as `reply "no such page"`, and a 500 shows the words that are for the log. README.md says that a reply is observed as it prints, but only warns of failures.
2. **A misspelled viewer gets "no leak".** With viewers as texts, "bo" has a leak, and "Bo" gets `no leak (pairs: 6 same, …)` though she's sent no reply. A count of her own notes in `observe_world`, which is always 0, is enough to say that she observed something.
3. **A narrow published fact hides a wider leak after it.** Closing an auction publishes only whether anything was bid, and the next action shows Bo the amount. With a bid and a harmless change on offer, it's `no leak (pairs: 2 same, 0 leaked, 4 discarded, …)`. README.md's advice to publish no more than you mean to doesn't help.
4. **A leak is lost if a shorter script panics.** "read" panics unless "open" came first. The script "open", "read" runs, and `compare` says that it leaks at step 2. `check` stops with that panic, and shows neither the leak nor the script that it was trying.
5. **The test line that README.md recommends may not show the leak.** When `expect ….require_clean() succeeds` fails, `stet test` prints the report on one line, with `\n` and `\"` in it. It cuts a long one at about 400 characters, and names a file for the whole value. With ten viewers and a leak for the last, every verdict that's shown is "no leak".
6. **A 4xx's problems are called a leak too,** as a 500's are in the earlier gap 6. Neither `http.json_errors` nor `http.coded_errors` sent the problem that I set by `error.with_problems`.
