# telltale
telltale is a Stet package that finds out what one customer of your system can tell about another's data or actions. A service with many customers should look the same to each of them, whatever the others have stored or done. A shared counter, a cache or a different error can break that.

You give it a *script* of actions, a *viewer*, and some ways to change what's hidden from her. It runs the script in *pairs*, once as it is and once with hidden changes, and compares the replies, errors and counts that she gets. If they differ, that's a *leak*. You get the two runs, cut down to the actions that matter, and the change that showed through.

## Running a check
Add the package to a Stet project with `stet add PATH/TO/THIS/FOLDER acme/telltale`, where `acme` is any scope that you like. It needs no grants.

In this example, each customer's invoices are private, but their numbers come from one sequence. Save it as src/main.stet.

```stet
import acme/telltale { Observation, Outcome, System }

type Customer = ann | bo
type Request = bill(Customer) | total(Customer)
type Change = extra_invoice(Customer)
type Billing { invoices: List<Customer> = [] }

Billing is System {
  fn step(edit self, request: Request) -> Text {
    match request {
      :bill(customer) => {
        @invoices.push(customer)
        "invoice {@invoices.size}"
      }
      :total(customer) => "{@invoices.count(owner => owner == customer)} invoices"
    }
  }

  fn observe_step(
    self,
    viewer: Customer,
    request: Request,
    outcome: Outcome<Text, Self.Failure>,
  ) -> List<Observation> {
    is_hers = request == :bill(viewer) or request == :total(viewer)
    if is_hers { [outcome.observation()] } else { [] }
  }

  fn may_know(self, viewer: Customer) -> Int { @invoices.count(owner => owner == viewer) }

  fn hidden_changes(self, viewer: Customer) -> List<Change> {
    Customer.all.filter(other => other != viewer).map(Change.extra_invoice)
  }

  fn apply(edit self, change: Change) {
    match change {
      :extra_invoice(customer) => @invoices.push(customer)
    }
  }
}

fn main() {
  script: List<Request> = [:bill(:ann), :total(:bo), :bill(:bo), :total(:ann)]
  Console.print("{telltale.check(Billing {}, [Customer.bo], script)}")
}
```
Then `stet run src/main.stet` prints this report:

```text
bo: LEAK at step 1 (pairs: 0 same, 2 leaked, 0 discarded, 0 unchanged)
  hidden change: extra_invoice(ann)
  0. at the start
  1. bill(bo)
       original: reply "invoice 1"
       changed:  reply "invoice 2"
```
Bo can tell from her invoice's number that Ann has been billed. Only one of the script's four actions is needed to show that.

In a test, write `expect telltale.check(start, viewers, script).require_clean() succeeds`. If that fails, it prints the leaks first, then the inconclusive findings and then the rest, each group in the viewers' order.

For a larger example, run `stet run demo/main.stet` in this folder. It wraps a service that knows nothing of this package, and has errors, counts and a published fact.

## The three verdicts
A report has one finding for each viewer, and each finding has one of three verdicts.

- **`:leak(leak)`** means that she can tell two runs apart. The leak has the data `changes`, the reduced `script`, any `variations` of its actions, the first `step` at which her observations differ, and the `original` and `changed` runs. Step 0 is the start, and step n is the reduced script's nth action.
- **`:no_leak`** means that no pair leaked, and that the check did compare something. At least one pair looked the same to the end, though she observed something once its runs really differed.
- **`:inconclusive(gap)`** means that no pair leaked, but that this shows nothing, and the gap says why. It may be that no change did anything, that every changed run differed in a fact that you publish on purpose, or that she observed nothing, or nothing once the runs differed. Or your system's state or what she may know isn't `==` to itself, as when it holds a NaN.

A report is *clean* if it has viewers and each one's verdict is `:no_leak`. Read the [limits](#limits) before you rely on one.

## Describing your system
A *world* is a value that holds all of your system's state. Its type implements `System`, as `Billing` does above. The types of viewers, actions and changes are yours, and have to be printable.

| Member | What it does |
|-|-|
| `step(action)` | It carries out an action. It may fail, and the script then goes on. |
| `observe_step(viewer, action, outcome)` | It lists what the viewer sees of that step, each as `:reply(text)`, `:error(text)` or `:count(name, value)`. |
| `observe_world(viewer)` | It lists what she can see at any time, and is read at the start and after each step. It's optional. |
| `may_know(viewer)` | It returns everything in the world that she may know, as any type that has `==`. A change is *hidden* from her if it leaves this the same. |
| `published(viewer)` | It lists the facts that she's told on purpose, as texts, and is read at the start and after each step. It's optional. |
| `hidden_changes(viewer)` | It lists the *data changes*, which are the ways to change the data that's hidden from her in this world. |
| `apply(change)` | It makes one of those changes. |
| `variations(viewer, action)` | It lists the ways to [vary an action](#varying-what-others-do) that's hidden from her. It's optional, and has no `self`, since the list depends on nothing else. |

The members can't reach the outside world, so each run repeats exactly. If your system uses ports, keep their providers in the world. A world needs `==` too, and you can write your own if a part of it has none, or may be a NaN. tests/ports.tests shows both.

## Varying what others do
Caches, rate limits and suggestions can give away what another customer did. To check for that, list an action's *variations*, each of which is `:left_out` or `:replaced(action)`. This tracker suggests anyone's last search.

```stet
import acme/telltale { Observation, Outcome, System, Variation }

type Customer = ann | bo
type Request = search(Customer, Text) | suggest(Customer)
type Tracker { last_search: Text = "" }

Tracker is System {
  fn step(edit self, request: Request) -> Text {
    :search(_, word) = request else return @last_search
    @last_search = word
    "ok"
  }

  fn observe_step(
    self,
    viewer: Customer,
    request: Request,
    outcome: Outcome<Text, Self.Failure>,
  ) -> List<Observation> {
    match request {
      :search(sender, _) | :suggest(sender) if sender == viewer => [outcome.observation()]
      else => []
    }
  }

  // Only other customers' searches are varied.
  fn variations(viewer: Customer, request: Request) -> List<Variation<Request>> {
    match request {
      :search(sender, _) if sender != viewer => [:left_out, :replaced(:search(sender, "cats"))]
      else => []
    }
  }

  // This world has nothing that she may know, and no data to change.
  fn may_know(self, _viewer: Customer) -> Int { 0 }
  fn hidden_changes(self, _viewer: Customer) -> List<Int> { [] }
  fn apply(edit self, _change: Int) {}
}

fn main() {
  script: List<Request> = [:search(:ann, "pay"), :search(:ann, "layoffs"), :suggest(:bo)]
  Console.print("{telltale.check(Tracker {}, [Customer.bo], script)}")
}
```
```text
bo: LEAK at step 2 (pairs: 2 same, 6 leaked, 0 discarded, 0 unchanged)
  hidden change: leaving out step 1
  0. at the start
  1. search(ann, "layoffs")
       varied:   left out
  2. suggest(bo)
       original: reply "layoffs"
       changed:  reply ""
```
The original world runs your script as written. The changed world gets its data changes at the start, and runs each variation at its action's step. Where an action is left out, the step keeps its number, nothing happens, and the viewer gets only `observe_world`.

A variation has to be hidden. From the changed world just before its step, your action and the variation have to lead to the same `may_know`. That isn't asked if the pair leaked before that step, or if a published fact differs at or before it.

## Which pairs are run, and how they're counted
`check(start, viewers, script, max_changes = 2, when_not_hidden = :fail_check)` pairs the run from `start` with each run that up to `max_changes` hidden changes lead to. A data change counts as one, and so does a variation at one step. Each set of variations, with at most one at a step, is tried once with each sequence of data changes that the limit allows. Pairs with fewer changes come first. Ties go change by change, with data changes before variations, which go by step and then as you list them.

A finding's `counts` say how many of the viewer's pairs ended in each way.
- A pair has `leaked` if her observations differ.
- It's `discarded` at the first step where a published fact differs, unless it has leaked before that step.
- It's the `same` if it looks the same to the end, though it really differs.
- It's `unchanged` if it looks the same and never really differs.
- It's `set_aside` if it isn't hidden and you asked for that, as the next section explains.

A pair *really differs* from the start if its worlds aren't `==`. Otherwise it does so from the first action that's left out, or replaced by one that prints differently.

If your action at a varied step would leave a NaN in what she may know, the pair stops there, and is in none of the counts. It isn't set aside, and her verdict is inconclusive unless another pair leaks.

## Setting aside pairs that aren't hidden
If a change alters what the viewer may know, the whole check fails with `NotHidden`, which names the viewer and the pair's changes. That's usually a mistake in what you offered, but sometimes you can't tell in advance. Say that you offer to leave out each of Ann's edits, and one is to a page that she shares with Bo. To still learn about her private pages, ask for such pairs to be *set aside*:

```stet
report = telltale.check(start, viewers, script, when_not_hidden: :set_aside)
```
```text
bo: no leak (pairs: 2 same, 0 leaked, 0 discarded, 0 unchanged, 3 set aside)
```
The same pairs are tried, in the same order. Each one that would have failed the check is counted in `counts.set_aside`, whether its data or a variation is to blame, and that number is printed unless it's 0. A pair's data changes are judged together, so two that cancel out aren't set aside.

A viewer's verdict goes by her other pairs, so the report can be clean however many were set aside. But if all of hers were, nothing was compared, and it's `:inconclusive(:no_changes)`.

## Observing errors
If your step fails with std's `error.Error`, which is a *standard error*, `outcome.observation()` is one `:error` that holds all that's meant for a client. So a 403 in place of a 404 is a leak, and what only reaches your log isn't. The text begins with the status and leaves out what's empty, as in `429, message "slow down", retry after 1s`.

It holds what Stet's *standard server* sends when a handler fails with that error before it has changed anything. That server is `http.serve` with its default, `http.json_errors`.
- It sends the status, the client code, the public message and a 4xx's field. A 5xx that was given only a code has that as its message.
- It sends a Retry-After. A 429 or a 503 gets 1 second unless you set a wait, and so does a 507 whose cause is `:full` or `:too_large`. There's none if the cause is `:unknown`, and none for a write if a store, a peer or a child process timed out or was gone.
- It sends `x-key-conflict` for the cause `:key_conflict` at any status, and `x-already-done` for a 409 whose cause is `:already_done`.
- It leaves some headers out when it refuses another site or host.

The observation also holds three parts that the standard server doesn't send, but that your own responses may.
- It has the error's problems, in order, each with its field, kind and reason, whatever the status.
- It has the sentence that `error.with_sentence` set, with its values in order, whatever the status.
- It has a 4xx's attachments, in order, each with its name and bytes.

A reply, and a failure of any other type, is observed as it prints. If one has a standard error inside it, take the error out and give it to `telltale.error_observation`, which makes the same observation as above:

```stet
// The step fails with `type Refusal = closed | http(error.Error)`.
match outcome {
  :failed(:http(e)) => [telltale.error_observation(e)]
  else => [outcome.observation()]
}
```
If your step `fails error.Error | Busy`, the pattern is `:failed(error.Error(e))`. A distinct or refined type over `error.Error` needs this call too.

If code of yours calls `observation()` and is generic in the failure, it has to ask for `F: telltale.Observable` in place of `F: Shown`. Every type that prints meets that.

## Running one pair of your own
`compare(original, changed, viewer, script, variations = [])` runs one pair of your own, such as a leak that you've mended. `run(start, viewer, script, variations = [])` records what a viewer sees of one world. Give them a leak's `variations`, or your own in any order, as in `[VariedStep { step: 1, variation: :left_out }]`. They panic if one isn't at a step of the script, or two share a step.

## Limits
### A clean report can miss a leak
- **A check covers only your script, your changes and what you observe.** It says nothing of timing, and it can't tell whether `may_know`, your observations and your changes describe your system.
- **A misspelled viewer can get "no leak",** if she observes a count that never changes. She's sent no reply, but that count is enough to say that she observed something.
- **Your changes may have done nothing that matters.** Leaving out an action counts as really differing even if your system refuses that action, so that the two worlds stay equal.
- **Changed worlds are compared with `start`, and not with each other.** If an auction starts with no bids and publishes their number, a bid of 5 is never compared with a bid of 9. Use `compare` for that.
- **A pair isn't compared past the step where it's discarded or set aside.** A leak that only shows at or after that step is missed. So publish no more than you mean to, though even a narrow fact can hide a wider leak after it.
- **A bug that lets Ann alter what Bo may know is set aside too,** if you ask for pairs to be. If you know how many to expect, have your test check the count.
- **A standard error inside a reply hides a 403 from a 404.** So does one inside a failure that wraps it, or that may be one of several types. There the two print alike, and a 500 prints the words that are for your log. Give the error to `error_observation`.
- **Only the standard server's headers are observed for you.** Observe your own in `observe_step`. The same goes for what another `errors` function adds, such as the code that `http.coded_errors` makes from a cause, and for what the server alters once a handler has changed something, such as `x-partly-done`.

### A leak may not be a bug
- **Varying an action that the viewer herself makes gives a false leak.** She sees that her own reply is missing or different, and the package can't tell whose action it was. So look at the sender, as the tracker above does.
- **`may_know` is only compared at the start and at a varied step.** If Ann edits a private page and later shares it with Bo, varying the edit is called a leak once Bo reads it, even with pairs set aside. To avoid that, list the shared text in `published`.
- **`may_know` is compared by `==`.** That overlooks a Map's or a Set's order and a zero's sign, and never holds of a NaN. So return a list if she may know the order, and a float's `bits()`.
- **An error's problems, sentence and attachments can be called a leak** even if your server never sends them.

### A panic stops the check
A panic in your code isn't an observation. Reducing a leak runs shortened scripts, and **a panic on one of those stops the check too, and loses its leak.** So have `step` refuse an action that makes no sense, such as a read with no open before it.

### A leak isn't always the shortest
No single step, data change or variation can be dropped from a leak. Reducing also drops up to 32 steps together, if they're in a row or their actions print alike. Of actions that print alike, it tries the last ones. So if your system takes turns among up to 32 workers, whole turns of needless requests usually go.

- Needless steps may stay if more than 32 have to go together, as in a larger ring of workers.
- They may stay if they print differently, and a step that has to stay lies among them.
- They may stay if more than 128 steps are left. So that a long leak doesn't take many times longer, it may get just one pass from its end, which gives up once 128 steps in a row have had to stay. Actions that print alike are still tried.

### Some checks are slow
- With the default `max_changes`, n changes on offer make up to about n × n pairs for each viewer.
- Time is quadratic for one pair with very many variations. Leaving out every other action of 1,000,000 takes minutes.
- Time is also quadratic for very many variations of one action, unless `max_changes` is 1. Trying 500,000 of them takes minutes.
- Reducing takes about n × n steps if n actions or n data changes have to stay, or if n actions can only go one at a time. It can take cubic time if they only go in one order.
- Looking for steps that go together adds about 4,000 runs of a long reduced script, and at most one more for each of its actions.

## What's proved
Stet's prover has proved the statements below for any system in which `==` means identical, and for one system of floats, in test/floats.stet. Other systems with floats, Maps, Sets or an `==` of their own are only tested. The proofs suppose that your members return, and only cover a check that returns or fails. They don't say that it ends, that it never panics, or how long it takes. To read the claims themselves, start at terms/findings.stet.

**A leak**
- Its two worlds start equal in `may_know`, and the second is the first with the reported data changes made.
- Each of its variations is one that you list for that viewer and that step's action, and is hidden from her at its step of the reduced run.
- Its step is the first at which the viewer's observations differ, and its script ends there. No published fact differs in its runs, which hold exactly the observations that your members list.
- Its actions are from your script, in their order.
- Each of its data changes is on offer when it's made. Going by how they print, they're from the first pair that leaked, in their order.
- Dropping any one step, along with its variation, loses the leak. So does dropping any one variation, or any one data change, unless a later one is then no longer on offer.

**A check**

A viewer's *pairs* are all those with up to `max_changes` of the changes that you offer for her.
- If her `may_know` isn't `==` to itself in `start`, she has no pairs, her counts are 0, and her verdict is inconclusive.
- The check fails with `NotHidden` exactly if some viewer has a pair that isn't hidden, and you didn't ask for `:set_aside`.
- Otherwise it has a finding for each viewer, in order. Each of her pairs is counted once, under the way that it ended, unless a NaN stopped it.
- If you ask, just the pairs that aren't hidden are set aside. If you don't, none is.
- Her verdict is a leak exactly if one of her pairs leaks, however many others are set aside.
- Otherwise it's `:no_leak` exactly if a pair was the same, she observed something once that pair really differed, a NaN stopped no pair, and `start` is `==` to itself. An inconclusive verdict names the gap that applies.
- A report is clean exactly if it has viewers and all have `:no_leak`, and `require_clean` fails unless it is.

**One pair**
- `compare` only calls a pair the same or leaked if it starts equal in `may_know`, and each variation that it ran was hidden.
- It calls a pair leaked exactly if the observations differ at a step, and up to and including that step, every change was hidden and no published fact differed.
- It calls a pair not hidden exactly if its data changes alter `may_know` at the start, or a variation does at its own step. The exceptions are a pair that has ended sooner or is discarded at that step, and a `may_know` that wouldn't have been `==` to itself anyway.
- It discards a pair only at the first step where a published fact differs, with no leak before it. It calls a pair the same only if nothing differed, and then counts the viewer's observations rightly.

## What's only tested
- The printed report is only tested. So are the order of `require_clean`'s failure, and which viewer and changes a `NotHidden` names.
- How a reply or an error is observed is only tested. tests/error_model.tests tries drawn standard errors, and tests/standard_server.tests compares their observations with what the standard server sends, for every cause and source.
- Tests check that a leak's variations are in the order of their steps, and are some of the first leaking pair's.
- Tests check the defaults, which are `max_changes = 2`, `when_not_hidden = :fail_check`, and no facts, observations or variations for the optional members.
- Dropping steps together is only tested. tests/ring.tests tries every ring of up to 32 workers, and 100,000 requests in the largest. reduce.stet proves that a reduced list of up to 128 items can't lose up to 32 in a row, but no claim says that of a leak's steps.
- Speed is only tested. test/large.stet checks 2,550 pairs, and reduces a script of 100,000 actions. test/large_varied.stet does both with variations, for 125,752 pairs, and sets aside 93,875 in another check. tests/quota.tests reduces a leak that needs 2,000 data changes.

tests/model.tests and tests/varied_model.tests also compare `check` and `compare` with plain models on random state machines, in case a claim shares a mistake with the code.
