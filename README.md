# telltale
Finds out what one customer of your system can tell about another's data or actions. It runs your system twice with only what's hidden changed, and compares the replies, errors and counts that a viewer gets. If they differ, it returns the two runs, cut down to the actions that matter, and the hidden change that showed through.

Add it to a Stet project with `stet add PATH/TO/THIS/FOLDER acme/telltale`, where `acme` is any scope that you like. It needs no grants.

## An example
Each customer's invoices are private, but their numbers come from one sequence.

```stet
import acme/telltale { Observation, Outcome, System }

type Customer = ann | bo
type Request = bill(Customer) | total(Customer)
type Change = extra_invoice(Customer)
type Billing { invoices: List<Customer> = [] }

Billing is System {
  fn step(edit self, request: Request) -> Text {
    match request {
      :bill(customer) => {
        @invoices.push(customer)
        "invoice {@invoices.size}"
      }
      :total(customer) => "{@invoices.count(owner => owner == customer)} invoices"
    }
  }

  fn observe_step(
    self,
    viewer: Customer,
    request: Request,
    outcome: Outcome<Text, Self.Failure>,
  ) -> List<Observation> {
    is_hers = request == :bill(viewer) or request == :total(viewer)
    if is_hers { [outcome.observation()] } else { [] }
  }

  fn may_know(self, viewer: Customer) -> Int { @invoices.count(owner => owner == viewer) }

  fn hidden_changes(self, viewer: Customer) -> List<Change> {
    Customer.all.filter(other => other != viewer).map(Change.extra_invoice)
  }

  fn apply(edit self, change: Change) {
    match change {
      :extra_invoice(customer) => @invoices.push(customer)
    }
  }
}

fn main() {
  script: List<Request> = [:bill(:ann), :total(:bo), :bill(:bo), :total(:ann)]
  Console.print("{telltale.check(Billing {}, [Customer.bo], script)}")
}
```
```text
bo: LEAK at step 1 (pairs: 0 same, 2 leaked, 0 discarded, 0 unchanged)
  hidden change: extra_invoice(ann)
  0. at the start
  1. bill(bo)
       original: reply "invoice 1"
       changed:  reply "invoice 2"
```
In a test, write `expect telltale.check(start, viewers, script).require_clean() succeeds`. If that fails, it prints the leaks first, then the inconclusive findings and then the rest, each group in the viewers' order. demo/ wraps a service that knows nothing of this package, and has errors, counts and a published fact.

## What you supply
A *world* is a value that holds all of your system's state, and its type has a line for `System`. The types of viewers, actions and changes are yours, and have to be printable.

| Member | What it does |
|-|-|
| `step(action)` | Carries out an action. It may fail, and the script then goes on. Reducing leaves actions out, so it should refuse one that makes no sense, and not panic. |
| `observe_step(viewer, action, outcome)` | Lists what the viewer sees of that step, each as `:reply(text)`, `:error(text)` or `:count(name, value)`. |
| `observe_world(viewer)` | Optional. Lists what she can see at any time. It's read at the start and after each step. |
| `may_know(viewer)` | Returns everything in the world that she may know, as any type that has `==`. That overlooks a Map's or a Set's order and a zero's sign, and never holds of a NaN. So return a list if she may know the order, and a float's `bits()`. |
| `published(viewer)` | Optional. Lists the facts that she's told on purpose, as texts. It's read at the start and after each step. |
| `hidden_changes(viewer)` | Lists the ways to vary the data that's hidden from her in this world. |
| `apply(change)` | Makes one of those changes. |
| `variations(viewer, action)` | Optional. Lists the ways to vary an action that's hidden from her. It has no `self`, since the list depends on nothing else. |

The members can't reach the outside world, so each run repeats exactly. If your system uses ports, keep their providers in the world. A world needs `==` too, and you can write your own if a part of it has none, or may be a NaN. tests/ports.tests shows both.

## Varying what others do
Caches, rate limits and suggestions can give away what another customer did. So list an action's *variations*, each `:left_out` or `:replaced(action)`. This tracker suggests anyone's last search.

```stet
import acme/telltale { Observation, Outcome, System, Variation }

type Customer = ann | bo
type Request = search(Customer, Text) | suggest(Customer)
type Tracker { last_search: Text = "" }

Tracker is System {
  fn step(edit self, request: Request) -> Text {
    :search(_, word) = request else return @last_search
    @last_search = word
    "ok"
  }

  fn observe_step(
    self,
    viewer: Customer,
    request: Request,
    outcome: Outcome<Text, Self.Failure>,
  ) -> List<Observation> {
    match request {
      :search(sender, _) | :suggest(sender) if sender == viewer => [outcome.observation()]
      else => []
    }
  }

  // Only other customers' searches are varied.
  fn variations(viewer: Customer, request: Request) -> List<Variation<Request>> {
    match request {
      :search(sender, _) if sender != viewer => [:left_out, :replaced(:search(sender, "cats"))]
      else => []
    }
  }

  // This world has nothing that she may know, and no data to change.
  fn may_know(self, _viewer: Customer) -> Int { 0 }
  fn hidden_changes(self, _viewer: Customer) -> List<Int> { [] }
  fn apply(edit self, _change: Int) {}
}

fn main() {
  script: List<Request> = [:search(:ann, "pay"), :search(:ann, "layoffs"), :suggest(:bo)]
  Console.print("{telltale.check(Tracker {}, [Customer.bo], script)}")
}
```
```text
bo: LEAK at step 2 (pairs: 2 same, 6 leaked, 0 discarded, 0 unchanged)
  hidden change: leaving out step 1
  0. at the start
  1. search(ann, "layoffs")
       varied:   left out
  2. suggest(bo)
       original: reply "layoffs"
       changed:  reply ""
```
**Varying an action that the viewer herself makes gives a false leak.** She sees that her own reply is missing or different, and the package can't tell whose action it was. So look at the sender, as above.

The original world runs your script as written. The changed world gets its data changes at the start, and runs each variation at its action's step. Where an action is left out, the step keeps its number, nothing happens, and the viewer gets only `observe_world`.

A variation has to be hidden. From the changed world just before its step, your action and the variation have to lead to the same `may_know`. That isn't asked if the pair leaked before that step, or is discarded at or before it.

## Setting aside pairs that aren't hidden
A pair that isn't hidden fails the whole check, since that's usually a mistake in what you offered. But sometimes you can't tell in advance. Say that you offer to leave out each of Ann's edits, and one is to a page that she shares with Bo. To still learn about her private pages, ask for such pairs to be *set aside*:

```stet
report = telltale.check(start, viewers, script, when_not_hidden: :set_aside)
```
```text
bo: no leak (pairs: 2 same, 0 leaked, 0 discarded, 0 unchanged, 3 set aside)
```
The same pairs are tried, in the same order. Each one that would have failed the check is counted in `counts.set_aside`, whether its data or a variation is to blame, and that number is printed unless it's 0. A pair's data changes are judged together, so two that cancel out aren't set aside.

A viewer's verdict goes by her other pairs, so the report can be clean however many were set aside. But if all of hers were, nothing was compared, and it's `:inconclusive(:no_changes)`.

**A bug that lets Ann alter what Bo may know is set aside too.** So if you know how many to expect, have your test check the count.

## Observing errors
If your step fails with std's `error.Error`, `outcome.observation()` is one `:error` that holds what a client is sent. **It follows Stet's standard server,** `http.serve` with its default `http.json_errors`, when a handler fails with that error before it has changed anything:
- its status, its client code, its public message and a 4xx's field. A 5xx that was given only a code has that as its message;
- its Retry-After. A 429 or a 503 gets 1 second unless you set a wait, and so does a 507 whose cause is `:full` or `:too_large`. There's none if the cause is `:unknown`, and none for a write if a store, a peer or a child process timed out or was gone;
- `x-key-conflict`, for the cause `:key_conflict` at any status, and a 409's `x-already-done`;
- the headers that the server leaves out when it refuses another site or host.

It also holds what that server doesn't send, but your own responses may:
- its problems, in order, each with its field, kind and reason;
- the sentence that `error.with_sentence` set, with its values in order, whatever the status;
- a 4xx's attachments, in order, each with its name and bytes.

So a 403 in place of a 404 is a leak, and what only reaches your log isn't. The text begins with the status and leaves out what's empty, as in `429, message "slow down", retry after 1s`.

**You must observe any header of your own yourself,** in `observe_step`. The same goes for what another `errors` function adds, such as the code that `http.coded_errors` makes from a cause, and for what the server alters once a handler has changed something, such as `x-partly-done`.

A reply, and a failure of any other type, is observed as it prints. **That includes a failure that only wraps a standard error, or that may be one of several types.** There a 403 prints like a 404, and a 500 prints the words that are for your log. So take the error out, and give it to `telltale.error_observation`, which makes the same observation as above:

```stet
// The step fails with `type Refusal = closed | http(error.Error)`.
match outcome {
  :failed(:http(e)) => [telltale.error_observation(e)]
  else => [outcome.observation()]
}
```
If it `fails error.Error | Busy`, the pattern is `:failed(error.Error(e))`. A distinct or refined type over `error.Error` needs this call too.

If code of yours calls `observation()` and is generic in the failure, it has to ask for `F: telltale.Observable` in place of `F: Shown`. Every type that prints meets that.

## What you get
`check(start, viewers, script, max_changes = 2, when_not_hidden = :fail_check)` pairs the run from `start` with each run that up to `max_changes` hidden changes lead to. A data change is one, and so is a variation at one step. Each set of variations, with at most one at a step, is tried once with each sequence of data changes that the limit allows. So n changes make up to about n × n pairs for each viewer. Those with fewer changes come first. Ties go change by change, with data changes before variations, which go by step and then as you list them.

It fails with `NotHidden` if a change alters what the viewer may know, unless you ask for `:set_aside`. Otherwise its report has a finding for each viewer, with one of three verdicts:

- `:leak(leak)` has the data `changes`, the reduced `script`, its `variations`, the first `step` at which the observations differ, and the `original` and `changed` runs. Step 0 is the start, and step n is the reduced script's nth action.
- `:no_leak` means that no pair leaked, and that at least one was the same to the end, with something observed at or after the step where it really differs.
- `:inconclusive(gap)` means that no change did anything, every changed world was discarded, the viewer observed nothing, or nothing once the runs differed, or either the world or what she may know isn't `==` to itself. The gap describes the pairs that weren't set aside.

A finding also has `counts` of the pairs that were `same`, `leaked`, `discarded`, `unchanged` and `set_aside`. A pair is discarded at the first step where a published fact differs, unless it has leaked before then. So a broad fact can hide a leak, and it's best to publish no more than you mean to.

A pair *really differs* from the start if its worlds aren't `==`, and otherwise from the first action that's left out, or replaced by one that prints differently. It's unchanged if it looks the same and never really differs. If your action at a varied step would leave a NaN in what she may know, the pair stops there, and is in none of the counts. It isn't set aside, and her verdict is inconclusive unless another pair leaks.

`compare(original, changed, viewer, script, variations = [])` runs one pair of your own, such as a leak that you've mended. `run(start, viewer, script, variations = [])` records what a viewer sees of one world. Give them a leak's `variations`, or your own in any order, as in `[VariedStep { step: 1, variation: :left_out }]`. They panic if one isn't at a step of the script, or two share a step.

A clean report covers only your script, your changes and what you observe. It says nothing of timing, and changed worlds are compared with `start` and not with each other.

## How far a leak is reduced
No single step, data change or variation can be dropped from a leak. Reducing also drops **up to 32 steps together, if they're in a row or their actions print alike.** So if your system takes turns among up to 32 workers, whole turns of needless requests go. Of actions that print alike, it tries the last ones.

That isn't always the shortest script. Needless steps may stay:
- if more than 32 have to go together, as in a larger ring;
- if they print differently, and a step that has to stay lies among them;
- if more than 128 steps are left. So that a long leak doesn't take many times longer, it may get just one pass from its end, which stops trying runs once 128 steps in a row have had to stay. Actions that print alike are still tried.

Reducing takes about n × n steps if n actions or n data changes have to stay, or if n actions can only go one at a time. It can take more if they only go in one order. Looking for steps that go together adds about 4,000 runs of a long reduced script, and at most one more for each of its actions.

## What's proved
These are proved for any system in which `==` means identical, and for one system of floats, in test/floats.stet. Other systems with floats, Maps, Sets or an `==` of their own are only tested.

**A leak**
- Its two worlds start equal in `may_know`, and the second is the first with the reported data changes made.
- Each of its variations is one that you list for that viewer and that step's action, and is hidden from her at its step of the reduced run.
- Its step is the first at which the viewer's observations differ, and its script ends there. No published fact differs in its runs, which hold exactly the observations that your members list.
- Its actions are from your script, in their order.
- Each of its data changes is on offer when it's made. Going by how they print, they're from the first pair that leaked, in their order.
- Dropping any one step, along with its variation, loses the leak. So does dropping any one variation, or any one data change, unless a later one is then no longer on offer.

**A check**

A viewer's *pairs* are all those with up to `max_changes` of the changes that you offer for her.
- If her `may_know` isn't `==` to itself in `start`, she has no pairs, her counts are 0, and her verdict is inconclusive.
- The check fails with `NotHidden` exactly if some viewer has a pair that isn't hidden, and you didn't ask for `:set_aside`.
- Otherwise it has a finding for each viewer, in order. Each of her pairs is counted once, under the way that it ended, unless a NaN stopped it.
- If you ask, just the pairs that aren't hidden are set aside. If you don't, none is.
- Her verdict is a leak exactly if one of her pairs leaks, however many others are set aside.
- Otherwise it's `:no_leak` exactly if a pair was the same, she observed something once that pair really differed, a NaN stopped no pair, and `start` is `==` to itself. An inconclusive verdict names the gap that applies.
- A report is clean exactly if it has viewers and all have `:no_leak`, and `require_clean` fails unless it is.

**One pair**
- `compare` only calls a pair the same or leaked if it starts equal in `may_know`, and each variation that it ran was hidden.
- It calls a pair leaked exactly if the observations differ at a step, and up to and including that step, every change was hidden and no published fact differed.
- It calls a pair not hidden exactly if its data changes alter `may_know` at the start, or a variation does at its own step. The exceptions are a pair that has ended sooner or is discarded at that step, and a `may_know` that wouldn't have been `==` to itself anyway.
- It discards a pair only at the first step where a published fact differs, with no leak before it. It calls a pair the same only if nothing differed, and then counts the viewer's observations rightly.

**Where the proofs stop**
- They can't tell whether `may_know`, your observations and your changes describe your system.
- A clean report doesn't show that your changes did anything that matters. Leaving out an action counts as really differing even if your system refuses that action, so that the two worlds stay equal.
- A pair isn't compared past the step where it's discarded or set aside. A leak that only shows at or after that step is missed, and the report can be clean.
- `may_know` is only compared at the start and at a varied step. If Ann edits a private page and later shares it with Bo, varying the edit is called a leak once he reads it, unless you list the shared text in `published`.
- They suppose that your members return, and only cover a check that returns or fails. They don't say that it ends, that it never panics, or how long it takes.

## What's only tested
- The printed report, the order of `require_clean`'s failure, and which viewer and changes a `NotHidden` names.
- `Outcome.observation` and `error_observation`. tests/sent.tests tries them on drawn standard errors, and tests/served.tests compares them with what the standard server sends, for every cause and source.
- That a leak's variations are in the order of their steps, and are some of the first leaking pair's.
- The defaults: `max_changes = 2`, `when_not_hidden = :fail_check`, and no facts, observations or variations for the optional members.
- A check of 2,550 pairs, and the reducing of a script of 100,000 actions, in test/large.stet. test/large_varied.stet does both with variations, for 125,752 pairs, and sets aside 93,875 in another check.
- That steps are dropped together. tests/ring.tests tries every ring of up to 32 workers, and 100,000 requests in the largest. reduce.stet proves that no run of up to 32 items can go from a reduced list of up to 128, but no claim says that of a leak's steps.
- The reducing of a leak that needs 2,000 data changes, in tests/quota.tests.

tests/model.tests and tests/varied_model.tests also compare `check` and `compare` with plain models on random state machines, in case a claim shares a mistake with the code.
