# telltale
Finds out what one customer of your system can tell about another's data. It runs your system twice with only hidden data changed, and compares the replies, errors and counts that a viewer gets. If they differ, it returns the two runs, cut down to the actions that matter, and the hidden change that showed through.

Add it to a Stet project with `stet add PATH/TO/THIS/FOLDER acme/telltale`, where `acme` is any scope that you like. It needs no grants.

## An example
Each customer's invoices are private, but their numbers come from one sequence.

```stet
import acme/telltale { Observation, Outcome, System }

type Customer = ann | bo
type Request = bill(Customer) | total(Customer)
type Change = extra_invoice(Customer)
type Billing { invoices: List<Customer> = [] }

Billing is System {
  fn step(edit self, request: Request) -> Text {
    match request {
      :bill(customer) => {
        @invoices.push(customer)
        "invoice {@invoices.size}"
      }
      :total(customer) => "{@invoices.count(owner => owner == customer)} invoices"
    }
  }

  fn observe_step(
    self,
    viewer: Customer,
    request: Request,
    outcome: Outcome<Text, Self.Failure>,
  ) -> List<Observation> {
    is_hers = request == :bill(viewer) or request == :total(viewer)
    if is_hers { [outcome.observation()] } else { [] }
  }

  fn may_know(self, viewer: Customer) -> Int { @invoices.count(owner => owner == viewer) }

  fn hidden_changes(self, viewer: Customer) -> List<Change> {
    Customer.all.filter(other => other != viewer).map(Change.extra_invoice)
  }

  fn apply(edit self, change: Change) {
    match change {
      :extra_invoice(customer) => @invoices.push(customer)
    }
  }
}

fn main() {
  script: List<Request> = [:bill(:ann), :total(:bo), :bill(:bo), :total(:ann)]
  Console.print("{telltale.check(Billing {}, [Customer.bo], script)}")
}
```
```text
bo: LEAK at step 1 (pairs: 0 same, 2 leaked, 0 discarded, 0 unchanged)
  hidden change: extra_invoice(ann)
  0. at the start
  1. bill(bo)
       original: reply "invoice 1"
       changed:  reply "invoice 2"
```
In a test, write `expect telltale.check(start, viewers, script).require_clean() succeeds`, which prints the report if it fails. demo/ wraps a service that knows nothing of this package, and has errors, counts and a published fact.

## What you supply
A *world* is a value that holds all of your system's state, and its type has a line for `System`. The types of viewers, actions and changes are yours, and have to be printable.

| Member | What it does |
|-|-|
| `step(action)` | Carries out an action. It may fail, and the script then goes on. Reducing leaves actions out, so it should refuse one that makes no sense, and not panic. |
| `observe_step(viewer, action, outcome)` | Lists what the viewer sees of that step, each as `:reply(text)`, `:error(text)` or `:count(name, value)`. |
| `observe_world(viewer)` | Optional. Lists what she can see at any time. It's read at the start and after each step. |
| `may_know(viewer)` | Returns everything in the world that she may know, as any type that has `==`. That overlooks a Map's or a Set's order and a zero's sign, and never holds of a NaN. So return a list if she may know the order, and a float's `bits()`. |
| `published(viewer)` | Optional. Lists the facts that she's told on purpose, as texts. It's read at the start and after each step. |
| `hidden_changes(viewer)` | Lists the ways to vary what's hidden from her in this world. |
| `apply(change)` | Makes one of those changes. |

The members can't reach the outside world, so each run repeats exactly. If your system uses ports, keep their providers in the world. A world needs `==` too, and you can write your own if a part of it has none, or may be a NaN. tests/ports.tests shows both, and how to vary what another customer is going to send.

## Observing errors
If your step fails with std's `error.Error`, `outcome.observation()` is one `:error` that holds just what a client is sent:
- its status, its client code and its public message;
- its Retry-After, if one is sent;
- its problems, in order, each with its field, kind and reason;
- the sentence that `error.with_sentence` set, with its values in order, whatever the status;
- a 4xx's attachments, in order, each with its name and bytes.

Two errors are observed alike exactly if they agree in all of these. So a 403 in place of a 404 is a leak, and what only reaches your log isn't. The text begins with the status and leaves out what's empty, as in `429, message "slow down", retry after 5s`.

A reply, and a failure of any other type, is observed as it prints. **That includes a failure that only wraps a standard error, or that may be one of several types.** There a 403 prints like a 404, and a 500 prints the words that are for your log. So take the error out, and give it to `telltale.error_observation`, which makes the same observation as above:

```stet
// The step fails with `type Refusal = closed | http(error.Error)`.
match outcome {
  :failed(:http(e)) => [telltale.error_observation(e)]
  else => [outcome.observation()]
}
```
If it `fails error.Error | Busy`, the pattern is `:failed(error.Error(e))`. A distinct or refined type over `error.Error` needs this call too.

If code of yours calls `observation()` and is generic in the failure, it has to ask for `F: telltale.Observable` in place of `F: Shown`. Every type that prints meets that.

## What you get
`check(start, viewers, script, max_changes = 2)` pairs `start` with each world that up to `max_changes` hidden changes lead to. So n changes make about n × n pairs for each viewer. It fails with `NotHidden` if a change alters what the viewer may know. Otherwise its report has a finding for each viewer, with one of three verdicts:

- `:leak(leak)` has the `changes`, the reduced `script`, the first `step` at which the observations differ, and the `original` and `changed` runs. Step 0 is the start, and step n is the reduced script's nth action.
- `:no_leak` means that no pair leaked, and that at least one was really compared to the end.
- `:inconclusive(gap)` means that no change did anything, every changed world was discarded, the viewer observed nothing, or either the world or what she may know isn't `==` to itself.

A finding also has `counts` of the pairs that were `same`, `leaked`, `discarded` and `unchanged`. A pair is discarded at the first step where a published fact differs, unless it has leaked before then. So a broad fact can hide a leak, and it's best to publish no more than you mean to. A pair is unchanged if its changes did nothing, or undid each other.

`compare(original, changed, viewer, script)` runs one pair of your own, such as a leak that you've mended. `run(start, viewer, script)` records what a viewer sees of one world.

A clean report covers only your script, your changes and what you observe. It says nothing of timing, and changed worlds are compared with `start` and not with each other.

## What's proved
These are proved for a system of which the prover knows nothing but that its `==` is exact, and for the one in test/floats.stet, whose `==` isn't. Maps, Sets and an `==` of your own are only tested. The proofs cover the calls that return or fail, and suppose that your own members return, and don't panic or run forever.

**A leak**
- Its two worlds start equal in `may_know`, and the second is the first with the reported changes made.
- Its step is the first at which the viewer's observations differ, and its script ends there. No published fact differs in its runs, which hold exactly what she observes.
- Its actions are from your script, in their order. Its changes print as some of the first leaking pair's do, in their order, and each is the very one that's on offer when its turn comes.
- Leaving out any one of its actions loses the leak. So does leaving out any one change, unless a later one is then no longer on offer.

**A check**
- If a viewer's `may_know` isn't `==` to itself in `start`, her verdict is inconclusive and her counts are 0. What follows on failing, counts and verdicts is about the other viewers.
- It fails with `NotHidden` exactly if, for some viewer, up to `max_changes` offered changes alter `may_know` and leave the facts that are published at the start alone.
- Otherwise it has a finding for each viewer, in order. Each sequence of up to `max_changes` offered changes is counted once, as same, leaked, discarded or unchanged, by what `compare` says of it and whether its world is `==` to `start`.
- The verdict is a leak exactly if one of those sequences leaks. Otherwise it's `:no_leak` exactly if a pair was the same, the viewer observed something, and `start` is `==` to itself. An inconclusive verdict names the gap that applies.
- A report is clean exactly if it has viewers and all have `:no_leak`, and `require_clean` fails unless it is. So in a clean report, each viewer observed something, and a really different world looked the same to her at every step.

**One pair**
- `compare` never calls a pair the same or leaked unless it starts equal in `may_know`, and it misses no leak. It calls a pair not hidden only if it really differs in `may_know`.
- It discards a pair only at the first step where a published fact differs, with no leak before it. It calls a pair the same only if nothing differed, and then counts the viewer's observations rightly.

The proofs stop at what you supply. They can't tell whether `may_know`, your observations and your changes describe your system, or whether a change that makes a different world varies anything that matters. Nor do they say that a check ends, or how long it takes.

## What's only tested
- The printed report, and which viewer and changes a `NotHidden` names.
- `Outcome.observation` and `error_observation`. tests/sent.tests tries them on drawn standard errors.
- The defaults: `max_changes = 2`, and no facts or observations for the optional members.
- A check of 2,550 pairs, and the reducing of a script of 100,000 actions, in test/large.stet. Reducing takes about n × n steps if n actions have to stay, or can only go one at a time, and it can take more if they only go in one order.

tests/model.tests also compares `check` and `compare` with a plain model on random state machines, in case a claim shares a mistake with the code.
