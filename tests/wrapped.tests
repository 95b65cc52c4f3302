// A standard error inside another failure, observed as the README says.

import error { Error, Problem }
import telltale { Observation, Outcome, System }

type Refusal = closed | http(Error)

// The private page fails with the first error, and with the second after the hidden change.
type Site { first: Error, second: Error, is_changed: Bool = false }

// An Error has no ==.
Site is Equal {
  fn equals(self, other: Site) -> Bool { @is_changed == other.is_changed }
}

Site is System {
  fn step(edit self, page: Text) -> Text fails Refusal {
    if page == "home" { return "welcome" }
    if page == "shop" { fail :closed }
    fail :http(if @is_changed { @second } else { @first })
  }

  fn observe_step(
    self,
    _viewer: Text,
    _page: Text,
    outcome: Outcome<Text, Refusal>,
  ) -> List<Observation> {
    match outcome {
      :failed(:http(e)) => [telltale.error_observation(e)]
      else => [outcome.observation()]
    }
  }

  fn may_know(self, _viewer: Text) -> Int { 0 }

  fn hidden_changes(self, _viewer: Text) -> List<Text> {
    if @is_changed { [] } else { ["a page"] }
  }

  fn apply(edit self, _change: Text) { @is_changed = true }
}

fn unwrapped(e: Error) -> Observation { Outcome<Text, Error>.failed(e).observation() }

test "a wrapped error leaks with the same observations as a bare one" {
  (busy, form, held) =
    (error.new(429, "slow down"), error.bad_request("bad form"), error.conflict())
  (name, email) = (Problem { field: "name" }, Problem { field: "email" })
  pairs = [
    (error.with_retry_after(busy, 5s), error.with_retry_after(busy, 30s)),
    (error.with_problems(form, [name]), error.with_problems(form, [name, email])),
    (error.with_attachment(held, "Held", [1]), error.with_attachment(held, "Held", [2])),
    (error.not_found("no such page"), error.forbidden("no such page")),
  ]

  (first, second) = pairs[each(0..4)]
  report = telltale.check(Site { first, second }, ["bo"], ["home", "private"])
  :leak(leak) = report.findings[0].verdict else panic("the leak was missed")
  expect leak.step == 1 and leak.script == ["private"]
  expect leak.original.observations[1] == [unwrapped(first)]
  expect leak.changed.observations[1] == [unwrapped(second)]
}

test "the failure's other case is observed as it prints" {
  site = Site { first: error.not_found(), second: error.forbidden() }
  expect telltale.run(site, "bo", ["shop"]).observations[1] == [:error("closed")]
}

data Busy {}

// Its step may fail with either of two types.
data Queue {}

Queue is System {
  fn step(edit self, page: Text) -> Text fails Error | Busy {
    if page == "private" { fail error.forbidden("no such page") }
    fail Busy {}
  }

  // The viewer only says whether to take the error out.
  fn observe_step(
    self,
    unwraps: Bool,
    _page: Text,
    outcome: Outcome<Text, Self.Failure>,
  ) -> List<Observation> {
    match outcome {
      :failed(error.Error(e)) if unwraps => [telltale.error_observation(e)]
      else => [outcome.observation()]
    }
  }

  fn may_know(self, _viewer: Bool) -> Int { 0 }
  fn hidden_changes(self, _viewer: Bool) -> List<Int> { [] }
  fn apply(edit self, _change: Int) {}
}

test "one of several types is observed as it prints, unless the error is taken out" {
  expect telltale.run(Queue {}, false, ["private"]).observations[1] == [:error("no such page")]
  expect telltale.run(Queue {}, true, ["private", "home"]).observations
    == [[], [unwrapped(error.forbidden("no such page"))], [:error("{Busy {}}")]]
}
