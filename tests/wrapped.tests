// A standard error inside another failure, observed as the README says.

import error { Error, Problem }
import telltale { Observation, Outcome, System }
import ./helpers { leak_of, observed }
import ./site { Site }

type Refusal = closed | http(Error)

// A site with a shop that's closed, whose other failures are wrapped.
data Wrapper { site: Site }

Wrapper is System {
  fn step(edit self, page: Text) -> Text fails Refusal {
    if page == "shop" { fail :closed }
    @site.step(page) catch e { fail :http(e) }
  }

  fn observe_step(
    self,
    _viewer: Text,
    _page: Text,
    outcome: Outcome<Text, Refusal>,
  ) -> List<Observation> {
    match outcome {
      :failed(:http(e)) => [telltale.error_observation(e)]
      else => [outcome.observation()]
    }
  }

  fn may_know(self, viewer: Text) -> Int { @site.may_know(viewer) }
  fn hidden_changes(self, viewer: Text) -> List<Text> { @site.hidden_changes(viewer) }
  fn apply(edit self, change: Text) { @site.apply(change) }
}

test "a wrapped error leaks with the same observations as a bare one" {
  (busy, form, held) =
    (error.new(429, "slow down"), error.bad_request("bad form"), error.conflict())
  (name, email) = (Problem { field: "name" }, Problem { field: "email" })
  pairs = [
    (error.with_retry_after(busy, 5s), error.with_retry_after(busy, 30s)),
    (error.with_problems(form, [name]), error.with_problems(form, [name, email])),
    (error.with_attachment(held, "Held", [1]), error.with_attachment(held, "Held", [2])),
    (error.not_found("no such page"), error.forbidden("no such page")),
  ]

  (first, second) = pairs[each(0..4)]
  report = telltale.check(Wrapper { site: Site(first, second) }, ["bo"], ["home", "private"])
  leak = leak_of(report.findings[0])
  expect leak.step == 1 and leak.script == ["private"]
  expect leak.original.observations[1] == [observed(first)]
  expect leak.changed.observations[1] == [observed(second)]
}

test "the failure's other case is observed as it prints" {
  site = Site(error.not_found(), error.forbidden())
  expect telltale.run(Wrapper { site }, "bo", ["shop"]).observations[1] == [:error("closed")]
}

data Busy {}

// Its step may fail with either of two types.
data Queue {}

Queue is System {
  fn step(edit self, page: Text) -> Text fails Error | Busy {
    if page == "private" { fail error.forbidden("no such page") }
    fail Busy {}
  }

  // The viewer only says whether to take the error out.
  fn observe_step(
    self,
    unwraps: Bool,
    _page: Text,
    outcome: Outcome<Text, Self.Failure>,
  ) -> List<Observation> {
    match outcome {
      :failed(error.Error(e)) if unwraps => [telltale.error_observation(e)]
      else => [outcome.observation()]
    }
  }

  fn may_know(self, _viewer: Bool) -> Int { 0 }
  fn hidden_changes(self, _viewer: Bool) -> List<Int> { [] }
  fn apply(edit self, _change: Int) {}
}

test "one of several types is observed as it prints, unless the error is taken out" {
  expect telltale.run(Queue {}, false, ["private"]).observations[1] == [:error("no such page")]
  expect telltale.run(Queue {}, true, ["private", "home"]).observations
    == [[], [observed(error.forbidden("no such page"))], [:error("{Busy {}}")]]
}
