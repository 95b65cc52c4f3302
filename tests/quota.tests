// A leak that needs many data changes. A test's limit on steps stops one that takes cubic time.

import telltale { Counts, Finding, Observation, Outcome, System }

// Ann and Bo share a quota of notes, and each change gives Ann one more.
data Quota { quota: Int, notes: Int = 0 }

Quota is System {
  fn step(edit self, _request: Text) -> Text {
    if @notes >= @quota { "full" } else { "ok" }
  }

  fn observe_step(
    self,
    _viewer: Text,
    _request: Text,
    outcome: Outcome<Text, Self.Failure>,
  ) -> List<Observation> {
    [outcome.observation()]
  }

  fn may_know(self, _viewer: Text) -> Int { 0 }
  fn hidden_changes(self, _viewer: Text) -> List<Int> { [1] }
  fn apply(edit self, more: Int) { @notes += more }
}

test "a leak that fills a quota keeps all of its changes" {
  finding = telltale.check(Quota { quota: 2_000 }, ["bo"], ["add"], 2_000).findings[0]
  expect finding.verdict is :leak(leak) and leak.step == 1 and leak.changes.size == 2_000
  expect finding.counts == Counts { same: 1_999, leaked: 1 }
}

test "one change too few for the quota is no leak" {
  report = telltale.check(Quota { quota: 2_000 }, ["bo"], ["add"], 1_999)
  expect report.is_clean() and report.findings[0].counts == Counts { same: 1_999 }
}
