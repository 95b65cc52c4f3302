import telltale { Counts, NotClean, NotHidden, Observation, Outcome, Report, System }
import ./lockers { Action, Flaw, Lockers, Tenant }

const busy_day: List<Action> = [
  :store(:bo),
  :look(:ann),
  :look(:bo),
  :store(:bo),
  :clear_cache,
  :store(:cy),
  :store(:bo),
]

test "sound lockers are clean for every viewer" {
  report = telltale.check(Lockers {}, Tenant.all, busy_day)
  expect report.is_clean()
  expect report.findings.map(finding => finding.viewer) == [:ann, :bo, :cy]
  expect report.findings.all(finding => finding.counts == Counts { same: 6, unchanged: 2 })
}

test "every flaw is found" {
  report = telltale.check(Lockers { flaw: each(Flaw.all) }, [Tenant.bo], busy_day)
  expect not report.is_clean()
  expect report.findings[0].verdict is :leak(leak) and leak.changes == [:add(:ann)]
}

test "one viewer's leak spoils the report, and leaves the others' findings alone" {
  report = telltale.check(Lockers { flaw: :shared_cache }, Tenant.all, busy_day)
  expect not report.is_clean()
  expect report.findings.map(finding => finding.verdict is :no_leak) == [true, false, true]
}

test "one inconclusive viewer spoils the report, wherever she comes" {
  clean = telltale.check(Lockers {}, [Tenant.bo], busy_day).findings[0]
  inconclusive = telltale.check(Lockers {}, [Tenant.cy], [:publish_total], 1).findings[0]
  expect clean.verdict is :no_leak and inconclusive.verdict is :inconclusive(_)

  var report = Report { findings: [clean, clean] }
  expect report.is_clean()
  report.findings.insert(each(0..=2), inconclusive)
  expect not report.is_clean()
  expect report.require_clean() fails NotClean { .. }
}

test "discarded pairs are counted apart, and the rest still give a verdict" {
  start = Lockers { items: [1, 0, 0], is_total_public: true }
  report = telltale.check(start, [Tenant.bo], busy_day)
  expect report.is_clean()
  expect report.findings[0].counts == Counts { same: 2, discarded: 7, unchanged: 3 }
}

test "discarding every pair isn't a pass" {
  report = telltale.check(Lockers {}, [Tenant.bo], [:publish_total], max_changes: 1)
  expect not report.is_clean()
  expect report.findings[0].verdict is :inconclusive(:all_discarded)
  expect report.findings[0].counts == Counts { discarded: 2 }
}

test "checking no viewer isn't a pass" {
  expect not telltale.check(Lockers {}, List<Tenant>(), busy_day).is_clean()
}

// A description with mistakes in it. It can't fail, and has only the members that it must.
data Careless { known: Int = 0, offers: List<Int> }

Careless is System {
  fn step(edit self, _action: Int) -> Text { "done" }

  fn observe_step(
    self,
    _viewer: Text,
    _action: Int,
    outcome: Outcome<Text, Self.Failure>,
  ) -> List<Observation> {
    [outcome.observation()]
  }

  fn may_know(self, _viewer: Text) -> Int { @known / 10 }
  fn hidden_changes(self, _viewer: Text) -> List<Int> { @offers }
  fn apply(edit self, change: Int) { @known += change }
}

test "having no change to try isn't a pass" {
  report = telltale.check(Careless { offers: [] }, ["bo"], [1], max_changes: Int.max_value())
  expect report.findings[0].verdict is :inconclusive(:no_changes) and not report.is_clean()
}

test "observing nothing isn't a pass" {
  report = telltale.check(Careless { offers: [1] }, ["bo"], [])
  expect report.findings[0].verdict is :inconclusive(:nothing_observed) and not report.is_clean()
  expect telltale.check(Careless { offers: [1] }, ["bo"], [1]).is_clean()
}

test "a change to what the viewer may know is refused, even if it takes two" {
  expect telltale.check(Careless { offers: [1, 10] }, ["bo"], [1]) fails NotHidden {
    viewer: "bo",
    change: "10",
  }

  expect telltale.check(Careless { offers: [1, 6] }, ["bo"], [1]) fails NotHidden {
    viewer: "bo",
    change: "6, then 6",
  }
}

test "a change to what the viewer may know is refused, however many come before it" {
  expect telltale.check(Careless { offers: [2] }, ["bo"], [1], max_changes: 4).is_clean()
  expect telltale.check(Careless { offers: [2] }, ["bo"], [1], max_changes: 5) fails NotHidden {
    viewer: "bo",
    change: "2, then 2, then 2, then 2, then 2",
  }
}

test "a change that does nothing isn't a pass" {
  finding = telltale.check(Careless { offers: [0] }, ["bo"], [1]).findings[0]
  expect finding.verdict is :inconclusive(:no_changes) and finding.counts == Counts { unchanged: 2 }
}

test "undoing a discarded change isn't a pass" {
  finding = telltale.check(Lockers { is_total_public: true }, [Tenant.bo], busy_day).findings[0]
  expect finding.verdict is :inconclusive(:all_discarded)
  expect finding.counts == Counts { discarded: 6, unchanged: 2 }
}

// Each action adds to the viewer's stock, and 0 asks about it. If she's nearly out, she's told how
// much another shop has.
data Shop { stock: Int = 0, others_stock: Int = 0 }

Shop is System {
  fn step(edit self, added: Int) -> Int {
    @stock += added
    if added == 0 and 0 <= @stock <= 1 { @others_stock } else { 0 }
  }

  fn observe_step(
    self,
    _viewer: Text,
    _added: Int,
    outcome: Outcome<Int, Self.Failure>,
  ) -> List<Observation> {
    [outcome.observation()]
  }

  fn may_know(self, _viewer: Text) -> Int { @stock }
  fn hidden_changes(self, _viewer: Text) -> List<Int> { [1] }
  fn apply(edit self, more: Int) { @others_stock += more }
}

// Reducing in cubic time would exceed a test's limit on steps. `set_time_limit` would lift that.
test "a leak after 1,000 deliveries and 1,000 sales is reduced within a test's limit" {
  script = List.filled(1_000, 1) + List.filled(1_000, -1) + [0]
  report = telltale.check(Shop {}, ["bo"], script)
  expect report.findings[0].verdict is :leak(leak) and leak.script == [0]
}
