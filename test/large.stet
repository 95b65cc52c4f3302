// Checks a service with many tenants and a long script, and one whose leak needs every action.

import telltale { Counts, Observation, Outcome, System }

// Each action is a deposit by one tenant. The audit flaw tells tenant 0 everyone's total, at the
// deposit with that number.
data Bank { balances: List<Int>, deposits: Int = 0, audit_at: Int? = none }

Bank is System {
  fn step(edit self, tenant: Int) -> Int {
    @balances[tenant] += 1
    @deposits += 1
    if @audit_at == @deposits { @balances.sum() } else { @balances[tenant] }
  }

  fn observe_step(
    self,
    viewer: Int,
    tenant: Int,
    outcome: Outcome<Int, Self.Failure>,
  ) -> List<Observation> {
    if tenant == viewer { [outcome.observation()] } else { [] }
  }

  fn observe_world(self, viewer: Int) -> List<Observation> {
    [:count("balance", @balances[viewer])]
  }

  fn may_know(self, viewer: Int) -> Int { @balances[viewer] }

  fn hidden_changes(self, viewer: Int) -> List<Int> {
    List.filled_by(@balances.size, tenant => tenant).filter(tenant => tenant != viewer)
  }

  fn apply(edit self, tenant: Int) { @balances[tenant] += 1 }
}

fn main() {
  sound = Bank { balances: List.filled(51, 0) }
  report = telltale.check(sound, [0], List.filled_by(2_000, step => step % 51))
  report.require_clean()
  if report.findings[0].counts != Counts { same: 50 + 50 * 50 } { panic("wrong counts") }

  // This is the slow case for reducing, since each of the first 1,000 actions has to stay.
  flawed = Bank { balances: [0, 0], audit_at: 1_000 }
  :leak(leak) = telltale.check(flawed, [0], List.filled(100_000, 0)).findings[0].verdict else {
    panic("the leak was missed")
  }

  if leak.step != 1_000 or leak.script.size != 1_000 { panic("the leak wasn't reduced") }
}
