// A generic claim is proved at a sample type, whose == is exact, and at the types that this
// folder's programs give it. This one has the claims proved at a system of floats too, where ==
// says that 0.0 is -0.0, and that a NaN isn't itself.

import telltale { Observation, Outcome, System, Variation }

data Floats { known: F64, hidden: F64, offers: List<F64> }

Floats is System {
  fn step(edit self, action: F64) -> F64 { action / @hidden }

  fn observe_step(
    self,
    _viewer: F64,
    _action: F64,
    outcome: Outcome<F64, Self.Failure>,
  ) -> List<Observation> {
    [outcome.observation()]
  }

  fn may_know(self, _viewer: F64) -> F64 { @known }
  fn hidden_changes(self, _viewer: F64) -> List<F64> { @offers }

  // Each change alters what's on offer next, and may alter what's known.
  fn apply(edit self, change: F64) {
    if @offers.pop() is some(last) { @known = last }
    @hidden = change
  }

  fn variations(viewer: F64, action: F64) -> List<Variation<F64>> {
    if action == viewer { [] } else { [:left_out, :replaced(-action)] }
  }
}

// Without a main, this file would take the sample type's place, and not be proved beside it.
fn main() {
  start = Floats { known: 0.0, hidden: 0.0, offers: [0.0, -0.0] }
  report = telltale.check(start, [0.0], [1.0])
  :leak(leak) = report.findings[0].verdict else panic("the sign of a hidden zero was missed")
  if leak.step != 1 { panic("the leak is at the wrong step") }

  // Citing a promise has it proved for every value of these types.
  proof telltale.clean_means_compared(start, [0.0], [1.0], 2)

  // This one is cited for the same reason, though nothing here needs it.
  proof telltale.leak_ends_its_script(leak)

  // So is this, since here a pair can be set aside for making a NaN.
  proof telltale.setting_aside_hides_no_leak(start, [0.0], [1.0], 2)
}
