// What the tests of several systems share.

import telltale { Finding, Leak, Observable, Observation, Outcome, System }

pub fn leak_of<World: System>(finding: Finding<World>) -> Leak<World> {
  :leak(leak) = finding.verdict else panic("the leak was missed")
  leak
}

// What a viewer observes of a step that fails with this.
pub fn observed<Failure: Observable>(take failure: Failure) -> Observation {
  Outcome<Text, Failure>.failed(failure).observation()
}
