// A site whose hidden change shows only in a standard error, for the tests of errors.

import error { Error }
import telltale { Observation, Outcome, System }

// The private page fails with the first error, and with the second after the hidden change.
pub type Site { first: Error, second: Error, is_changed: Bool = false }

pub fn Site.new(first: Error, second: Error) -> Site { Site { first, second } }

// An Error has no ==.
pub Site is Equal {
  fn equals(self, other: Site) -> Bool { @is_changed == other.is_changed }
}

pub Site is System {
  fn step(edit self, page: Text) -> Text fails Error {
    if page == "home" { return "welcome" }
    fail if @is_changed { @second } else { @first }
  }

  fn observe_step(
    self,
    _viewer: Text,
    _page: Text,
    outcome: Outcome<Text, Error>,
  ) -> List<Observation> {
    [outcome.observation()]
  }

  fn may_know(self, _viewer: Text) -> Int { 0 }

  fn hidden_changes(self, _viewer: Text) -> List<Text> { ["a page"] }
  fn apply(edit self, _change: Text) { @is_changed = true }
}
