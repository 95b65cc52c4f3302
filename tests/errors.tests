// std's Error prints without its status, so `observation` alone can't tell a 403 from a 404.

import error
import telltale { Observation, Outcome, System }

data Site { has_private_page: Bool = false }

Site is System {
  fn step(edit self, page: Text) -> Text fails error.Error {
    if page == "home" { return "welcome" }
    fail error.new(if @has_private_page { 403 } else { 404 }, "you can't open that page")
  }

  fn observe_step(
    self,
    _viewer: Text,
    _page: Text,
    outcome: Outcome<Text, error.Error>,
  ) -> List<Observation> {
    if outcome is :failed(e) {
      return [:error("{e.status} {e.client_code()} {e.public_message()}")]
    }

    [outcome.observation()]
  }

  fn may_know(self, _viewer: Text) -> Int { 0 }
  fn hidden_changes(self, _viewer: Text) -> List<Bool> { [true] }
  fn apply(edit self, has_page: Bool) { @has_private_page = has_page }
}

test "a failure's observation is just what it prints" {
  outcome = Outcome<Text, error.Error>.failed(error.new(each(403, 404), "no"))
  expect outcome.observation() == :error("no")
}

test "a status leaks once it's observed as the README says" {
  report = telltale.check(Site {}, ["bo"], ["home", "private"])
  :leak(leak) = report.findings[0].verdict else panic("the leak was missed")
  expect leak.original.observations[1] == [:error("404  you can't open that page")]
  expect leak.changed.observations[1] == [:error("403  you can't open that page")]
}
