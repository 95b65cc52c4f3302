// A standard error is observed as just what its client is sent.

import error { Error, Problem }
import telltale { Observable, Observation, Outcome, Report, System }

// The private page fails with the first error, and with the second after the hidden change.
type Site { first: Error, second: Error, is_changed: Bool = false }

// An Error has no ==.
Site is Equal {
  fn equals(self, other: Site) -> Bool { @is_changed == other.is_changed }
}

Site is System {
  fn step(edit self, page: Text) -> Text fails Error {
    if page == "home" { return "welcome" }
    fail if @is_changed { @second } else { @first }
  }

  fn observe_step(
    self,
    _viewer: Text,
    _page: Text,
    outcome: Outcome<Text, Error>,
  ) -> List<Observation> {
    [outcome.observation()]
  }

  fn may_know(self, _viewer: Text) -> Int { 0 }

  fn hidden_changes(self, _viewer: Text) -> List<Text> {
    if @is_changed { [] } else { ["a page"] }
  }

  fn apply(edit self, _change: Text) { @is_changed = true }
}

fn report_on(first: Error, second: Error) -> Report<Site> {
  telltale.check(Site { first, second }, ["bo"], ["home", "private"])
}

fn leaks_at_private(first: Error, second: Error) -> Bool {
  report_on(first, second).findings[0].verdict is :leak(leak)
    and leak.step == 1
    and leak.script == ["private"]
}

fn slow_down(status: u16, wait: Duration) -> Error {
  error.with_retry_after(error.new(status, "slow down"), wait)
}

fn bad_form(problems: List<Problem>) -> Error {
  error.with_problems(error.bad_request("bad form"), problems)
}

fn held(status: u16, byte: u8) -> Error { error.with_attachment(error.new(status), "Held", [byte]) }

test "a 403 in place of a 404 is a leak, and the report shows both" {
  (missing, forbidden) = (error.not_found("no such page"), error.forbidden("no such page"))
  expect leaks_at_private(missing, forbidden)

  text = "{report_on(missing, forbidden)}"
  expect text.contains(`original: error "404`) and text.contains(`changed:  error "403`)
}

test "another code is a leak" {
  expect leaks_at_private(
    error.conflict("try another", code: "reserved"),
    error.conflict("try another", code: "taken"),
  )
}

test "a wait is a leak only if it alters the Retry-After that's sent" {
  expect leaks_at_private(slow_down(429, 5s), slow_down(429, 30s))
  expect report_on(slow_down(429, 5s), slow_down(429, 4.2s)).is_clean()
  expect report_on(slow_down(404, 5s), slow_down(404, 30s)).is_clean()
}

test "another problem, or another kind of problem, is a leak" {
  name = Problem { field: "name" }
  expect leaks_at_private(bad_form([name]), bad_form([name, Problem { field: "email" }]))
  expect leaks_at_private(
    bad_form([Problem { field: "name", kind: :missing }]),
    bad_form([Problem { field: "name", kind: :invalid }]),
  )
}

test "an attachment's bytes are a leak only in a 4xx" {
  expect leaks_at_private(held(409, 1), held(409, 2))
  expect report_on(held(500, 1), held(500, 2)).is_clean()
}

fn no_seats(status: u16, count: Int) -> Error {
  values: List<(Text, Text)> = [("count", "{count}")]
  error.with_sentence(error.new(status, "no seats"), `Only {count} are left.`, values)
}

test "a value in the caller's sentence is a leak whatever the status, and a log context isn't" {
  status: u16 = each(409, 429, 500)
  two_left = no_seats(status, 2)
  expect leaks_at_private(two_left, no_seats(status, 3))
  expect report_on(two_left, error.with_context(two_left, "another tenant holds one")).is_clean()
}

test "what only reaches the log is no leak" {
  (one, two) = (error.new(500, "shard 1 is down"), error.new(500, "shard 2 is down"))
  expect report_on(one, two).is_clean()
  expect leaks_at_private(one, error.with_client_message(two, "try later"))

  missing = error.not_found("no such page")
  expect report_on(missing, error.with_context(missing, "it is another tenant's")).is_clean()
}

test "a code isn't taken for the start of a message" {
  expect leaks_at_private(error.conflict("in use", code: "taken"), error.conflict("taken in use"))
}

fn observed<Failure: Observable>(take failure: Failure) -> Observation {
  Outcome<Text, Failure>.failed(failure).observation()
}

test "an error reads as its status, and then the parts that it has" {
  expect observed(error.not_found("no such page")) == :error(`404, message "no such page"`)
  expect observed(no_seats(409, 2))
    == :error(`409, message "no seats", sentence "Only {count} are left.", value "count" = "2"`)

  busy = error.with_retry_after(error.new(429, "slow down", code: "busy"), 4.2s)
  problems = [Problem { field: "name", kind: :missing, reason: "is needed" }, Problem { field: "" }]
  full = error.with_attachment(error.with_problems(busy, copy problems[..]), "Held", [1, 255])
  expect observed(error.with_attachment(full, "Bare", [])) == :error(
    `429, code "busy", message "slow down", retry after 5s, `
      + `problem "name" missing "is needed", problem invalid, `
      + `attachment "Held" 0x01ff, attachment "Bare"`
  )
}

data Busy { jobs: Int }
type Declined { card: Text }

Declined is Shown {
  fn text(self) -> LogLine { "{@card} was declined" }
}

test "a reply, and a failure of any other type, is observed as it prints" {
  missing = error.not_found("no such page")
  expect Outcome<Error, Busy>.replied(missing).observation() == :reply("no such page")
  expect observed(Busy { jobs: 2 }) == :error("Busy \{ jobs: 2 }")
  expect observed(Declined { card: "my card" }) == :error(`"my card" was declined`)
  expect observed(Box.of(missing)) == :error("no such page")
}
