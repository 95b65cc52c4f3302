// Examples of how a standard error is observed: by what the standard server sends, and by its
// problems, sentence and attachments, but never by what only reaches the log.

import error { Cause, Error, Problem }
import telltale { Counts, Outcome, Report }
import ./helpers { observed }
import ./site { Site }

fn report_on(first: Error, second: Error) -> Report<Site> {
  telltale.check(Site(first, second), ["bo"], ["home", "private"])
}

fn leaks_at_private(first: Error, second: Error) -> Bool {
  report_on(first, second).findings[0].verdict is :leak(leak)
    and leak.step == 1
    and leak.script == ["private"]
}

fn slow_down(status: u16, wait: Duration) -> Error {
  error.with_retry_after(error.new(status, "slow down"), wait)
}

fn bad_form(problems: List<Problem>) -> Error {
  error.with_problems(error.bad_request("bad form"), problems)
}

fn held(status: u16, byte: u8) -> Error { error.with_attachment(error.new(status), "Held", [byte]) }

test "a 403 in place of a 404 is a leak, and the report shows both" {
  (missing, forbidden) = (error.not_found("no such page"), error.forbidden("no such page"))
  expect leaks_at_private(missing, forbidden)

  text = "{report_on(missing, forbidden)}"
  expect text.contains(`original: error "404`) and text.contains(`changed:  error "403`)
}

test "another code is a leak" {
  expect leaks_at_private(
    error.conflict("try another", code: "reserved"),
    error.conflict("try another", code: "taken"),
  )
}

test "a wait is a leak only if it alters the Retry-After that's sent" {
  expect leaks_at_private(slow_down(429, 5s), slow_down(429, 30s))
  expect report_on(slow_down(429, 5s), slow_down(429, 4.2s)).is_clean()
  expect report_on(slow_down(404, 5s), slow_down(404, 30s)).is_clean()
}

fn in_use(cause: Cause = :app) -> Error { error.new_with_cause(409, "in use", cause) }

fn sorry(status: u16, cause: Cause = :app) -> Error {
  error.with_client_message(error.new_with_cause(status, "it broke", cause), "sorry")
}

test "a cause that adds or removes a header is a leak" {
  (first, second) = each(
    (in_use(), in_use(:key_conflict)),
    (sorry(507), sorry(507, :full)),
    (sorry(507), sorry(507, :too_large)),
    (sorry(503), sorry(503, :unknown)),
  )
  expect leaks_at_private(first, second)
  expect report_on(first, second).findings[0].counts == Counts { leaked: 2 }
}

test "a wait or a cause that leaves the headers as they were is no leak" {
  (first, second) = each(
    (error.new(429, "slow down"), slow_down(429, 1s)),
    (sorry(503), error.with_retry_after(sorry(503), 1s)),
    (sorry(507, :full), error.with_retry_after(sorry(507), 1s)),
    (in_use(), in_use(:busy)),
  )
  report = report_on(first, second)
  expect report.is_clean() and report.findings[0].counts == Counts { same: 2 }
}

test "a header reads as it's sent" {
  expect observed(each(error.new(429, "slow down"), slow_down(429, 1s)))
    == :error(`429, message "slow down", retry after 1s`)
  expect observed(in_use(:key_conflict)) == :error(`409, message "in use", key conflict`)
}

test "only a 409 reads as already done" {
  expect observed(error.from_cause(409, "in use", :already_done))
    == :error(`409, message "in use", already done`)
  expect observed(error.from_cause(404, "in use", :already_done)) == :error(`404, message "in use"`)
}

test "a wait reads as not for a write, if a peer timed out" {
  expect observed(error.with_source(sorry(503, :timed_out), :peer))
    == :error(`503, message "sorry", retry after 1s unless it's a write`)
}

test "a 507's public message reads differently if it was set as the client message" {
  no_room = error.new(507, "no room")
  expect observed(no_room) == :error(`507, message "it failed"`)
  expect observed(error.with_client_message(no_room, "it failed"))
    == :error(`507, message "it failed" in those words`)
}

test "another problem, or another kind of problem, is a leak" {
  name = Problem { field: "name" }
  expect leaks_at_private(bad_form([name]), bad_form([name, Problem { field: "email" }]))
  expect leaks_at_private(
    bad_form([Problem { field: "name", kind: :missing }]),
    bad_form([Problem { field: "name", kind: :invalid }]),
  )
}

test "an attachment's bytes are a leak only in a 4xx" {
  expect leaks_at_private(held(409, 1), held(409, 2))
  expect report_on(held(500, 1), held(500, 2)).is_clean()
}

fn no_seats(status: u16, count: Int) -> Error {
  values: List<(Text, Text)> = [("count", "{count}")]
  error.with_sentence(error.new(status, "no seats"), `Only {count} are left.`, values)
}

test "a value in the caller's sentence is a leak whatever the status, and a log context isn't" {
  status: u16 = each(409, 429, 500)
  two_left = no_seats(status, 2)
  expect leaks_at_private(two_left, no_seats(status, 3))
  expect report_on(two_left, error.with_context(two_left, "another tenant holds one")).is_clean()
}

test "what only reaches the log is no leak" {
  (one, two) = (error.new(500, "shard 1 is down"), error.new(500, "shard 2 is down"))
  expect report_on(one, two).is_clean()
  expect leaks_at_private(one, error.with_client_message(two, "try later"))

  missing = error.not_found("no such page")
  expect report_on(missing, error.with_context(missing, "it is another tenant's")).is_clean()
}

test "a code isn't taken for the start of a message" {
  expect leaks_at_private(error.conflict("in use", code: "taken"), error.conflict("taken in use"))
}

test "an error reads as its status, and then the parts that it has" {
  expect observed(error.not_found("no such page")) == :error(`404, message "no such page"`)
  expect observed(no_seats(409, 2))
    == :error(`409, message "no seats", sentence "Only {count} are left.", value "count" = "2"`)

  busy = error.with_retry_after(error.new(429, "slow down", code: "busy"), 4.2s)
  problems = [Problem { field: "name", kind: :missing, reason: "is needed" }, Problem { field: "" }]
  full = error.with_attachment(error.with_problems(busy, copy problems[..]), "Held", [1, 255])
  expect observed(error.with_attachment(full, "Bare", [])) == :error(
    `429, code "busy", message "slow down", retry after 5s, `
      + `problem "name" missing "is needed", problem invalid, `
      + `attachment "Held" 0x01ff, attachment "Bare"`
  )
}

data Busy { jobs: Int }
type Declined { card: Text }

Declined is Shown {
  fn text(self) -> LogLine { "{@card} was declined" }
}

test "a reply, and a failure of any other type, is observed as it prints" {
  missing = error.not_found("no such page")
  expect Outcome<Error, Busy>.replied(missing).observation() == :reply("no such page")
  expect observed(Busy { jobs: 2 }) == :error("Busy \{ jobs: 2 }")
  expect observed(Declined { card: "my card" }) == :error(`"my card" was declined`)
  expect observed(Box.of(missing)) == :error("no such page")
}
