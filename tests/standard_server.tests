// Checks observations against the responses of a real standard server. These tests ask the server
// itself, and know none of its rules.

import error { Cause, Error, Problem, Sentence, Source }
import telltale
import server/auth
import server/http { Anyone }
import server/scenarios { anonymous }
import server/verbs { Verbs }

with scenarios

const causes: List<Cause> = [
  :app,
  :request_check,
  :invalid,
  :duplicate("a"),
  :foreign_key("a"),
  :constraint("a"),
  :slow,
  :down,
  :unknown,
  :damaged,
  :full,
  :setting,
  :rejected,
  :stuck,
  :no_memory,
  :already_done,
  :key_conflict,
  :declined("a"),
  :stopped,
  :not_started,
  :cross_site,
  :wrong_host,
  :no_credentials,
  :malformed_credentials,
  :sign_in_refused("paced"),
  :exit(1),
  :missing,
  :denied,
  :unsupported,
  :too_large,
  :busy,
  :timed_out,
  :gone,
  :killed(9),
  :long_line(1),
  :not_runnable,
  :other,
]

const statuses: List<u16> = [
  400, 401, 403, 404, 405, 409, 413, 429, 500, 501, 502, 503, 504, 507, 599,
]

// Fails a read or a write of /n with the nth error.
fn serve(errors: [Error]) -> u8 {
  http.serve(
    "127.0.0.1",
    scenarios.port,
    http.Config {},
    auth.no_sign_in,
    http.json_errors,
    router => {
      router.read("GET /:at", (_: Anyone, at: Int) => refuse(errors[at]))
      router.write("POST /:at", (_: Anyone<http.NoLimit>, at: Int) => refuse(errors[at]))
    },
  ) catch _ {
    return 1
  }

  0
}

fn refuse(failure: Error) -> http.Response { fail failure }

// A whole response, but for the values that differ from one request to the next.
fn text_of(reply: scenarios.Reply) -> Text {
  headers = reply.header_text.lines().map(line => {
    (name, _) = line.cut(':')
    if name is "date" | "x-request-id" { name } else { line }
  })

  "{reply.status()} {headers.join(", ")} {reply.body}"
}

// Two errors have to be observed alike exactly if they agree in their responses, and in their
// public messages and problems, which are observed whether or not this server sends them.
fn expect_observed_as_sent(errors: [Error]) {
  scenarios.run(
    () => serve(errors),
    () => {
      var sent_by_seen = Map<Text, Text>(), seen_by_sent = Map<Text, Text>()
      for at, failure in errors {
        seen = "{telltale.error_observation(failure)}"
        responses = [text_of(anonymous().get("/{at}")), text_of(anonymous().post("/{at}", ""))]
        problems = failure.problems().map(problem => (problem.field, "{problem.reason}"))
        sent = "{responses} {failure.public_message()} {problems}"
        expect sent_by_seen.get_or_insert(seen, sent) == sent
        expect seen_by_sent.get_or_insert(sent, seen) == seen
      }
    },
  )
}

test "an error's cause, source and wait are observed just where they alter a response" {
  status = each(statuses)
  var errors = List<Error>()
  for cause in causes {
    for source in Source.all {
      failure = error.with_source(error.from_cause(status, "why", cause), source)
      errors.extend([failure, error.with_retry_after(failure, 5s)])
    }
  }

  expect_observed_as_sent(errors)
}

test "whether it may have been done is observed just where that alters a response" {
  var errors = List<Error>()
  for cause in causes {
    failure = error.with_client_message(error.failed("why", cause, :peer), "sorry")
    for passed_on in [failure, failure.as_partly_done(), failure.as_unavailable()] {
      for wait in [0s, 1s, 5s] { errors.push(error.with_retry_after(passed_on, wait)) }
    }
  }

  expect_observed_as_sent(errors)
}

test "its reason, code, client message and field are observed just where they alter a response" {
  status = each(statuses)
  words: List<Sentence> = ["", "taken", "name: taken"]
  var errors = List<Error>()
  for cause in [Cause.app, :key_conflict, :unknown, :cross_site] {
    for reason in words {
      for code in words[..2] {
        failure = error.with_source(error.from_cause(status, reason, cause, code), :listener)
        errors.extend([
          failure,
          failure.as_partly_done(),
          failure.as_unavailable(),
          error.with_client_message(failure, ""),
          error.with_client_message(failure, "it failed"),
          error.with_client_message(failure, "it can't be done now"),
          error.with_field(failure, "name"),
          error.with_problems(failure, [Problem { field: "name" }]),
          error.with_problems(failure, [Problem { field: "name", reason: "taken" }]),
          error.with_code(failure, "taken"),
          error.with_context(failure, "for the log"),
        ])
      }
    }
  }

  expect_observed_as_sent(errors)
}
