// What the standard server, `http.serve` with `http.json_errors`, sends for an error. A package
// that needs no grants can't import the server, so its rules are restated here, and
// tests/standard_server.tests checks them against the real one.

part of telltale

// What a client can tell from the response: its status, then its body, and then its headers.
fn describe_response(failure: error.Error) -> List<Text> {
  var parts: List<Text> = ["{failure.status}"]
  (code, field) = (failure.client_code(), error.field_of(failure))
  if not code.is_empty() { parts.push("code{quoted(code)}") }
  parts.push(describe_message(failure))
  if failure.status < 500 and not field.is_empty() { parts.push("field{quoted(field)}") }
  parts.append(describe_headers(failure))
  parts
}

fn describe_message(failure: error.Error) -> Text {
  message = "message{quoted(failure.public_message())}"
  if failure.status < 500 or is_for_a_stranger(failure) { return message }

  // A 5xx's reason is for the log, unless it's just the code, as when only a code was given.
  (code, client_message) = (failure.client_code(), "{failure.client_message() else ""}")
  has_only_code = not code.is_empty() and "{failure.reason}" == code and client_message.is_empty()
  if has_only_code and failure.had_no_effect() { return "message{quoted(code)}" }

  // With no client message, these have the public message "it failed" too. But the server then
  // sends a sentence of its own, so a client can tell the two apart.
  if failure.status is 501 | 505..=599 and client_message == "it failed" {
    return "{message} in those words"
  }

  message
}

// The headers in which two responses with one status and one code can differ.
fn describe_headers(failure: error.Error) -> List<Text> {
  // The server tells a stranger nothing about itself. She gets none of the headers below, nor the
  // Allow that every other 405 has, nor the x-request-id that every other 5xx has. Those two go
  // without saying otherwise, so it's their absence that has to be observed.
  if is_for_a_stranger(failure) {
    return match failure.status {
      405 => ["no allowed methods"]
      500..=599 => ["no request id"]
      else => []
    }
  }

  var headers = List<Text>()
  if sent_retry_after(failure) is some(seconds) {
    exception = if has_lost_an_answer(failure) { " unless it's a write" } else { "" }
    headers.push("retry after {seconds}s{exception}")
  }

  if failure.cause is :key_conflict { headers.push("key conflict") }
  if failure.cause is :already_done and failure.status == 409 { headers.push("already done") }
  headers
}

// The seconds in a read's Retry-After. There's none if the error's outcome is unknown.
fn sent_retry_after(failure: error.Error) -> Int? {
  if failure.cause is :unknown { return none }
  if failure.retry_after() is some(seconds) { return seconds }
  if failure.status == 429 or error.is_unavailable(failure.status, failure.cause) {
    1
  } else {
    none
  }
}

// Whether something that the handler called didn't answer. A write then isn't invited to retry.
fn has_lost_an_answer(failure: error.Error) -> Bool {
  failure.cause is :timed_out | :gone and failure.source is not :app and not is_servers_own(failure)
}

// Whether the server takes this for its refusal of a request from another site or for another host.
fn is_for_a_stranger(failure: error.Error) -> Bool {
  failure.cause is :cross_site | :wrong_host and is_servers_own(failure)
}

fn is_servers_own(failure: error.Error) -> Bool {
  failure.source is :listener or (failure.source is :system and failure.status >= 500)
}
