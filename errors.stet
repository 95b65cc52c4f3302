// How a failure is observed.

part of telltale

import codec
import error
import json

// Every failure that can be printed meets this, with no line of its own. Code that's generic in a
// failure asks for it in place of Shown, which alone can't tell a standard error from the rest.
pub trait Observable: Shown { internal observed(self) -> Observation uses nothing }

error.Error is Observable {
  fn observed(self) -> Observation { error_observation(self) }
}

every other type is Observable {
  fn observed(self) -> Observation { :error("{self}") }
}

// What a viewer observes of a standard error, as in `409, code "taken", message "in use"`. That's
// what the standard server sends her, and then the parts that only your own responses would.
// Outcome.observation calls this for you, unless the error is wrapped or is one of several types.
pub fn error_observation(failure: error.Error) -> Observation {
  var parts = describe_response(failure)
  parts.append(describe_unsent_parts(failure))
  :error(parts.join(", "))
}

// The parts of an error that are meant for a client, though the standard server doesn't send them.
fn describe_unsent_parts(failure: error.Error) -> List<Text> {
  var parts = List<Text>()
  for problem in failure.problems() {
    parts.push("problem{quoted(problem.field)} {problem.kind}{quoted("{problem.reason}")}")
  }

  if failure.sentence() is some((sentence, values)) {
    parts.push("sentence{quoted(sentence)}")
    for (name, value) in values { parts.push("value {json.quote(name)} = {json.quote(value)}") }
  }

  // A 5xx's attachments aren't meant for a client.
  if failure.status < 500 {
    for (name, bytes) in failure.attachments() {
      value = if bytes.is_empty() { "" } else { " 0x{codec.hex(bytes)}" }
      parts.push("attachment{quoted(name)}{value}")
    }
  }

  parts
}

// A space and the text, or nothing if it's empty. The quotes keep it from passing for other parts.
fn quoted(text: Str) -> Text {
  if text.is_empty() { "" } else { " {json.quote(text)}" }
}
