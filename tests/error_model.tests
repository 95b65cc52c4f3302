// Checks observations against a model of an error's parts, including those that the standard server
// doesn't send. Two errors have to be observed alike exactly if those parts agree. These tests draw
// the errors, and know nothing of how an observation is laid out.

import error { Error, Problem, ProblemKind, Sentence }
import ./helpers { observed }

// All that a client may be shown, by the standard server or by the developer's own responses.
data VisibleParts {
  status: u16,
  code: Text,
  message: Text,
  field: Text,
  retry_after: Int?,
  problems: List<Problem>,
  sentence: (Text, List<(Text, Text)>)?,
  attachments: List<(Text, List<u8>)>,
}

// These errors have no cause or source of their own. standard_server.tests covers those that do.
fn visible_parts(e: Error) -> VisibleParts {
  VisibleParts {
    status: e.status,
    code: e.client_code(),
    message: if sends_its_reason(e) { e.client_code() } else { e.public_message() },
    field: if 400 <= e.status <= 499 { error.field_of(e) } else { "" },
    retry_after: if e.status is 429 | 503 { e.retry_after() else 1 } else { e.retry_after() },
    problems: e.problems(),
    sentence: e.sentence(),
    attachments: if 400 <= e.status <= 499 { copy e.attachments() } else { [] },
  }
}

// A 5xx that was given only a code has that as its reason, and the server sends it.
fn sends_its_reason(e: Error) -> Bool {
  e.status >= 500
    and e.had_no_effect()
    and "{e.reason}" is "taken" | "reserved"
    and "{e.client_message() else ""}" == ""
}

fn text_of(e: Error) -> Text {
  :error(text) = observed(e) else panic("an error was observed as something else")
  text
}

fn is_judged_rightly(a: Error, b: Error) -> Bool {
  (observed(a) == observed(b)) == (visible_parts(a) == visible_parts(b))
}

// These are on both sides of each rule that goes by the status.
const statuses: List<u16> = [400, 403, 404, 429, 499, 500, 502, 503, 507]

type Code = taken | reserved

// One thing that goes into an error.
type Edit =
  | reason(Text)
  | code(Code)
  | field(Text)
  | problem(field: Text, kind: ProblemKind, reason: Text)
  | attachment(name: Text, bytes: List<u8>)
  | sentence(values: List<(Text, Text)>)
  | empty_sentence(values: List<(Text, Text)>)
  | wait(ms: u16)
  | client_message
  | no_client_message
  | partly_done

fn sentence(text: Str) -> Sentence {
  if text.is_empty() { "" } else { error.any_text("{text}") }
}

fn error_with(status: u16, edits: [Edit]) -> Error {
  var reason: Sentence = "", code: Sentence = ""
  for step in edits {
    if step is :reason(text) { reason = sentence(text) }
    if step is :code(word) { code = "{word}" }
  }

  var e = error.new(status, reason, code)
  for step in edits {
    e = match step {
      :reason(_) | :code(_) => e
      :field(name) => error.with_field(e, name)
      :problem(field, kind, why) => {
        error.with_problems(e, e.problems() + [Problem { field, kind, reason: sentence(why) }])
      }
      :attachment(name, bytes) => error.with_attachment(e, name, bytes)
      :sentence(values) => error.with_sentence(e, `Only {count} are left.`, values)
      :empty_sentence(values) => error.with_sentence(e, "", values)
      :wait(ms) => error.with_retry_after(e, Duration.from_ms(ms))
      :client_message => error.with_client_message(e, "try later")
      :no_client_message => error.with_client_message(e, "")
      :partly_done => e.as_partly_done()
    }
  }

  e
}

test "errors that nearly agree are told apart exactly if a part differs" (edits: List<Edit>) {
  for status in statuses {
    e = error_with(status, edits)
    expect text_of(e).starts_with("{e.status}")
    expect is_judged_rightly(e, error_with(status + 1, edits))
    expect is_judged_rightly(e, error_with(status, edits.reversed()))
    for at in 0..edits.size {
      expect is_judged_rightly(e, error_with(status, edits[..at] + edits[at + 1..]))
    }
  }
}

test "each part of a problem or an attachment counts, even if the rest is empty" {
  var edits = List<Edit>()
  for name in ["", "a", "01", "invalid"] {
    for kind in ProblemKind.all {
      for reason in ["", "a", "invalid"] { edits.push(:problem(name, kind, reason)) }
    }

    for bytes in ["", "a", "\u{1}", "\u{0}\u{1}", "\u{1}\u{1}", "\u{11}"] {
      edits.push(:attachment(name, copy bytes.bytes))
    }

    // Neither of these is UTF-8.
    edits.extend([:attachment(name, [0xfe]), :attachment(name, [0xff])])
  }

  for a in edits {
    for b in edits {
      expect is_judged_rightly(error_with(400, [a]), error_with(400, [b]))
      expect is_judged_rightly(error_with(400, [a, b]), error_with(400, [b, a]))
    }
  }
}

test "a sentence counts, and so does each value's name, text and place, even if the rest is empty" {
  values: List<(Text, Text)> = [("", ""), ("a", ""), ("", "a"), ("a", `", value "" = "a`)]
  var lists: List<List<(Text, Text)>> = [[]]
  for first in values {
    lists.push([first])
    for second in values { lists.push([first, second]) }
  }

  status: u16 = each(409, 500)
  var errors: List<Error> = [error_with(status, [])]
  for list in lists {
    errors.push(error_with(status, [:sentence(list)]))
    errors.push(error_with(status, [:empty_sentence(list)]))
  }

  for a in errors {
    for b in errors { expect is_judged_rightly(a, b) }
  }
}

// If a part's text could pass for what's written between two parts, then some piece of the whole
// observation would forge it, when given as one part of a shorter error.
test "no characters in one part can pass for other parts" {
  edits: List<Edit> = [
    :reason("a"),
    :problem("b", :missing, "c"),
    :problem("d", :missing, ""),
    :attachment("e", [1]),
    :attachment("f", [1]),
  ]

  whole = error_with(400, edits)
  text = text_of(whole)
  for start in 0..text.size {
    for end in start..=text.size {
      piece = text[start..end]
      forgeries: List<List<Edit>> = [
        [:reason(piece)],
        [edits[0], :problem(piece, :missing, ""), edits[3], edits[4]],
        [edits[0], :problem("b", :missing, piece), edits[3], edits[4]],
        [edits[0], edits[1], edits[2], :attachment(piece, [1])],
      ]

      for forgery in forgeries { expect observed(error_with(400, forgery)) != observed(whole) }
    }
  }
}

test "nothing that's for the log alters an observation" (edits: List<Edit>, words: Text) {
  for status in statuses {
    e = error_with(status, edits)
    seen = observed(e)
    expect observed(error.with_context(e, "{words}")) == seen
    expect observed(error.with_subject(e, words)) == seen
    expect observed(error.with_log_tag(e, "tag")) == seen
    expect observed(error.attach_unlogged_text(e, words, 100)) == seen
    expect observed(error.join(e, error.other("{words}"))) == seen
    if e.client_code().is_empty() {
      expect observed(error.with_code(e, error.code_of(words))) == seen
    }

    if status >= 500 {
      reworded = error_with(status, edits + [:reason(words)])
      expect (observed(reworded) == seen) == (sends_its_reason(reworded) == sends_its_reason(e))
    }
  }
}
