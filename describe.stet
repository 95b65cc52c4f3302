// How results read, for the developer who has to find the leak.

part of telltale

import json

// The failure of Report.require_clean, which holds the findings' texts, worst first.
pub data NotClean { report: Text }

NotClean is Shown {
  fn text(self) -> Text { @report }
}

// For a test: fails unless the report is clean, so that the test prints what was found.
pub fn Report.require_clean(self) fails NotClean {
  claim fails == not @is_clean()

  if @is_clean() { return }

  // A test cuts a long failure short, so the leaks have to come first. The sort is stable.
  worst_first = Report { findings: @findings.sorted_by(finding => finding.verdict.rank()) }
  fail NotClean { report: "{worst_first}" }
}

fn Verdict.rank(self) -> Int {
  match self {
    :leak(_) => 0
    :inconclusive(_) => 1
    :no_leak => 2
  }
}

Report<World> is Shown {
  fn text(self) -> Text {
    if @findings.is_empty() { return "inconclusive, since there were no viewers" }
    @findings.map(finding => "{finding}").join("\n")
  }
}

Finding<World> is Shown {
  fn text(self) -> Text {
    match @verdict {
      :no_leak => "{@viewer}: no leak ({@counts})"
      :leak(leak) => "{@viewer}: LEAK at step {leak.step} ({@counts})\n{leak}"
      :inconclusive(gap) =>
        "{@viewer}: inconclusive, since {explain(gap, @counts.set_aside > 0)} ({@counts})"
    }
  }
}

// A gap only describes the pairs that weren't set aside, so its words mustn't cover the others.
table explain(gap: Gap, has_set_aside: Bool) -> Str {
  :no_changes               | false => "no hidden change made a different world"
  :no_changes               | true  => "every pair was set aside or unchanged"
  :all_discarded            | false => "every changed world differed in a published fact"
  :all_discarded            | true  => "every changed world differed in a published fact or was set aside"
  :nothing_observed         | _     => "the viewer observed nothing"
  :nothing_observed_after   | _     => "the viewer observed nothing once the runs differed"
  :not_comparable           | _     => "the world isn't == to itself, so its changes may have done nothing"
  :known_not_comparable     | _     => "what the viewer may know isn't == to itself, so no pair was run"
  :variation_not_comparable | _     => "what the viewer may know isn't == to itself at a varied step"
}

Counts is Shown {
  fn text(self) -> Text {
    aside = if @set_aside > 0 { ", {@set_aside} set aside" } else { "" }
    "pairs: {@same} same, {@leaked} leaked, {@discarded} discarded, {@unchanged} unchanged{aside}"
  }
}

Leak<World> is Shown {
  fn text(self) -> Text {
    var lines: List<Text> = ["  hidden change: {describe_changes(@changes, @variations)}"]
    for step in 0..=@step {
      lines.push(if step == 0 { "  0. at the start" } else { "  {step}. {@script[step - 1]}" })
      match find_variation(@variations, step) {
        some(:left_out) => lines.push("       varied:   left out")
        some(:replaced(action)) => lines.push("       varied:   replaced with {action}")
        none => {}
      }

      seen = @original.observations[step]
      if step == @step {
        lines.push("       original: {describe_seen(seen)}")
        lines.push("       changed:  {describe_seen(@changed.observations[step])}")
      } else if not seen.is_empty() {
        lines.push("       both:     {describe_seen(seen)}")
      }
    }

    lines.join("\n")
  }
}

// Text is quoted, so that a difference in spaces or line ends can be seen.
Observation is Shown {
  fn text(self) -> Text {
    match self {
      :reply(text) => "reply {json.quote(text)}"
      :error(text) => "error {json.quote(text)}"
      :count(name, value) => "count {json.quote(name)} = {value}"
    }
  }
}

fn describe_seen(observations: [Observation]) -> Text {
  if observations.is_empty() { "nothing" } else { observations.map(seen => "{seen}").join(", ") }
}

fn describe_changes<Change: Shown, Action: Shown>(
  changes: [Change],
  variations: [VariedStep<Action>],
) -> Text {
  (changes.map(change => "{change}") + variations.map(describe_varied)).join(", then ")
}

fn describe_varied<Action: Shown>(varied: VariedStep<Action>) -> Text {
  match varied.variation {
    :left_out => "leaving out step {varied.step}"
    :replaced(action) => "replacing step {varied.step} with {action}"
  }
}
