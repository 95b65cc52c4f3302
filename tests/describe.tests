import telltale { Counts, Finding, Gap, NotClean, NotHidden, Observation, Outcome, Report, System }
import ./lockers { Lockers, Tenant }

test "a leak shows the change, the steps that agree, and both sides of the one that doesn't" {
  start = Lockers { items: [1, 0, 0], flaw: :shared_quota }
  report = telltale.check(start, [Tenant.bo, :cy], [:store(:bo), :look(:cy), :store(:bo)])
  expect "{report}" == """
    bo: LEAK at step 2 (pairs: 5 same, 4 leaked, 0 discarded, 3 unchanged)
      hidden change: add(ann), then add(ann)
      0. at the start
           both:     count "items" = 0
      1. store(bo)
           both:     reply "item 1", count "items" = 1
      2. store(bo)
           original: reply "item 2", count "items" = 2
           changed:  error "full", count "items" = 1
    cy: no leak (pairs: 9 same, 0 leaked, 0 discarded, 3 unchanged)
    """
}

test "a leak at the start has only that step" {
  expect "{telltale.check(Lockers { flaw: :shared_count }, [Tenant.bo], [], 1)}" == """
    bo: LEAK at step 0 (pairs: 0 same, 2 leaked, 0 discarded, 0 unchanged)
      hidden change: add(ann)
      0. at the start
           original: count "items" = 0
           changed:  count "items" = 1
    """
}

// Turning a key only works once it's in, and the viewer hears the latch only if the door opens.
data Door { has_key: Bool = false, is_unlocked: Bool = false, is_pushed: Bool = false }

Door is System {
  fn step(edit self, action: Text) -> Bool {
    if action == "push" { @is_pushed = true }
    action == "listen" and @is_pushed and @is_unlocked
  }

  fn observe_step(
    self,
    _viewer: Text,
    _action: Text,
    outcome: Outcome<Bool, Self.Failure>,
  ) -> List<Observation> {
    if outcome is :replied(true) { [:reply("click"), :error("ajar")] } else { [] }
  }

  fn may_know(self, viewer: Text) -> Bool { viewer == "guard" and @is_unlocked }

  fn hidden_changes(self, _viewer: Text) -> List<Text> {
    [if @has_key { "turn" } else { "use key" }]
  }

  fn apply(edit self, change: Text) {
    if change == "turn" { @is_unlocked = true } else { @has_key = true }
  }
}

test "changes are listed in the order that they're made, and a side that saw nothing says so" {
  expect "{telltale.check(Door {}, ["bo"], ["push", "listen"])}" == """
    bo: LEAK at step 2 (pairs: 1 same, 1 leaked, 0 discarded, 0 unchanged)
      hidden change: use key, then turn
      0. at the start
      1. push
      2. listen
           original: nothing
           changed:  reply "click", error "ajar"
    """
}

test "changes that aren't hidden are listed in their order too, with the viewer who may know" {
  expect telltale.check(Door {}, ["bo", "guard"], []) fails NotHidden {
    viewer: "guard",
    change: "use key, then turn",
  }
}

fn reason_for(gap: Gap) -> Text {
  counts = Counts { same: 1, leaked: 2, discarded: 3, unchanged: 4 }
  line = "{Finding<Lockers> { viewer: :bo, counts, verdict: :inconclusive(gap) }}"
  line.trim_prefix("bo: inconclusive, since ")
    .trim_suffix(" (pairs: 1 same, 2 leaked, 3 discarded, 4 unchanged)")
}

test reason_for {
  :no_changes               => "no hidden change made a different world"
  :all_discarded            => "every changed world differed in a published fact"
  :nothing_observed         => "the viewer observed nothing"
  :nothing_observed_after   => "the viewer observed nothing once the runs differed"
  :not_comparable           => "the world isn't == to itself, so its changes may have done nothing"
  :known_not_comparable     => "what the viewer may know isn't == to itself, so no pair was run"
  :variation_not_comparable => "what the viewer may know isn't == to itself at a varied step"
}

test "a pair that was set aside isn't said to have differed in a published fact" {
  counts = Counts { discarded: 2, set_aside: 1 }
  expect "{Finding<Lockers> { viewer: :bo, counts, verdict: :inconclusive(:all_discarded) }}"
    == "bo: inconclusive, since every changed world differed in a published fact or was set aside"
      + " (pairs: 0 same, 0 leaked, 2 discarded, 0 unchanged, 1 set aside)"
}

test "require_clean fails with the report, unless it's clean" {
  expect telltale.check(Lockers {}, [Tenant.bo], []).require_clean() succeeds
  expect telltale.check(Lockers {}, List<Tenant>(), []).require_clean() fails NotClean {
    report: "inconclusive, since there were no viewers",
  }

  expect telltale.check(Lockers {}, [Tenant.bo], [:publish_total], 1)
    .require_clean() fails NotClean {
      report: "bo: inconclusive, since every changed world differed in a published fact (pairs: 0 same, 0 leaked, 2 discarded, 0 unchanged)",
    }
}

test "the failure of require_clean prints as the report" {
  expect "{NotClean { report: "bo: LEAK" }}" == "bo: LEAK"
}

test "a difference in white space can be seen" {
  expect "{Observation.reply("a \n")}" == `reply "a \n"`
  expect "{Observation.error("a \n")}" == `error "a \n"`
  expect "{Observation.count("a \n", -1)}" == `count "a \n" = -1`
}

test "a change that isn't hidden is named" {
  problem = NotHidden { viewer: "bo", change: "add(bo)" }
  expect "{problem}" == "the change add(bo) isn't hidden: it alters what bo may know"
}

// Each action is a request by the viewer that it names. Jo's and Kim's give away the secret.
data Vault { secret: Int = 0 }

Vault is System {
  fn step(edit self, sender: Text) -> Text {
    if sender is "Jo" | "Kim" { "{@secret}" } else { "ok" }
  }

  fn observe_step(
    self,
    viewer: Text,
    sender: Text,
    outcome: Outcome<Text, Self.Failure>,
  ) -> List<Observation> {
    if sender == viewer { [outcome.observation()] } else { [] }
  }

  fn may_know(self, _viewer: Text) -> Int { 0 }
  fn hidden_changes(self, _viewer: Text) -> List<Int> { [1] }
  fn apply(edit self, more: Int) { @secret += more }
}

test "a report keeps the viewers' order, and its failure gives the leaks first" {
  viewers: List<Text> = ["Cy", "Zed", "Jo", "Bo", "Kim"]
  report = telltale.check(Vault {}, viewers, ["Cy", "Jo", "Bo", "Kim"])
  expect report.findings.map(finding => finding.viewer) == viewers

  [cy, zed, jo, bo, kim] = report.findings.map(finding => "{finding}") else panic("five viewers")
  expect zed.starts_with("Zed: inconclusive, since the viewer observed nothing")
  expect "{report}" == "{cy}\n{zed}\n{jo}\n{bo}\n{kim}"
  expect report.require_clean() fails failure and "{failure}" == "{jo}\n{kim}\n{zed}\n{cy}\n{bo}"
}

// These are worst first.
type Kind = leak | inconclusive | no_leak

test "a failure has each finding once, and none after one that's less bad" (kinds: List<Kind>) {
  samples = telltale.check(Vault {}, ["Jo", "Zed", "Cy"], ["Jo", "Cy"]).findings
  findings = List.filled_by(kinds.size, at => Finding {
    ..samples[Int(kinds[at])],
    viewer: "viewer {kinds.size - at}",
  })

  var expected = List<Text>()
  for kind in Kind.all {
    for at, finding in findings {
      if kinds[at] == kind { expected.push("{finding}") }
    }
  }

  if kinds.any(kind => kind != :no_leak) {
    expect Report { findings }.require_clean() fails failure
      and failure.report == expected.join("\n")
  }
}
