// A system that takes turns among workers, so that its requests can only go a whole turn at a time.

import random
import telltale { Counts, Leak, Observation, Outcome, System, Variation, VariedStep }
import ./helpers { leak_of }

// Signing in and setting the secret go to no worker.
type Action = by_ann(page: Int) | by_bo | sign_in | set_secret

// The keeper is the worker that replies with the secret. Bo is refused until she has signed in as
// many times as are due.
data Ring {
  workers: Int,
  keeper: Int = 0,
  sign_ins_due: Int = 0,
  offers: List<Int> = [1],
  next: Int = 0,
  secret: Int = 0,
}

Ring is System {
  fn step(edit self, action: Action) -> Text {
    if action is :sign_in { @sign_ins_due -= 1 }
    if action is :set_secret { @secret = 7 }
    if action is :sign_in | :set_secret { return "ok" }
    if action is :by_bo and @sign_ins_due > 0 { return "refused" }
    worker = replace(edit @next, (@next + 1) % @workers)
    if worker == @keeper { "{@secret}" } else { "0" }
  }

  fn observe_step(
    self,
    _viewer: Text,
    action: Action,
    outcome: Outcome<Text, Self.Failure>,
  ) -> List<Observation> {
    if action is :by_bo | :sign_in { [outcome.observation()] } else { [] }
  }

  fn may_know(self, _viewer: Text) -> Int { 0 }
  fn hidden_changes(self, _viewer: Text) -> List<Int> { @offers }
  fn apply(edit self, more: Int) { @secret += more }

  fn variations(_viewer: Text, action: Action) -> List<Variation<Action>> {
    if action is :set_secret { [:left_out] } else { [] }
  }
}

fn anns(count: Size) -> List<Action> { List.filled(count, Action.by_ann(0)) }

fn secret_leak(start: Ring, script: [Action]) -> Leak<Ring> {
  finding = telltale.check(start, ["bo"], script).findings[0]
  leak = leak_of(finding)
  expect finding.counts == Counts { leaked: 2 } and leak.changes == [1]
  expect leak.step == leak.script.size
  leak
}

test "whole turns of requests go" {
  (workers, requests) = each((8, 1_000), (32, 100_000))
  expect secret_leak(Ring { workers }, anns(requests) + [:by_bo]).script == [:by_bo]
}

test "the part of a turn that leads to the secret stays" {
  expect secret_leak(Ring { workers: 8, keeper: 3 }, anns(1_003) + [:by_bo]).script
    == anns(3) + [:by_bo]
}

test "turns go from between two actions that have to stay" {
  script = [Action.sign_in] + anns(1_000) + [:by_bo]
  expect secret_leak(Ring { workers: 8, sign_ins_due: 1 }, script).script == [:sign_in, :by_bo]
}

// Ann makes a drawn number of requests before each of Bo's sign-ins, and before Bo's request.
fn drawn_leak(workers: Int, sign_ins: Int, are_alike: Bool) -> Leak<Ring> {
  var rng = random.new(workers * 100 + sign_ins), script = List<Action>(), requests = 0
  for done in 0..=sign_ins {
    count = rng.below(400)
    script.append(
      List.filled_by(count, at => Action.by_ann(if are_alike { 0 } else { requests + at }))
    )
    script.push(if done < sign_ins { :sign_in } else { :by_bo })
    requests += count
  }

  secret_leak(Ring { workers, keeper: requests % workers, sign_ins_due: sign_ins }, script)
}

test "no whole turn of requests is left in a row, in any ring of up to 32" {
  workers = each(1..=32)
  leak = drawn_leak(workers, each(0, 1, 4), are_alike: false)
  for requests in leak.script.split_where(action => action is not :by_ann(_)) {
    expect requests.size < workers
  }
}

test "no whole turn of like requests is left, even around actions that have to stay" {
  workers = each(1..=32)
  leak = drawn_leak(workers, each(0, 1, 4), are_alike: true)
  expect leak.script.count(action => action is :by_ann(_)) < workers
}

test "turns go from a leak that needs hundreds of actions" {
  (workers, sign_ins) = (each(2, 7, 31, 32), List.filled(300, Action.sign_in))
  script = anns(workers * each(1, 50)) + sign_ins + [:by_bo]
  expect secret_leak(Ring { workers, sign_ins_due: 300 }, script).script == sign_ins + [:by_bo]
}

test "turns go from around a varied step" {
  workers = each(1..=32)
  script = anns(workers * 20) + [:set_secret] + anns(workers * 30) + [:by_bo]
  report = telltale.check(Ring { workers, offers: [] }, ["bo"], script)
  leak = leak_of(report.findings[0])
  expect leak.script == [:set_secret, :by_bo]
  expect leak.variations == [VariedStep { step: 1, variation: :left_out }]
}
