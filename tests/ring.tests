// A system that takes turns among workers, so that its requests can only go a whole turn at a time.

import telltale { Counts, Leak, Observation, Outcome, System }

// Signing in goes to no worker.
type Action = by_ann(page: Int) | by_bo | sign_in

// The keeper is the worker that replies with the secret. Bo is refused until she has signed in as
// many times as are due.
data Ring { workers: Int, keeper: Int = 0, sign_ins_due: Int = 0, next: Int = 0, secret: Int = 0 }

Ring is System {
  fn step(edit self, action: Action) -> Text {
    if action is :sign_in {
      @sign_ins_due -= 1
      return "ok"
    }

    if action is :by_bo and @sign_ins_due > 0 { return "refused" }
    worker = replace(edit @next, (@next + 1) % @workers)
    if worker == @keeper { "{@secret}" } else { "0" }
  }

  fn observe_step(
    self,
    _viewer: Text,
    action: Action,
    outcome: Outcome<Text, Self.Failure>,
  ) -> List<Observation> {
    if action is :by_bo | :sign_in { [outcome.observation()] } else { [] }
  }

  fn may_know(self, _viewer: Text) -> Int { 0 }
  fn hidden_changes(self, _viewer: Text) -> List<Int> { [1] }
  fn apply(edit self, more: Int) { @secret += more }
}

fn anns(count: Size) -> List<Action> { List.filled(count, Action.by_ann(0)) }

fn leak_of(start: Ring, script: [Action]) -> Leak<Ring> {
  finding = telltale.check(start, ["bo"], script).findings[0]
  :leak(leak) = finding.verdict else panic("the leak was missed")
  expect finding.counts == Counts { leaked: 2 } and leak.changes == [1]
  expect leak.step == leak.script.size
  leak
}

test "whole turns of requests go" {
  (workers, requests) = each((8, 1_000), (32, 100_000))
  expect leak_of(Ring { workers }, anns(requests) + [:by_bo]).script == [:by_bo]
}

test "the part of a turn that leads to the secret stays" {
  expect leak_of(Ring { workers: 8, keeper: 3 }, anns(1_003) + [:by_bo]).script
    == anns(3) + [:by_bo]
}

test "turns go from between two actions that have to stay" {
  script = [Action.sign_in] + anns(1_000) + [:by_bo]
  expect leak_of(Ring { workers: 8, sign_ins_due: 1 }, script).script == [:sign_in, :by_bo]
}
