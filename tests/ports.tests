// A system that uses ports keeps their providers in its world, so both runs get the same answers.

import random
import telltale { Observation, Outcome, System }

// The system under test. Its ticket numbers come from one stream that all customers share.
type Desk { tickets: Map<Int, Text> = Map() }

fn Desk.open(edit self, customer: Str) -> Int {
  number = Random.below(1_000_000)
  @tickets[number] = customer
  number
}

data Dice { rng: random.Rng }

Dice is Random {
  fn below(edit self, n: Int) -> Int { @rng.below(max(n, 1)) }
  fn bytes(edit self, n: Int) -> List<u8> { List.filled_by(n, _ => u8(@rng.below(256))) }
}

// `anns_batch` is how many tickets Ann is going to open. It's kept in the world and not in the
// script, so that a data change can alter it.
type Office { desk: Desk = Desk {}, dice: Dice, anns_batch: Int = 0 }
type Action = ann_opens_batch | bo_opens

// An Rng has no ==, and no hidden change touches it.
Office is Equal {
  fn equals(self, other: Self) -> Bool { @desk == other.desk and @anns_batch == other.anns_batch }
}

Office is System {
  fn step(edit self, action: Action) -> Text {
    with Random = edit @dice {
      match action {
        :ann_opens_batch => "{List.filled_by(@anns_batch, _ => @desk.open("ann"))}"
        :bo_opens => "{@desk.open("bo")}"
      }
    }
  }

  fn observe_step(
    self,
    _viewer: Text,
    action: Action,
    outcome: Outcome<Text, Self.Failure>,
  ) -> List<Observation> {
    if action is :bo_opens { [outcome.observation()] } else { [] }
  }

  fn may_know(self, _viewer: Text) -> Int { @desk.tickets.count((_, owner) => owner == "bo") }
  fn hidden_changes(self, _viewer: Text) -> List<Int> { [1] }
  fn apply(edit self, more: Int) { @anns_batch += more }
}

test "random numbers alone aren't a leak" (seed: u64) {
  start = Office { dice: Dice { rng: random.new(seed) } }
  expect telltale.check(start, ["bo"], [:bo_opens, :bo_opens, :ann_opens_batch]).is_clean()
}

test "what another customer is going to send can be a data change" {
  start = Office { dice: Dice { rng: random.new(1) } }
  report = telltale.check(start, ["bo"], [:bo_opens, :ann_opens_batch, :bo_opens])
  expect report.findings[0].verdict is :leak(leak) and leak.script == [:ann_opens_batch, :bo_opens]
}
