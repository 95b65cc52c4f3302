// Checks the package against a plain reading of the spec, on state machines made at random.

import random
import telltale { Counts, Observation, Outcome, System }

const state_count = 6
const action_count = 3

// A negative reply is an error.
data Move { to: Int, reply: Int }

// The state is all hidden. A change adds a number to it, and is on offer if the sum is a state.
data Machine {
  state: Int,
  moves: List<List<Move>>,
  counts: List<Int>,
  facts: List<Int>,
  offsets: List<Int>,
}

data Refused {}

Machine is System {
  fn step(edit self, action: Int) -> Int fails Refused {
    move = @moves[@state][action]
    @state = move.to
    if move.reply < 0 { fail Refused {} }
    move.reply
  }

  // Action 0 is someone else's.
  fn observe_step(
    self,
    _viewer: Text,
    action: Int,
    outcome: Outcome<Int, Refused>,
  ) -> List<Observation> {
    if action == 0 { [] } else { [outcome.observation()] }
  }

  fn observe_world(self, _viewer: Text) -> List<Observation> { [:count("n", @counts[@state])] }
  fn may_know(self, _viewer: Text) -> Int { 0 }
  fn published(self, _viewer: Text) -> List<Text> { ["{@facts[@state]}"] }

  fn hidden_changes(self, _viewer: Text) -> List<Int> {
    @offsets.filter(offset => 0 <= @state + offset < state_count)
  }

  fn apply(edit self, offset: Int) { @state += offset }
}

// Mostly 0, so that many pairs agree for a while.
fn rarely(edit rng: random.Rng) -> Int {
  if rng.below(6) == 0 { rng.below(3) - 1 } else { 0 }
}

fn random_machine(edit rng: random.Rng) -> Machine {
  Machine {
    state: rng.below(state_count),
    moves: List.filled_by(state_count, _ => List.filled_by(action_count, _ => {
      Move { to: rng.below(state_count), reply: rarely(edit rng) }
    })),
    counts: List.filled_by(state_count, _ => rarely(edit rng)),
    facts: List.filled_by(state_count, _ => rarely(edit rng)),
    offsets: List.filled_by(rng.below(4), _ => rng.below(5) - 2),
  }
}

// The model reads the machine's tables, and runs each world to the end by itself.

data Sight { fact: Int, reply: Int, count: Int }
type Ending = same | discarded | leaked(Int)

fn sights(machine: Machine, from: Int, script: [Int]) -> List<Sight> {
  var state = from
  var all: List<Sight> = [
    Sight { fact: machine.facts[from], reply: 0, count: machine.counts[from] },
  ]
  for action in script {
    move = machine.moves[state][action]
    state = move.to
    reply = if action == 0 { 0 } else { move.reply }
    all.push(Sight { fact: machine.facts[state], reply, count: machine.counts[state] })
  }

  all
}

fn ending(machine: Machine, other: Int, script: [Int]) -> Ending {
  (a, b) = (sights(machine, machine.state, script), sights(machine, other, script))
  for step in 0..a.size {
    if a[step].fact != b[step].fact { return :discarded }
    if a[step] != b[step] { return :leaked(step) }
  }

  :same
}

// The state that each sequence of up to `most` changes leads to.
fn reached(machine: Machine, from: Int, most: Int) -> List<Int> {
  var states = List<Int>()
  for offset in machine.offsets {
    if most == 0 or not 0 <= from + offset < state_count { continue }
    states.push(from + offset)
    states.extend(reached(machine, from + offset, most - 1))
  }

  states
}

fn is_subsequence(short: [Int], long: [Int]) -> Bool {
  var matched = 0
  for item in long {
    if short.get(matched) == item { matched += 1 }
  }

  matched == short.size
}

// Returns the kind of verdict, so that a test can tell which kinds it has reached.
fn expect_agreement(seed: u64) -> Text {
  var rng = random.new(seed)
  machine = random_machine(edit rng)
  script = List.filled_by(rng.below(10), _ => rng.below(action_count))
  most = 1 + rng.below(3)

  var counts = Counts {}
  for other in reached(machine, machine.state, most) {
    match ending(machine, other, script) {
      :same if other == machine.state => counts.unchanged += 1
      :same => counts.same += 1
      :discarded => counts.discarded += 1
      :leaked(_) => counts.leaked += 1
    }
  }

  report = telltale.check(machine, ["viewer"], script, most)
  expect report.findings[0].counts == counts
  expect report.is_clean() == (counts.leaked == 0 and counts.same > 0)
  match report.findings[0].verdict {
    :no_leak => "no leak"
    :inconclusive(gap) => {
      expect gap == if counts.discarded > 0 { :all_discarded } else { :no_changes }
      gap.name
    }
    :leak(leak) => {
      other = leak.changed.start.state
      expect other == machine.state + leak.changes.sum() and 1 <= leak.changes.size <= most
      expect reached(machine, machine.state, leak.changes.size).has(other)
      expect reached(machine, machine.state, leak.changes.size - 1)
        .all(closer => { ending(machine, closer, script) is not :leaked(_) })

      expect is_subsequence(leak.script, script) and leak.step == leak.script.size
      expect ending(machine, other, leak.script) == :leaked(leak.step)
      for at in 0..leak.script.size {
        shorter = leak.script[..at] + leak.script[at + 1..]
        expect ending(machine, other, shorter) is not :leaked(_)
      }

      "leak of {min(leak.changes.size, 2)} changes and {min(leak.step, 2)} steps"
    }
  }
}

test "a check agrees with the model" (seed: u64) { _ = expect_agreement(seed) }

test "the model's machines reach every kind of verdict, and leaks of several sizes" {
  var kinds = Set<Text>()
  for seed in 0..3000 { kinds.add(expect_agreement(u64(seed))) }
  expect kinds.has("no leak") and kinds.has("all_discarded") and kinds.has("no_changes")
  for changes in 1..=2 {
    for steps in 0..=2 {
      expect kinds.has("leak of {changes} changes and {steps} steps")
    }
  }
}
