// Checks variations against a plain reading of their rules, on state machines made at random. The
// model lists every pair and then sorts them, and reads a machine's tables for itself.

import random
import telltale {
  Comparison, Counts, Gap, Leak, NotHidden, Observation, Variation, VariedStep, WhenNotHidden,
}
import ./helpers { leak_of }
import ./machines { Machine, action_count, offered_variations, random_machine, varied_action_count }

data Model { machine: Machine, viewer: Int }
data Step { action: Int, variation: Variation<Int>? = none }

// `ranks` has each change's step, which is 0 for data, and its place among those on offer there.
data Trial { changes: List<Int> = [], steps: List<Step>, ranks: List<(Int, Int)> = [] }

fn Trial.variations(self) -> List<VariedStep<Int>> {
  var all = List<VariedStep<Int>>()
  for at, step in @steps {
    if step.variation is some(variation) { all.push(VariedStep { step: at + 1, variation }) }
  }

  all
}

fn Model.trials(self, script: [Int], most: Int) -> List<Trial> {
  var all: List<Trial> = [Trial { steps: script.map(action => Step { action }) }]
  for size in 0..most {
    for trial in all.filter(other => other.changes.size == size) {
      for place, change in @machine.views[@viewer].changes {
        (changes, ranks) = (trial.changes + [change], trial.ranks + [(0, place)])
        if @state_after(changes) is not none { all.push(Trial { ..trial, changes, ranks }) }
      }
    }
  }

  for at, action in script {
    for trial in all.filter(other => other.ranks.size < most) {
      for place, variation in offered_variations(@viewer, action) {
        var longer = Trial { ..trial, ranks: trial.ranks + [(at + 1, place)] }
        longer.steps[at].variation = variation
        all.push(longer)
      }
    }
  }

  all[1..].sorted_by(trial => (trial.ranks.size, trial.ranks))
}

// It's none if a change isn't on offer when its turn comes.
fn Model.state_after(self, changes: [Int]) -> Int? {
  var state = @machine.state
  for change in changes { state = try @machine.jumps[state][change] }

  state
}

// The state that a step leads to, and what the viewer then observes.
fn Model.follow(self, from: Int, step: Step) -> (Int, List<Observation>) {
  view = @machine.views[@viewer]
  if step.variation == :left_out { return (from, view.shown[from]) }
  action = if step.variation is some(:replaced(other)) { other } else { step.action }
  move = @machine.moves[from][action % action_count]
  sent: List<Observation> = if move.is_refused { [:error("refused")] } else { move.reply }
  (move.to, sent.filter(_ => view.own_actions.has(action)) + view.shown[move.to])
}

// How a pair ends, and the last step before then at which the viewer observed anything.
fn Model.ending(self, trial: Trial) -> (Comparison, Int?) {
  view = @machine.views[@viewer]
  var a = @machine.state, b = @state_after(trial.changes) else panic("it isn't on offer")
  var seen_a = copy view.shown[a], seen_b = copy view.shown[b], b_unchanged = a
  var total = 0, last_seen: Int? = none
  for number in 0..=trial.steps.size {
    if trial.steps.get(number - 1) is some(step) {
      (a, seen_a) = @follow(a, Step { action: step.action })
      b_unchanged = @follow(b, Step { action: step.action }).0
      (b, seen_b) = @follow(b, step)
    }

    if view.facts[a] != view.facts[b] { return (:discarded(number), last_seen) }
    if view.known[b_unchanged] != view.known[b] { return (:not_hidden, last_seen) }
    if seen_a != seen_b { return (:leaked(number), last_seen) }
    total += seen_a.size
    if seen_a.size > 0 { last_seen = number }
  }

  (:same(total), last_seen)
}

fn Model.leaks(self, trial: Trial) -> Bool {
  @state_after(trial.changes) is not none and @ending(trial).0 is :leaked(_)
}

fn Model.differs_by(self, trial: Trial, number: Int) -> Bool {
  @state_after(trial.changes) != @machine.state or trial.steps[..number].any(step => {
    step.variation is some(variation) and variation != :replaced(step.action)
  })
}

// Returns the kind of result, so that a test can tell which cases it has reached.
fn expect_agreement(seed: u64, when_not_hidden: WhenNotHidden) -> Text {
  var rng = random.new(seed)
  (machine, viewer, most) = (random_machine(edit rng), rng.below(3), 1 + rng.below(3))
  script = List.filled_by(rng.below(7), _ => rng.below(varied_action_count))
  model = Model { machine, viewer }

  var counts = Counts {}, leaking = List<Trial>(), has_seen = false, has_seen_after = false
  for trial in model.trials(script, most) {
    (ending, last_seen) = model.ending(trial)
    changed = Machine { ..machine, state: model.state_after(trial.changes) else panic("no state") }
    expect telltale.compare(machine, changed, viewer, script, trial.variations().reversed())
      == ending
    match ending {
      :same(_) if not model.differs_by(trial, script.size) => counts.unchanged += 1
      :same(_) => {
        counts.same += 1
        if last_seen is not none { has_seen = true }
        if last_seen is some(number) and model.differs_by(trial, number) { has_seen_after = true }
      }
      :discarded(_) => counts.discarded += 1
      :leaked(_) => leaking.push(trial)
      :known_not_comparable => panic("a machine holds no NaN")
      :not_hidden if when_not_hidden == :set_aside => counts.set_aside += 1
      :not_hidden => {
        expect telltale.check(machine, [viewer], script, most) fails problem
          and problem == NotHidden { viewer: "{viewer}", change: words_for(trial) }
        return "not hidden, with {size_of(trial.changes, trial.variations())}"
      }
    }
  }

  finding = telltale.check(machine, [viewer], script, most, when_not_hidden).findings[0]
  aside = if counts.set_aside > 0 { ", some set aside" } else { "" }
  expect finding.counts == Counts { ..counts, leaked: leaking.size }
  if leaking.first() is some(first) {
    leak = leak_of(finding)
    expect_reduced(model, first, leak)
    if leak.variations.size < first.variations().size { return "a variation was dropped{aside}" }
    return "leak, with {size_of(leak.changes, leak.variations)}{aside}"
  }

  if has_seen_after {
    expect finding.verdict is :no_leak
    return "no_leak{aside}"
  }

  expected: Gap = match (counts.same, counts.discarded) {
    (0, 0) => :no_changes
    (0, _) => :all_discarded
    else => if has_seen { :nothing_observed_after } else { :nothing_observed }
  }

  expect finding.verdict is :inconclusive(gap) and gap == expected
  "{expected.name}{aside}"
}

fn size_of(changes: [Int], variations: [VariedStep<Int>]) -> Text {
  "{changes.size} + {variations.size}"
}

fn words_for(trial: Trial) -> Text {
  varied = trial.variations().map(one => match one.variation {
    :left_out => "leaving out step {one.step}"
    :replaced(action) => "replacing step {one.step} with {action}"
  })

  (trial.changes.map(change => "{change}") + varied).join(", then ")
}

// `first` is the first pair that leaked.
fn expect_reduced(model: Model, first: Trial, leak: Leak<Machine>) {
  var steps = leak.script.map(action => Step { action })
  for varied in leak.variations { steps[varied.step - 1].variation = varied.variation }
  trial = Trial { changes: leak.changes, steps }
  expect trial.variations() == leak.variations
  expect leak.original.start == model.machine
  expect model.state_after(leak.changes) == leak.changed.start.state
  expect leak.step == steps.size and model.ending(trial).0 == :leaked(leak.step)
  expect leak.changes.all(change => first.changes.has(change))

  // Each step is one of the first pair's, in their order, and has its variation or none.
  var matched = 0
  for step in first.steps {
    if steps.get(matched) == step or steps.get(matched) == Step { action: step.action } {
      matched += 1
    }
  }

  expect matched == steps.size

  var state = leak.changed.start.state
  for at, step in steps {
    (next, seen) = model.follow(state, step)
    expect leak.changed.observations[at + 1] == seen
    state = next

    unvaried = steps[..at] + [Step { action: step.action }] + steps[at + 1..]
    expect step.variation is none or not model.leaks(Trial { ..trial, steps: unvaried })
    for end in at + 1..=steps.size {
      expect not model.leaks(Trial { ..trial, steps: steps[..at] + steps[end..] })
    }
  }

  for at in 0..leak.changes.size {
    expect not model.leaks(Trial { ..trial, changes: leak.changes[..at] + leak.changes[at + 1..] })
  }
}

test "a check with variations agrees with the model" (seed: u64) {
  _ = expect_agreement(seed, each(WhenNotHidden.all))
}

test "the machines reach every verdict, and leaks and mistakes with each mix of changes" {
  var wanted: List<Text> = ["no_leak", "no_changes", "all_discarded", "nothing_observed"]
  wanted.extend(["nothing_observed_after", "a variation was dropped"])
  for size in ["1 + 0", "0 + 1", "1 + 1", "0 + 2"] {
    wanted.extend(["leak, with {size}", "not hidden, with {size}"])
  }

  // Only about one machine in this many has a leak that needs two variations.
  kinds = Set.of(List.filled_by(10_000, seed => expect_agreement(u64(seed), :fail_check)))
  expect wanted.filter(kind => not kinds.has(kind)) == []
}

test "the machines reach every verdict with some pairs set aside" {
  var wanted: List<Text> = ["no_leak", "no_changes", "all_discarded", "nothing_observed"]
  wanted.extend(["nothing_observed_after", "a variation was dropped"])

  // A leak that needs two variations is too rare here, so set_aside.tests has one.
  for size in ["1 + 0", "0 + 1", "1 + 1", "2 + 0"] { wanted.push("leak, with {size}") }

  kinds = Set.of(List.filled_by(3000, seed => expect_agreement(u64(seed), :set_aside)))
  expect wanted.filter(kind => not kinds.has("{kind}, some set aside")) == []
}
