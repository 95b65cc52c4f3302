// Checks the package against a plain reading of the spec, on state machines made at random. The
// model reads a machine's tables, and runs each world to the end by itself.

import random
import telltale { Comparison, Counts, Finding, Gap, Leak, NotHidden, Observation }
import ./helpers { leak_of }
import ./machines { Machine, action_count, random_machine, viewer_count }

// One viewer of one machine.
data Model { machine: Machine, viewer: Int }
data Sight { facts: List<Text>, seen: List<Observation> }

// Some changes, and the state that they lead to.
data Route { changes: List<Int>, to: Int }

fn Model.sights(self, from: Int, script: [Int]) -> List<Sight> {
  view = @machine.views[@viewer]
  var state = from, all: List<Sight> = [Sight { facts: view.facts[from], seen: view.shown[from] }]
  for action in script {
    move = @machine.moves[state][action]
    state = move.to
    sent: List<Observation> = if move.is_refused { [:error("refused")] } else { move.reply }
    heard = sent.filter(_ => view.own_actions.has(action))
    all.push(Sight { facts: view.facts[state], seen: heard + view.shown[state] })
  }

  all
}

// How the machine's own state compares with another.
fn Model.ending(self, other: Int, script: [Int]) -> Comparison {
  (a, b) = (@sights(@machine.state, script), @sights(other, script))
  known = @machine.views[@viewer].known
  if a[0].facts == b[0].facts and known[@machine.state] != known[other] { return :not_hidden }
  for step in 0..a.size {
    if a[step].facts != b[step].facts { return :discarded(step) }
    if a[step].seen != b[step].seen { return :leaked(step) }
  }

  :same(a.sum(sight => sight.seen.size))
}

// Each sequence of up to `most` changes on offer, shortest first.
fn Model.routes(self, most: Int) -> List<Route> {
  @routes_after(Route { changes: [], to: @machine.state }, most)
    .sorted_by(route => route.changes.size)
}

fn Model.routes_after(self, route: Route, most: Int) -> List<Route> {
  var routes = List<Route>()
  for change in @machine.views[@viewer].changes {
    if most > 0 and @machine.jumps[route.to][change] is some(to) {
      longer = Route { changes: route.changes + [change], to }
      routes.push(longer)
      routes.extend(@routes_after(longer, most - 1))
    }
  }

  routes
}

fn is_subsequence(short: [Int], long: [Int]) -> Bool {
  var matched = 0
  for item in long {
    if short.get(matched) == item { matched += 1 }
  }

  matched == short.size
}

// These add to `kinds` what they came across, so that a test can tell which cases it has reached.

fn expect_agreement(seed: u64, edit kinds: Set<Text>) {
  var rng = random.new(seed)
  machine = random_machine(edit rng)
  script = List.filled_by(rng.below(10), _ => rng.below(action_count))
  viewers = List.filled_by(rng.below(4), _ => rng.below(viewer_count))
  most = 1 + rng.below(3)

  for at, viewer in viewers {
    model = Model { machine, viewer }
    var has_leaked = false
    for route in model.routes(most) {
      ending = model.ending(route.to, script)
      changed = Machine { ..machine, state: route.to }
      expect telltale.compare(machine, changed, viewer, script) == ending
      note_difference(model, route.to, script, edit kinds)
      if ending is :leaked(_) { has_leaked = true }
      if ending is :not_hidden {
        change = route.changes.map(change => "{change}").join(", then ")
        expect telltale.check(machine, viewers, script, most) fails problem
          and problem == NotHidden { viewer: "{viewer}", change }
        kinds.add("not hidden at change {route.changes.size}")
        if has_leaked { kinds.add("not hidden after a leak") }
        if at > 0 { kinds.add("not hidden from a later viewer") }
        return
      }
    }
  }

  report = telltale.check(machine, viewers, script, most)
  expect report.findings.map(finding => finding.viewer) == viewers
  verdicts = report.findings.map(finding => {
    expect_finding(Model { machine, viewer: finding.viewer }, script, most, finding, edit kinds)
  })

  expect report.is_clean() == (Set.of(verdicts).keys() == ["no_leak"])
  kinds.add(Set.of(verdicts).keys().join(", then "))
}

// Returns the name of the model's verdict.
fn expect_finding(
  model: Model,
  script: [Int],
  most: Int,
  finding: Finding<Machine>,
  edit kinds: Set<Text>,
) -> Text {
  var counts = Counts {}, leaking = List<Route>()
  for route in model.routes(most) {
    match model.ending(route.to, script) {
      :same(_) if route.to == model.machine.state => counts.unchanged += 1
      :same(_) => counts.same += 1
      :discarded(_) => counts.discarded += 1
      :leaked(_) => leaking.push(route)
      :not_hidden => panic("the check should have failed")
      :known_not_comparable => panic("a machine holds no NaN")
    }
  }

  expect finding.counts == Counts { ..counts, leaked: leaking.size }
  if leaking.first() is some(first) {
    leak = leak_of(finding)
    expect_reduced(model, first, script, leak)
    kinds.add("leak of {min(leak.changes.size, 2)} changes and {min(leak.step, 2)} steps")
    if leak.changes.size < first.changes.size { kinds.add("a change was left out") }
    return "leak"
  }

  is_blind = model.sights(model.machine.state, script).all(sight => sight.seen.is_empty())
  if counts.same > 0 and not is_blind {
    expect finding.verdict is :no_leak
    return "no_leak"
  }

  expected: Gap = match (counts.same, counts.discarded) {
    (0, 0) => :no_changes
    (0, _) => :all_discarded
    else => :nothing_observed
  }

  expect finding.verdict is :inconclusive(gap) and gap == expected
  expected.name
}

// `first` is the first route that leaked.
fn expect_reduced(model: Model, first: Route, script: [Int], leak: Leak<Machine>) {
  other = leak.changed.start.state
  routes = model.routes(first.changes.size)
  expect leak.viewer == model.viewer and leak.original.start == model.machine
  expect routes.has(Route { changes: leak.changes, to: other })
  expect is_subsequence(leak.changes, first.changes) and is_subsequence(leak.script, script)
  expect leak.step == leak.script.size and model.ending(other, leak.script) == :leaked(leak.step)
  for run in [leak.original, leak.changed] {
    expect run.observations == model.sights(run.start.state, leak.script).map(sight => sight.seen)
  }

  for at in 0..leak.script.size {
    expect model.ending(other, leak.script[..at] + leak.script[at + 1..]) is not :leaked(_)
  }

  for at in 0..leak.changes.size {
    fewer = leak.changes[..at] + leak.changes[at + 1..]
    if routes.first_where(route => route.changes == fewer) is some(route) {
      expect model.ending(route.to, leak.script) is not :leaked(_)
    }
  }
}

// Notes a pair that's told apart only by an order, or only by a repeated item.
fn note_difference(model: Model, other: Int, script: [Int], edit kinds: Set<Text>) {
  (a, b) = (model.sights(model.machine.state, script), model.sights(other, script))
  match model.ending(other, script) {
    :leaked(step) => kinds.add("observations {difference(a[step].seen, b[step].seen, step)}")
    :discarded(step) => kinds.add("facts {difference(a[step].facts, b[step].facts, step)}")
    :same(_) | :not_hidden | :known_not_comparable => {}
  }
}

fn difference<T: Equal>(a: [T], b: [T], step: Int) -> Text {
  if not (a.all(item => b.has(item)) and b.all(item => a.has(item))) { return "in value" }
  time = if step == 0 { "at the start" } else { "later" }
  if a.size == b.size { "in order {time}" } else { "in number {time}" }
}

test "a check agrees with the model" (seed: u64) {
  var kinds = Set<Text>()
  expect_agreement(seed, edit kinds)
}

test "the model's machines reach every kind of verdict, mistake and difference" {
  var wanted: List<Text> = ["no_leak", "no_changes", "all_discarded", "nothing_observed"]
  for other in ["leak", "no_changes", "all_discarded", "nothing_observed"] {
    wanted.extend(["no_leak, then {other}", "{other}, then no_leak"])
  }

  wanted.extend(["not hidden after a leak", "not hidden from a later viewer"])
  wanted.push("a change was left out")
  for changes in 1..=3 { wanted.push("not hidden at change {changes}") }
  for changes in 1..=2 {
    for steps in 0..=2 { wanted.push("leak of {changes} changes and {steps} steps") }
  }

  for way in ["order at the start", "order later", "number at the start", "number later"] {
    wanted.extend(["observations in {way}", "facts in {way}"])
  }

  var kinds = Set<Text>()
  for seed in 0..3000 { expect_agreement(u64(seed), edit kinds) }
  expect wanted.filter(kind => not kinds.has(kind)) == []
}
