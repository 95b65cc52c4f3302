// Systems whose values == misjudges. It overlooks a Map's or a Set's order and a zero's sign, and
// it says that a NaN differs from itself.

import telltale { Counts, NotHidden, Observation, Outcome, System, Variation }
import ./helpers { leak_of }

// Moving a key to the end of a Map leaves it equal, but changes how it's listed.
data Listing { sizes: Map<Text, Int> }

Listing is System {
  fn step(edit self, _action: Int) -> Map<Text, Int> { @sizes }

  fn observe_step(
    self,
    _viewer: Text,
    _action: Int,
    outcome: Outcome<Map<Text, Int>, Self.Failure>,
  ) -> List<Observation> {
    [outcome.observation()]
  }

  fn may_know(self, _viewer: Text) -> Map<Text, Int> { @sizes }
  fn hidden_changes(self, _viewer: Text) -> List<Text> { @sizes.keys() }

  fn apply(edit self, key: Text) {
    size = @sizes.swap_remove(key) else panic("this change wasn't offered")
    @sizes[key] = size
  }
}

test "worlds that are equal are still run, so a hidden order can leak" {
  report = telltale.check(Listing { sizes: Map.of_pairs([("a", 1), ("b", 2)]) }, ["bo"], [1])
  expect report.findings[0].verdict is :leak(leak) and leak.changes == ["a"]
}

// Each step replies with the hidden number. The mean of no readings is a NaN.
data Meter { mean: F64, hidden: Int = 0, offer: Int }

Meter is System {
  fn step(edit self, _action: Int) -> Int { @hidden }

  fn observe_step(
    self,
    _viewer: Text,
    _action: Int,
    outcome: Outcome<Int, Self.Failure>,
  ) -> List<Observation> {
    [outcome.observation()]
  }

  fn may_know(self, _viewer: Text) -> Int { 0 }
  fn hidden_changes(self, _viewer: Text) -> List<Int> { [@offer] }
  fn apply(edit self, change: Int) { @hidden += change }
}

test "a NaN in the world doesn't make a pass of a change that does nothing, or hide a leak" {
  idle = telltale.check(Meter { mean: 0.0 / 0.0, offer: 0 }, ["bo"], [1])
  expect idle.findings[0].verdict is :inconclusive(:not_comparable) and not idle.is_clean()

  leaking = telltale.check(Meter { mean: 0.0 / 0.0, offer: 1 }, ["bo"], [1])
  expect leaking.findings[0].verdict is :leak(_)
}

// The first name of the Set that's pinned shows, and only "b" makes a difference.
data Shelf { names: Set<Text>, pinned: Text = "" }
type ShelfChange = reverse_names | pin(Set<Text>)

Shelf is System {
  fn step(edit self, _action: Int) -> Bool { @pinned == "b" }

  fn observe_step(
    self,
    _viewer: Text,
    _action: Int,
    outcome: Outcome<Bool, Self.Failure>,
  ) -> List<Observation> {
    [outcome.observation()]
  }

  fn may_know(self, _viewer: Text) -> Int { 0 }
  fn hidden_changes(self, _viewer: Text) -> List<ShelfChange> { [:reverse_names, :pin(@names)] }

  fn apply(edit self, change: ShelfChange) {
    match change {
      :reverse_names => @names = Set.of(@names.keys().reversed())
      :pin(names) => @pinned = names.keys()[0]
    }
  }
}

test "a change stays if the next is only == to one that's on offer without it" {
  report = telltale.check(Shelf { names: Set.of(["a", "b"]) }, ["bo"], [1])
  leak = leak_of(report.findings[0])
  expect "{leak.changes}" == `[reverse_names, pin(Set { "b", "a" })]`
}

// A read gives away 1 over the hidden reading, so even a zero's sign shows. An audit publishes
// whether the log is right that the reading was set.
data Gauge {
  reading: F64 = 0.0,
  is_logged: Bool = false,
  is_audited: Bool = false,
  offers: List<F64>,
}

type GaugeChange = log | set(F64)

Gauge is System {
  fn step(edit self, action: Text) -> F64 {
    if action == "audit" { @is_audited = true }
    if action == "read" { 1.0 / @reading } else { 0.0 }
  }

  fn observe_step(
    self,
    _viewer: Text,
    _action: Text,
    outcome: Outcome<F64, Self.Failure>,
  ) -> List<Observation> {
    [outcome.observation()]
  }

  fn may_know(self, _viewer: Text) -> Int { 0 }

  fn published(self, _viewer: Text) -> List<Text> {
    if @is_audited and @is_logged != (@reading.bits() != 0) { ["the log is wrong"] } else { [] }
  }

  fn hidden_changes(self, _viewer: Text) -> List<GaugeChange> {
    [GaugeChange.log].list() + @offers.map(GaugeChange.set)
  }

  fn apply(edit self, change: GaugeChange) {
    match change {
      :log => @is_logged = true
      :set(reading) => @reading = reading
    }
  }
}

test "a change that isn't needed goes, though the one beside it holds a NaN" {
  offer = each(1.0, 0.0 / 0.0)
  report = telltale.check(Gauge { offers: [offer] }, ["bo"], ["audit", "read"])
  leak = leak_of(report.findings[0])
  expect "{leak.changes}" == "[set({offer})]" and leak.script == ["read"]
}

test "of two changes that print alike, the one that leaks is kept" {
  report =
    telltale.check(Gauge { offers: each([0.0, -0.0], [-0.0, 0.0]) }, ["bo"], ["audit", "read"])
  leak = leak_of(report.findings[0])
  expect leak.changes is [:set(reading)] and reading.bits() == (-0.0).bits()
}

// Each student may know her own mean, which is a NaN until she has a mark. Everyone is shown the
// class's total.
data Marks { by_student: List<List<Int>> }

Marks is System {
  fn step(edit self, _action: Int) -> Int { @by_student.sum(marks => marks.sum()) }

  fn observe_step(
    self,
    _viewer: Int,
    _action: Int,
    outcome: Outcome<Int, Self.Failure>,
  ) -> List<Observation> {
    [outcome.observation()]
  }

  fn may_know(self, viewer: Int) -> F64 {
    F64(@by_student[viewer].sum()) / F64(@by_student[viewer].size)
  }

  fn hidden_changes(self, viewer: Int) -> List<Int> { [1 - viewer] }
  fn apply(edit self, student: Int) { @by_student[student].push(5) }
}

test "a NaN in what one viewer may know isn't blamed on a change, and hides no other's leak" {
  report = telltale.check(Marks { by_student: [[], [3]] }, [0, 1], [1])
  expect report.findings[0].verdict is :inconclusive(:known_not_comparable)
  expect report.findings[1].verdict is :leak(_)
}

test "a world isn't said to differ from itself in what a viewer may know" {
  marks = Marks { by_student: [[], [3]] }
  expect telltale.compare(marks, marks, 0, [1]) == :known_not_comparable
}

test "turning what a viewer may know into a NaN isn't hidden" {
  (original, changed) = (Marks { by_student: [[3], [3]] }, Marks { by_student: [[], [3]] })
  expect telltale.compare(original, changed, 0, [1]) == :not_hidden
}

// The viewer may know her own dial, and a read gives away 1 over the other. Setting that one can be
// varied to its negative, and a reset of hers to a NaN.
data Dials { own: F64 = 0.0, other: F64 = 1.0 }
type DialAction = set_own(F64) | set_other(F64) | reset_own | read

Dials is System {
  fn step(edit self, action: DialAction) -> F64 {
    match action {
      :set_own(value) => @own = value
      :set_other(value) => @other = value
      :reset_own => @own = 0.0
      :read => return 1.0 / @other
    }

    0.0
  }

  fn observe_step(
    self,
    _viewer: Text,
    _action: DialAction,
    outcome: Outcome<F64, Self.Failure>,
  ) -> List<Observation> {
    [outcome.observation()]
  }

  fn may_know(self, _viewer: Text) -> F64 { @own }
  fn hidden_changes(self, _viewer: Text) -> List<Int> { [] }
  fn apply(edit self, _change: Int) {}

  fn variations(_viewer: Text, action: DialAction) -> List<Variation<DialAction>> {
    match action {
      :set_other(value) => [:replaced(:set_other(-value))]
      :reset_own => [:replaced(:set_own(0.0 / 0.0))]
      :set_own(_) | :read => []
    }
  }
}

test "a variation isn't blamed for a NaN that's there anyway, which is no pass and hides no leak" {
  script: List<DialAction> = [:set_other(2.0), :set_own(0.0 / 0.0), :set_other(3.0)]
  finding = telltale.check(Dials {}, ["bo"], script).findings[0]
  expect finding.verdict is :inconclusive(:variation_not_comparable)
  expect finding.counts == Counts { same: 1 }

  report = telltale.check(Dials {}, ["bo"], script[..2] + [:read, :set_other(3.0)])
  expect report.findings[0].verdict is :leak(leak) and leak.script == [:set_other(2.0), :read]
}

test "a variation that turns what a viewer may know into a NaN isn't hidden" {
  expect telltale.check(Dials {}, ["bo"], [:reset_own]) fails NotHidden { .. }
}

test "a pair that makes a NaN can be set aside, but one that a NaN stops can't" {
  script: List<DialAction> = [:reset_own, :set_other(2.0), :set_own(0.0 / 0.0), :set_other(3.0)]
  finding = telltale.check(Dials {}, ["bo"], script, 1, :set_aside).findings[0]
  expect finding.verdict is :inconclusive(:variation_not_comparable)
  expect finding.counts == Counts { same: 1, set_aside: 1 }
}

test "a replacement that prints as its action does is still run, so a zero's sign can leak" {
  expect "{DialAction.set_other(-0.0)}" == "{DialAction.set_other(0.0)}"
  expect telltale.check(Dials {}, ["bo"], [:set_other(0.0), :read]).findings[0].verdict is :leak(_)
}
