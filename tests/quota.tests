// A leak that needs many data changes. A test's limit on steps stops one that takes cubic time.

import telltale { Counts, Finding, Observation, Outcome, System }
import ./helpers { leak_of }

// Ann and Bo share a quota of notes, and each change gives Ann one more.
data Quota { quota: Int, notes: Int = 0 }

Quota is System {
  fn step(edit self, _request: Text) -> Text {
    if @notes >= @quota { "full" } else { "ok" }
  }

  fn observe_step(
    self,
    _viewer: Text,
    _request: Text,
    outcome: Outcome<Text, Self.Failure>,
  ) -> List<Observation> {
    [outcome.observation()]
  }

  fn may_know(self, _viewer: Text) -> Int { 0 }
  fn hidden_changes(self, _viewer: Text) -> List<Int> { [1] }
  fn apply(edit self, more: Int) { @notes += more }
}

test "a leak that fills a quota keeps all of its changes" {
  finding = telltale.check(Quota { quota: 2_000 }, ["bo"], ["add"], 2_000).findings[0]
  expect finding.verdict is :leak(leak) and leak.step == 1 and leak.changes.size == 2_000
  expect finding.counts == Counts { same: 1_999, leaked: 1 }
}

test "one change too few for the quota is no leak" {
  report = telltale.check(Quota { quota: 2_000 }, ["bo"], ["add"], 1_999)
  expect report.is_clean() and report.findings[0].counts == Counts { same: 1_999 }
}

// A note prints as its title, so two that print alike may differ.
data Note { title: Text, is_draft: Bool = false }

Note is Shown {
  fn text(self) -> Text { @title }
}

// Which notes are on offer. A draft prints like a note, but nothing can follow it.
type Offers = always_the_same | numbered | also_a_draft_at(Size)

// This world keeps its notes, so it's slow to copy, and so is a list of its changes.
data Notebook { offers: Offers, notes: List<Note> = [] }

const notebook_quota = 800

Notebook is System {
  fn step(edit self, _request: Text) -> Bool {
    @notes.count(note => not note.is_draft) >= notebook_quota
  }

  fn observe_step(
    self,
    _viewer: Text,
    _request: Text,
    outcome: Outcome<Bool, Self.Failure>,
  ) -> List<Observation> {
    [outcome.observation()]
  }

  fn may_know(self, _viewer: Text) -> Int { 0 }

  fn hidden_changes(self, _viewer: Text) -> List<Note> {
    if @notes.last() is some(last) and last.is_draft { return [] }
    match @offers {
      :numbered => [Note { title: "note {@notes.size}" }]
      :also_a_draft_at(size) if size == @notes.size => [
        Note { title: "note", is_draft: true },
        Note { title: "note" },
      ]
      else => [Note { title: "note" }]
    }
  }

  fn apply(edit self, note: Note) { @notes.push(note) }
}

test "many changes are reduced within a test's limit, whatever is on offer" {
  offers: Offers = each(:always_the_same, :numbered, :also_a_draft_at(0), :also_a_draft_at(400))
  report = telltale.check(Notebook { offers }, ["bo"], ["add"], notebook_quota)
  leak = leak_of(report.findings[0])
  expect leak.changes.size == notebook_quota and not leak.changes.any(note => note.is_draft)
}
