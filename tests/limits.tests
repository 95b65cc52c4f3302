// Answers that may surprise a developer: a real leak that a check misses, or a leak that's no bug.

import telltale { Counts, Observation, Outcome, System, Variation, VariedStep }

// Ann's edit is refused unless she has signed in, and Bo's request gives the number away.
data Editor { number: Int = 0, is_signed_in: Bool = false }
type EditorAction = sign_in | set_number | request

Editor is System {
  fn step(edit self, action: EditorAction) -> Text {
    match action {
      :sign_in => @is_signed_in = true
      :set_number if @is_signed_in => @number = 7
      :set_number => return "refused"
      :request => return "{@number}"
    }

    "ok"
  }

  fn observe_step(
    self,
    _viewer: Text,
    action: EditorAction,
    outcome: Outcome<Text, Self.Failure>,
  ) -> List<Observation> {
    if action is :request { [outcome.observation()] } else { [] }
  }

  fn may_know(self, _viewer: Text) -> Int { 0 }
  fn hidden_changes(self, _viewer: Text) -> List<Int> { [] }
  fn apply(edit self, _change: Int) {}

  fn variations(_viewer: Text, action: EditorAction) -> List<Variation<EditorAction>> {
    if action is :set_number { [:left_out] } else { [] }
  }
}

test "leaving out an edit that's refused is no leak, though one that's accepted leaks" {
  refused = telltale.check(Editor {}, ["Bo"], [:set_number, :request]).findings[0]
  expect refused.verdict is :no_leak and refused.counts == Counts { same: 1 }

  script: List<EditorAction> = [:sign_in, :set_number, :request]
  accepted = telltale.check(Editor {}, ["Bo"], script).findings[0]
  expect accepted.counts == Counts { leaked: 1 }
  expect accepted.verdict is :leak(leak)
    and leak.step == 3
    and leak.script == script
    and leak.variations == [VariedStep { step: 2, variation: :left_out }]
}

// Bo may know Ann's page once she has shared it. Her draft stays private.
data Wiki { page: Int = 0, draft: Int = 0, is_shared: Bool = false }
type WikiAction = edit_page | edit_draft | share | read

Wiki is System {
  fn step(edit self, action: WikiAction) -> Text {
    match action {
      :edit_page => @page = 7
      :edit_draft => @draft = 7
      :share => @is_shared = true
      :read => return if @is_shared { "{@page}" } else { "no such page" }
    }

    "ok"
  }

  fn observe_step(
    self,
    _viewer: Text,
    action: WikiAction,
    outcome: Outcome<Text, Self.Failure>,
  ) -> List<Observation> {
    if action is :read { [outcome.observation()] } else { [] }
  }

  fn may_know(self, _viewer: Text) -> Int {
    if @is_shared { @page } else { 0 }
  }

  fn hidden_changes(self, _viewer: Text) -> List<Int> { [] }
  fn apply(edit self, _change: Int) {}

  fn variations(_viewer: Text, action: WikiAction) -> List<Variation<WikiAction>> {
    if action is :edit_page | :edit_draft { [:left_out] } else { [] }
  }
}

test "an edit to a page that's shared later is a leak, even with pairs set aside" {
  script: List<WikiAction> = [:edit_page, :share, :read]
  finding = telltale.check(Wiki {}, ["Bo"], script, when_not_hidden: :set_aside).findings[0]
  expect finding.counts == Counts { leaked: 1 }
  expect finding.verdict is :leak(leak)
    and leak.step == 3
    and leak.script == script
    and leak.variations == [VariedStep { step: 1, variation: :left_out }]
}

test "a difference that only shows in pairs that are set aside is no leak" {
  script: List<WikiAction> = [:edit_draft, :edit_page, :read]
  report = telltale.check(Wiki { is_shared: true }, ["Bo"], script, when_not_hidden: :set_aside)
  expect report.is_clean() and report.findings[0].counts == Counts { same: 1, set_aside: 2 }
}

// Bo's request gives away the top bid.
data Auction {
  notice: Notice,
  changes: List<AuctionChange>,
  bid_count: Int = 0,
  top_bid: Int = 0,
  never_shown: Int = 0,
  is_closed: Bool = false,
}

// What an auction publishes.
type Notice = bid_count | whether_sold_once_closed
type AuctionAction = close | request
type AuctionChange = bid(Int) | raise_top_bid | raise_never_shown

Auction is System {
  fn step(edit self, action: AuctionAction) -> Int {
    if action is :close { @is_closed = true }
    @top_bid
  }

  fn observe_step(
    self,
    _viewer: Text,
    action: AuctionAction,
    outcome: Outcome<Int, Self.Failure>,
  ) -> List<Observation> {
    if action is :request { [outcome.observation()] } else { [] }
  }

  fn may_know(self, _viewer: Text) -> Int { 0 }

  fn published(self, _viewer: Text) -> List<Text> {
    match @notice {
      :bid_count => ["{@bid_count} bids"]
      :whether_sold_once_closed => if @is_closed { ["sold: {@top_bid > 0}"] } else { [] }
    }
  }

  fn hidden_changes(self, _viewer: Text) -> List<AuctionChange> { @changes }

  fn apply(edit self, change: AuctionChange) {
    match change {
      :bid(amount) => {
        @bid_count += 1
        @top_bid = max(@top_bid, amount)
      }
      :raise_top_bid => @top_bid += 1
      :raise_never_shown => @never_shown += 1
    }
  }
}

test "a leak between two changed worlds is missed by a check, and found by comparing them" {
  start = Auction { notice: :bid_count, changes: [:bid(5), :bid(9), :raise_never_shown] }
  report = telltale.check(start, ["Bo"], [:request])
  expect report.is_clean() and report.findings[0].counts == Counts { same: 2, discarded: 10 }

  five = Auction { ..start, bid_count: 1, top_bid: 5 }
  expect telltale.compare(five, Auction { ..five, top_bid: 9 }, "Bo", [:request]) == :leaked(1)
}

test "a narrow published fact hides a wider leak after it" {
  start = Auction {
    notice: :whether_sold_once_closed,
    changes: [:raise_top_bid, :raise_never_shown],
  }

  report = telltale.check(start, ["Bo"], [:close, :request])
  expect report.is_clean() and report.findings[0].counts == Counts { same: 2, discarded: 4 }
}
