// Checks a service with many variations, sets many aside, and reduces a long script that has one.

import telltale { Counts, Observation, Outcome, System, Variation, VariedStep }

// Only the viewer probes. She's refused once everyone's requests together reach the limit.
data Limiter { used: Int = 0, limit: Int? = none }
type Request = send | upload | idle | probe | raise_limit

Limiter is System {
  fn step(edit self, request: Request) -> Bool {
    if request is :send | :upload { @used += 1 }
    if request is :raise_limit { @limit = @limit.map(limit => limit + 1_000) }
    @limit is some(limit) and @used >= limit
  }

  fn observe_step(
    self,
    _viewer: Int,
    request: Request,
    outcome: Outcome<Bool, Self.Failure>,
  ) -> List<Observation> {
    if request is :probe { [outcome.observation()] } else { [] }
  }

  fn may_know(self, _viewer: Int) -> Int? { @limit }

  fn hidden_changes(self, _viewer: Int) -> List<Int> {
    if @limit is none { [1] } else { [] }
  }

  fn apply(edit self, more: Int) { @used += more }

  fn variations(_viewer: Int, request: Request) -> List<Variation<Request>> {
    if request is :upload | :raise_limit { [:left_out] } else { [] }
  }
}

fn main() {
  report = telltale.check(Limiter {}, [0], List.filled(500, Request.upload) + [:probe])
  report.require_clean()
  if report.findings[0].counts != Counts { same: 2 + 2 * 500 + 500 * 499 / 2 } {
    panic("wrong counts")
  }

  // She may know the limit, so only the pairs that leave out nothing but uploads are hidden.
  mixed = List.filled_by(500, at => if at % 2 == 0 { Request.upload } else { :raise_limit })
  partial = telltale.check(Limiter { limit: 1 }, [0], mixed + [:probe], when_not_hidden: :set_aside)
  partial.require_clean()
  (pairs, hidden) = (500 + 500 * 499 / 2, 250 + 250 * 249 / 2)
  if partial.findings[0].counts != Counts { same: hidden, set_aside: pairs - hidden } {
    panic("wrong counts with pairs set aside")
  }

  // Each of the 999 sends has to stay, along with the upload and the probe.
  var script = List.filled_by(100_000, at => if at % 100 == 0 { Request.send } else { :idle })
  script[50_000] = :upload
  script.push(:probe)
  :leak(leak) = telltale.check(Limiter { limit: 1_000 }, [0], script).findings[0].verdict else {
    panic("the leak was missed")
  }

  if leak.script.size != 1_001 { panic("the leak wasn't reduced") }
  if leak.variations != [VariedStep { step: 501, variation: :left_out }] {
    panic("wrong variation")
  }
}
