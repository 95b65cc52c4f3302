// Checking every viewer, and what's found for each.

part of telltale

// One finding for each viewer, in the order that they were given.
pub data Report<World: System> { findings: List<Finding<World>> }

pub data Finding<World: System> { viewer: World.Viewer, counts: Counts, verdict: Verdict<World> }

// If several pairs leaked, the leak is reduced from the first with the fewest changes.
pub type Verdict<World: System> = no_leak | leak(Leak<World>) | inconclusive(Gap)

// Why a viewer's pairs couldn't have shown a leak, or weren't followed to the end of the script.
// It describes those that weren't set aside, so if all of them were, it's :no_changes.
pub type Gap =
  | no_changes
  | all_discarded
  | nothing_observed
  | nothing_observed_after
  | not_comparable
  | known_not_comparable
  | variation_not_comparable

// For each viewer, pairs the script's run from `start` with every run that up to `max_changes` of
// her hidden changes lead to. Those are changes to the data, and variations of the script's
// actions. A pair that turns out not to be hidden fails the check, or is set aside if you ask.
pub fn check<World: System>(
  start: World,
  viewers: [World.Viewer],
  script: [World.Action],
  max_changes: MaxChanges = 2,
  when_not_hidden: WhenNotHidden = :fail_check,
) -> Report<World> fails NotHidden {
  // Unless pairs are set aside, it fails exactly if some changes on offer alter what a viewer may
  // know, where == can tell.
  claim succeeds
    == (when_not_hidden is :set_aside or every viewer in viewers {
      if is_known_comparable(start, viewer) {
        all_pairs_are_hidden(start, viewer, script, max_changes)
      }
    })

  claim if succeeds and when_not_hidden is :fail_check {
    every finding in result.findings { finding.counts.set_aside == 0 }
  }

  claim if succeeds { result.findings.size == viewers.size }
  claim if succeeds {
    every at, finding in result.findings {
      finding.is_right(start, viewers[at], script, max_changes)
    }
  }

  var findings = List<Finding<World>>()
  for done, viewer in viewers {
    // Each viewer so far has her own finding, in her place.
    invariant findings.size == done and every at, finding in findings {
      finding.is_right(start, viewers[at], script, max_changes)
    }

    findings.push(check_viewer(start, viewer, script, max_changes, when_not_hidden))
  }

  Report { findings }
}

// Whether there were viewers, and each one's pairs were really compared and showed no leak.
pub fn Report.is_clean(self) -> Bool {
  claim result
    == (@findings.size > 0 and every finding in @findings { finding.verdict is :no_leak })

  not @findings.is_empty() and @findings.all(finding => finding.verdict is :no_leak)
}

fn check_viewer<World: System>(
  start: World,
  viewer: World.Viewer,
  script: [World.Action],
  max_changes: MaxChanges,
  when_not_hidden: WhenNotHidden,
) -> Finding<World> fails NotHidden {
  claim succeeds
    == (when_not_hidden is :set_aside
      or not is_known_comparable(start, viewer)
      or all_pairs_are_hidden(start, viewer, script, max_changes))
  claim if succeeds and when_not_hidden is :fail_check { result.counts.set_aside == 0 }
  claim if succeeds { result.is_right(start, viewer, script, max_changes) }

  // No change is blamed unless one really alters what she may know.
  claim if fails { not keep_what_is_known(start, viewer, script) }

  // If she may know a NaN, no two worlds can be shown to start out the same to her.
  known = start.may_know(viewer)
  if known != known {
    return Finding { viewer, counts: Counts {}, verdict: :inconclusive(:known_not_comparable) }
  }

  found = search(start, viewer, script, max_changes, when_not_hidden)
  spec endings = endings_of(start, pairs_up_to(start, viewer, script, max_changes), viewer, script)
  proof endings_cover_every_pair(start, viewer, script, max_changes)
  proof if found.counts.same > 0 { earliest_is_the_witness(start, viewer, script, endings) }
  prove found.counts.tallies(endings, Counts {})
    and found.differs_from == earliest_difference(endings)
  prove found.has_stopped == (endings.count_of(:stopped) > 0)
  Finding { viewer, counts: found.counts, verdict: verdict_of(found, start, viewer, script) }
}

fn verdict_of<World: System>(
  found: Search<World>,
  start: World,
  viewer: World.Viewer,
  script: [World.Action],
) -> Verdict<World> {
  proved require keeps_a_leak(found, start, viewer, script)
  proved require is_sound(found, start, viewer, script)

  if found.first_leak is some(pair) {
    return :leak(reduce_leak(start, pair.changes, viewer, script, pair.variations))
  }

  if gap_in(found, start, viewer, script) is some(gap) { :inconclusive(gap) } else { :no_leak }
}

// What keeps a search that found no leak from counting as a pass.
fn gap_in<World: System>(
  found: Search<World>,
  start: World,
  viewer: World.Viewer,
  script: [World.Action],
) -> Gap? {
  proved require is_sound(found, start, viewer, script)

  if found.has_stopped { return :variation_not_comparable }
  if found.counts.same == 0 {
    return if found.counts.discarded == 0 { :no_changes } else { :all_discarded }
  }

  if not found.observes_from(start, viewer, script, 0) { return :nothing_observed }
  if found.differs_from is some(step) and not found.observes_from(start, viewer, script, step) {
    return :nothing_observed_after
  }

  // A world that holds a NaN differs even from itself, so its changes may all have done nothing.
  if start == start { none } else { :not_comparable }
}

// Whether the viewer observes anything at or after this step, in the pairs that were the same. They
// have counted all of her observations, so only the steps before this one have to be run again.
fn Search.observes_from(
  self,
  start: World,
  viewer: World.Viewer,
  script: [World.Action],
  step: Size,
) -> Bool {
  proved require is_total_seen(@observations, start, viewer, script)
  require step <= script.size
  claim result == sees_from(start, viewer, script, step)

  proof counting_finds_later_observations(@observations, start, viewer, script, step)
  @observations > count_observations_before(start, viewer, script, step)
}
