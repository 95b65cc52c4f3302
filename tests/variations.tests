// Checks in which what another customer does is varied.

import telltale { Counts, Finding, NotHidden }
import ./helpers { leak_of }
import ./tracker { Action, Customer, Tracker, cats, left_out, mended, two_searches }

fn check_bo(start: Tracker, script: [Action], max_changes: Int = 2) -> Finding<Tracker> {
  telltale.check(start, [Customer.bo], script, max_changes).findings[0]
}

fn passes_with(finding: Finding<Tracker>, counts: Counts) -> Bool {
  finding.verdict is :no_leak and finding.counts == counts
}

const mended_with_change = Tracker { ..mended, offers: [:extra_note] }

test "another customer's last search is a leak, with no data change" {
  finding = check_bo(Tracker {}, two_searches)
  expect finding.counts == Counts { same: 2, leaked: 6 }

  leak = leak_of(finding)
  expect leak.script == [:search(:ann, "layoffs"), :ask(:bo)] and leak.step == 2
  expect leak.changes == [] and leak.variations == [left_out(1)]
  expect leak.original.observations == [[], [], [:reply("layoffs")]]
  expect leak.changed.observations == [[], [], [:reply("")]]
  expect telltale.compare(Tracker {}, Tracker {}, :bo, leak.script, leak.variations) == :leaked(2)
  expect telltale.compare(mended, mended, :bo, leak.script, leak.variations) == :same(1)
}

test "each set of variations is tried once with each sequence of data changes, within one limit" {
  expect passes_with(check_bo(mended, two_searches), Counts { same: 8 })
  expect passes_with(check_bo(mended, two_searches, Int.max_value()), Counts { same: 8 })
  expect passes_with(check_bo(mended_with_change, two_searches), Counts { same: 14 })
  expect passes_with(check_bo(mended_with_change, two_searches, 1), Counts { same: 5 })
}

test "a replacement that prints as the action does leaves a pair unchanged" {
  finding = check_bo(mended, [:search(:ann, "cats"), :ask(:bo)])
  expect passes_with(finding, Counts { same: 1, unchanged: 1 })

  alone = check_bo(mended, [:search(:ann, "dogs"), :ask(:bo)])
  expect alone.verdict is :inconclusive(:no_changes) and alone.counts == Counts { unchanged: 1 }
}

test "what's only observed before the runs differ doesn't make a pass" {
  script: List<Action> = [:ask(:bo), :search(:ann, "layoffs")]
  finding = check_bo(mended, script)
  expect finding.verdict is :inconclusive(:nothing_observed_after)
  expect finding.counts == Counts { same: 2 }
  expect passes_with(check_bo(mended_with_change, script), Counts { same: 6 })

  // The first variation here changes nothing, so the runs don't differ from its step.
  repeated = check_bo(mended, [:search(:ann, "dogs"), :ask(:bo), :search(:ann, "layoffs")])
  expect repeated.verdict is :inconclusive(:nothing_observed_after)
}

test "a leak can need both a data change and a variation" {
  start = Tracker { flaw: :cats_with_note, offers: [:extra_note] }
  script: List<Action> = [:search(:ann, "layoffs"), :ask(:bo)]
  finding = check_bo(start, script)
  expect leak_of(finding).changes == [:extra_note] and leak_of(finding).variations == [cats(1)]
  expect "{finding}" == """
    bo: LEAK at step 2 (pairs: 5 same, 1 leaked, 0 discarded, 0 unchanged)
      hidden change: extra_note, then replacing step 1 with search(ann, "cats")
      0. at the start
      1. search(ann, "layoffs")
           varied:   replaced with search(ann, "cats")
      2. ask(bo)
           original: reply ""
           changed:  reply "cats"
    """
  expect passes_with(check_bo(start, script, 1), Counts { same: 3 })
}

test "a variation that isn't hidden fails the check, unless its pair is discarded" {
  expect check_bo(Tracker {}, [:give, :ask(:bo)]) fails problem
    and "{problem}" == "the change leaving out step 1 isn't hidden: it alters what bo may know"

  finding = check_bo(Tracker { is_count_published: true }, [:give, :ask(:bo)])
  expect finding.verdict is :inconclusive(:all_discarded)
  expect finding.counts == Counts { discarded: 1 }
}

test "the failure names all of the pair's changes" {
  expect check_bo(mended_with_change, [:ask(:bo), :share]) fails NotHidden {
    viewer: "bo",
    change: "extra_note, then leaving out step 2",
  }
}

test "a count that's always in sight leaks at the step that's left out" {
  finding = check_bo(Tracker { searches: 0 }, [:add_note(:bo), :search(:ann, "layoffs")])
  expect finding.counts == Counts { same: 1, leaked: 1 }

  leak = leak_of(finding)
  expect leak.script == [:search(:ann, "layoffs")] and leak.variations == [left_out(1)]
  expect leak.step == 1 and leak.original.observations[1] == [:count("searches", 1)]
  expect leak.changed.observations[1] == [:count("searches", 0)]
}

test "each viewer has variations of her own" {
  report = telltale.check(Tracker {}, Customer.all, two_searches)
  expect report.findings[0].verdict is :inconclusive(:no_changes)
  expect report.findings[1].verdict is :leak(_)
}
