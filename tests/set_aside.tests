// Checks that are asked to set aside the pairs that aren't hidden.

import telltale { Counts, NotHidden, Report }
import ./helpers { leak_of }
import ./tracker { Action, Customer, Tracker, left_out, mended }

fn check_setting_aside(start: Tracker, script: [Action], max_changes: Int = 2) -> Report<Tracker> {
  telltale.check(start, [Customer.bo], script, max_changes, when_not_hidden: :set_aside)
}

const with_gift: List<Action> = [:search(:ann, "layoffs"), :give, :ask(:bo)]

test "pairs that are set aside are counted apart, and the report can be clean" {
  report = check_setting_aside(mended, with_gift)
  expect report.is_clean()
  expect "{report}"
    == "bo: no leak (pairs: 2 same, 0 leaked, 0 discarded, 0 unchanged, 3 set aside)"

  single = check_setting_aside(mended, with_gift, 1).findings[0]
  expect single.verdict is :no_leak and single.counts == Counts { same: 2, set_aside: 1 }
}

test "a pair that isn't hidden fails a check that doesn't ask, and is refused by itself" {
  expect telltale.check(mended, [Customer.bo], with_gift) fails NotHidden {
    viewer: "bo",
    change: "leaving out step 2",
  }

  expect telltale.compare(mended, mended, :bo, with_gift, [left_out(2)]) == :not_hidden
}

// Expects the leak of Ann's search, and returns the counts.
fn counts_with_leak(script: [Action]) -> Counts {
  finding = check_setting_aside(Tracker {}, script).findings[0]
  leak = leak_of(finding)
  expect leak.script == [:search(:ann, "layoffs"), :ask(:bo)]
  expect leak.variations == [left_out(1)] and leak.step == 2
  finding.counts
}

test "a leak is found after a pair has been set aside" {
  expect counts_with_leak([:give, :search(:ann, "layoffs"), :ask(:bo)])
    == Counts { leaked: 2, set_aside: 3 }
}

test "a pair that leaks before it stops being hidden isn't set aside" {
  expect counts_with_leak([:search(:ann, "layoffs"), :ask(:bo), :give])
    == Counts { leaked: 4, set_aside: 1 }
}

test "a leak that needs two variations is found after a shorter pair has been set aside" {
  start = Tracker { notes: [1, 0], flaw: :cats_with_note }
  script: List<Action> = [:give, :search(:ann, "cats"), :search(:ann, "cats"), :ask(:bo)]
  finding = check_setting_aside(start, script).findings[0]
  expect finding.counts == Counts { same: 4, leaked: 1, unchanged: 3, set_aside: 5 }

  // Reducing drops one search along with its variation.
  expect finding.verdict is :leak(leak)
    and leak.script == script[2..]
    and leak.variations == [left_out(1)]
}

test "a pair that differs in a published fact is discarded, and not set aside" {
  start = Tracker { ..mended, is_count_published: true }
  report = telltale.check(start, [Customer.bo], with_gift, 2, each(:fail_check, :set_aside))
  expect "{report}" == "bo: no leak (pairs: 2 same, 0 leaked, 3 discarded, 0 unchanged)"
}

test "data changes are judged together, even if the first alone was set aside" {
  start = Tracker { ..mended, offers: [:extra_note, :add_to_bo(1), :add_to_bo(-1)] }
  finding = check_setting_aside(start, [:ask(:bo)]).findings[0]
  expect finding.verdict is :no_leak
  expect finding.counts == Counts { same: 2, unchanged: 2, set_aside: 8 }
}

test "each viewer has her own count, and one's pairs don't hide another's leak" {
  report = telltale.check(Tracker { offers: [:extra_note] }, Customer.all, with_gift, 2, :set_aside)
  [ann, bo] = report.findings else panic("a viewer was missed")
  expect ann.verdict is :inconclusive(:no_changes) and ann.counts == Counts { set_aside: 2 }
  expect bo.verdict is :leak(_) and bo.counts == Counts { same: 2, leaked: 4, set_aside: 4 }
}

test "setting every pair aside isn't a pass" {
  report = check_setting_aside(mended, [:ask(:bo), :give, :ask(:bo)])
  expect report.findings[0].verdict is :inconclusive(:no_changes) and not report.is_clean()
  expect report.findings[0].counts == Counts { set_aside: 1 }
  expect "{report}".starts_with("bo: inconclusive, since every pair was set aside or unchanged (")
}

test "what's only observed after a change that's set aside doesn't make a pass" {
  finding = check_setting_aside(mended, [:give, :ask(:bo), :search(:ann, "layoffs")]).findings[0]
  expect finding.verdict is :inconclusive(:nothing_observed_after)
  expect finding.counts == Counts { same: 2, set_aside: 3 }
}
