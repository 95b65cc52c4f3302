import telltale { NotClean, NotHidden, Observation }
import ./lockers { Lockers, Tenant }

test "a leak shows the change, the steps that agree, and both sides of the one that doesn't" {
  start = Lockers { items: [1, 0, 0], flaw: :shared_quota }
  report = telltale.check(start, [Tenant.bo, :cy], [:store(:bo), :look(:cy), :store(:bo)])
  expect "{report}" == """
    bo: LEAK at step 2 (pairs: 5 same, 4 leaked, 0 discarded, 3 unchanged)
      hidden change: add(ann), then add(ann)
      0. at the start
           both:     count "items" = 0
      1. store(bo)
           both:     reply "item 1", count "items" = 1
      2. store(bo)
           original: reply "item 2", count "items" = 2
           changed:  error "full", count "items" = 1
    cy: no leak (pairs: 9 same, 0 leaked, 0 discarded, 3 unchanged)
    """
}

test "a leak at the start has only that step" {
  expect "{telltale.check(Lockers { flaw: :shared_count }, [Tenant.bo], [], 1)}" == """
    bo: LEAK at step 0 (pairs: 0 same, 2 leaked, 0 discarded, 0 unchanged)
      hidden change: add(ann)
      0. at the start
           original: count "items" = 0
           changed:  count "items" = 1
    """
}

test "require_clean fails with the report, unless it's clean" {
  expect telltale.check(Lockers {}, [Tenant.bo], []).require_clean() succeeds
  expect telltale.check(Lockers {}, List<Tenant>(), []).require_clean() fails NotClean {
    report: "inconclusive, since there were no viewers",
  }

  expect telltale.check(Lockers {}, [Tenant.bo], [:publish_total], 1)
    .require_clean() fails NotClean {
      report: "bo: inconclusive, since every changed world differed in a published fact (pairs: 0 same, 0 leaked, 2 discarded, 0 unchanged)",
    }
}

test "a difference in white space can be seen" {
  expect "{Observation.reply("a \n")}" == `reply "a \n"`
}

test "a change that isn't hidden is named" {
  problem = NotHidden { viewer: "bo", change: "add(bo)" }
  expect "{problem}" == "the change add(bo) isn't hidden: it alters what bo may know"
}
