import ./tests/lockers { Action, Lockers }
import ./tests/tracker { Tracker, cats, left_out, two_searches }

test "each change is tried alone, and then after each other" {
  start = Lockers { items: [1, 0, 0] }
  expect search(start, :bo, [:look(:bo)], 1, :fail_check).counts == Counts { same: 3 }

  // Three changes are on offer after add(ann), two after remove(ann), and four after add(cy). One
  // of each undoes the first.
  expect search(start, :bo, [:look(:bo)], 2, :fail_check).counts
    == Counts { same: 3 + 6, unchanged: 3 }
}

test "a leak that takes two changes is missed by one" {
  start = Lockers { items: [2, 0, 0], flaw: :shared_quota }
  expect search(start, :bo, [:store(:bo)], 1, :fail_check).first_leak is none
  expect search(start, :bo, [:store(:bo)], each(2, 3), :fail_check).first_leak?.changes
    == [:add(:ann), :add(:ann)]
}

test "two changes that are each discarded can leak together" {
  start = Lockers { items: [1, 0, 0], flaw: :shared_cache, is_total_public: true }
  found = search(start, :bo, [:look(:ann), :look(:bo)], 2, :fail_check)
  expect found.counts == Counts { leaked: 2, discarded: 7, unchanged: 3 }
  expect found.first_leak?.changes == [:remove(:ann), :add(:cy)]
}

test "a leak keeps just the actions that it needs, and both runs" {
  start = Lockers { flaw: :shared_cache }
  script: List<Action> = [
    :look(:bo),
    :clear_cache,
    :store(:cy),
    :look(:ann),
    :store(:bo),
    :look(:bo),
    :look(:bo),
  ]
  leak = reduce_leak(start, [:add(:ann)], :bo, script, [])
  expect leak.script == [:look(:ann), :look(:bo)] and leak.step == 2
  expect leak.original.start == start and leak.changed.start.items == [1, 0, 0]
  expect leak.original.observations[2] == [:reply("0 stored"), :count("items", 0)]
  expect leak.changed.observations[2] == [:reply("1 stored"), :count("items", 0)]
}

test "a leak at the start needs no script" {
  leak = reduce_leak(Lockers { flaw: :shared_count }, [:add(:cy)], :bo, [:look(:bo)], [])
  expect leak.script.is_empty() and leak.step == 0
}

test "a change that only kept a published fact the same goes, once that isn't published" {
  start = Lockers { items: [0, 0, 1], flaw: :shared_cache }
  script: List<Action> = [:publish_total, :look(:ann), :look(:bo)]
  leak = reduce_leak(start, [:remove(:cy), :add(:ann)], :bo, script, [])
  expect leak.changes == [:add(:ann)] and leak.script == [:look(:ann), :look(:bo)]
}

// Lockers.apply panics at a remove that isn't on offer.
test "reducing never makes a change that a world doesn't offer" {
  start = Lockers { flaw: :shared_ids }
  leak = reduce_leak(start, [:add(:ann), :remove(:ann), :add(:cy)], :bo, [:store(:bo)], [])
  expect leak.changes.size == 1
}

test "a step goes along with its variation, and the rest are numbered by the reduced script" {
  leak = reduce_leak(Tracker {}, [], :bo, two_searches, [cats(1), left_out(2)])
  expect leak.script == [:search(:ann, "pay"), :ask(:bo)] and leak.variations == [cats(1)]

  later = reduce_leak(Tracker {}, [], :bo, two_searches, [cats(2)])
  expect later.script == [:search(:ann, "layoffs"), :ask(:bo)] and later.variations == [cats(1)]
}

test "a data change that a variation doesn't need goes" {
  leak = reduce_leak(Tracker { offers: [:extra_note] }, [:extra_note], :bo, two_searches, [cats(2)])
  expect leak.changes == [] and leak.variations == [cats(1)]
}

test "a variation that isn't needed goes, though its step has to stay" {
  noting = VariedStep<tracker.Action> { step: 1, variation: :replaced(:add_note(:ann)) }
  script: List<tracker.Action> = [:ask(:ann), :search(:ann, "cats"), :ask(:bo)]
  leak = reduce_leak(Tracker { flaw: :cats_with_note }, [], :bo, script, [noting, cats(2)])
  expect leak.script == script and leak.variations == [noting]
}

test "a step stays if a variation wouldn't be hidden without it" {
  // A gift can only pass for sharing once Ann has a note, and only sharing sets the last word.
  giving = VariedStep<tracker.Action> { step: 2, variation: :replaced(:give) }
  script: List<tracker.Action> = [:add_note(:ann), :share, :ask(:bo)]
  leak = reduce_leak(Tracker {}, [], :bo, script, [giving])
  expect leak.script == script and leak.variations == [giving]
}

test "a leak prints each varied action, and what became of it" {
  expect "{reduce_leak(Tracker {}, [], :bo, two_searches, [left_out(2)])}".lines() == [
    "  hidden change: leaving out step 1",
    "  0. at the start",
    `  1. search(ann, "layoffs")`,
    "       varied:   left out",
    "  2. ask(bo)",
    `       original: reply "layoffs"`,
    `       changed:  reply ""`,
  ]
}
