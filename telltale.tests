import ./tests/lockers { Action, Lockers }

test "each change is tried alone, and then after each other" {
  start = Lockers { items: [1, 0, 0] }
  expect search(start, :bo, [:look(:bo)], 1).counts == Counts { same: 3 }

  // Three changes are on offer after add(ann), two after remove(ann), and four after add(cy). One
  // of each undoes the first.
  expect search(start, :bo, [:look(:bo)], 2).counts == Counts { same: 3 + 6, unchanged: 3 }
}

test "a leak that takes two changes is missed by one" {
  start = Lockers { items: [2, 0, 0], flaw: :shared_quota }
  expect search(start, :bo, [:store(:bo)], 1).first_leak is none
  expect search(start, :bo, [:store(:bo)], each(2, 3)).first_leak == [:add(:ann), :add(:ann)]
}

test "two changes that are each discarded can leak together" {
  start = Lockers { items: [1, 0, 0], flaw: :shared_cache, is_total_public: true }
  found = search(start, :bo, [:look(:ann), :look(:bo)], 2)
  expect found.counts == Counts { leaked: 2, discarded: 7, unchanged: 3 }
  expect found.first_leak == [:remove(:ann), :add(:cy)]
}

test "a leak keeps just the actions that it needs, and both runs" {
  start = Lockers { flaw: :shared_cache }
  script: List<Action> = [
    :look(:bo),
    :clear_cache,
    :store(:cy),
    :look(:ann),
    :store(:bo),
    :look(:bo),
    :look(:bo),
  ]
  leak = reduce_leak(start, [:add(:ann)], :bo, script)
  expect leak.script == [:look(:ann), :look(:bo)] and leak.step == 2
  expect leak.original.start == start and leak.changed.start.items == [1, 0, 0]
  expect leak.original.observations[2] == [:reply("0 stored"), :count("items", 0)]
  expect leak.changed.observations[2] == [:reply("1 stored"), :count("items", 0)]
}

test "a leak at the start needs no script" {
  leak = reduce_leak(Lockers { flaw: :shared_count }, [:add(:cy)], :bo, [:look(:bo)])
  expect leak.script.is_empty() and leak.step == 0
}

test "a change that only kept a published fact the same goes, once that isn't published" {
  start = Lockers { items: [0, 0, 1], flaw: :shared_cache }
  script: List<Action> = [:publish_total, :look(:ann), :look(:bo)]
  leak = reduce_leak(start, [:remove(:cy), :add(:ann)], :bo, script)
  expect leak.changes == [:add(:ann)] and leak.script == [:look(:ann), :look(:bo)]
}

// Lockers.apply panics at a remove that isn't on offer.
test "reducing never makes a change that a world doesn't offer" {
  start = Lockers { flaw: :shared_ids }
  leak = reduce_leak(start, [:add(:ann), :remove(:ann), :add(:cy)], :bo, [:store(:bo)])
  expect leak.changes.size == 1
}
