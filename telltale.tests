import ./tests/lockers { Lockers }

test "each change is tried alone, and then after each other" {
  start = Lockers { items: [1, 0, 0] }
  expect search(start, :bo, [:look(:bo)], 1).counts == Counts { same: 3 }

  // Three changes are on offer after add(ann), two after remove(ann), and four after add(cy).
  expect search(start, :bo, [:look(:bo)], 2).counts == Counts { same: 3 + 9 }
}

test "a leak that takes two changes is missed by one" {
  start = Lockers { items: [2, 0, 0], flaw: :shared_quota }
  expect search(start, :bo, [:store(:bo)], 1).first_leak is none
  expect search(start, :bo, [:store(:bo)], each(2, 3)).first_leak == [:add(:ann), :add(:ann)]
}

test "two changes that are each discarded can leak together" {
  start = Lockers { items: [1, 0, 0], flaw: :shared_cache, is_total_public: true }
  found = search(start, :bo, [:look(:ann), :look(:bo)], 2)
  expect found.counts == Counts { same: 3, discarded: 7, leaked: 2 }
  expect found.first_leak == [:remove(:ann), :add(:cy)]
}
