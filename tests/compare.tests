import telltale { Comparison }
import ./lockers { Action, Flaw, Lockers }

// Compares what Bo sees when Ann has one item with what he sees when she has two.
fn compare_for_bo(flaw: Flaw?, script: [Action]) -> Comparison {
  original = Lockers { items: [1, 0, 0], flaw }
  telltale.compare(original, Lockers { ..original, items: [2, 0, 0] }, :bo, script)
}

test "sound lockers look the same, though Ann's own replies differ" {
  expect compare_for_bo(none, [:look(:ann), :store(:bo), :look(:bo)]) == :same(6)
}

test "a reply leaks at the first step where it differs" {
  expect compare_for_bo(:shared_ids, [:look(:bo), :store(:bo), :store(:bo)]) == :leaked(2)
}

test "an error leaks, when the other world gives a reply" {
  expect compare_for_bo(:shared_quota, [:store(:bo), :store(:bo), :store(:bo)]) == :leaked(3)
}

test "a count leaks before any action" { expect compare_for_bo(:shared_count, []) == :leaked(0) }

test "a difference in a published fact is discarded, though the same step shows it" {
  expect compare_for_bo(none, [:look(:bo), :publish_total]) == :discarded(2)
}

test "a fact that shows before it's published has leaked" {
  expect compare_for_bo(:shared_ids, [:store(:bo), :publish_total]) == :leaked(1)
}

test "nothing is compared after a pair is discarded" {
  expect compare_for_bo(:shared_ids, [:publish_total, :store(:bo)]) == :discarded(1)
}

test "a published fact that's the same in both worlds excuses nothing" {
  original = Lockers { items: [1, 0, 1], flaw: :shared_cache, is_total_public: true }
  changed = Lockers { ..original, items: [2, 0, 0] }
  expect telltale.compare(original, changed, :bo, [:look(:ann), :look(:bo)]) == :leaked(2)
}

test "worlds that differ in what the viewer may know aren't a pair" {
  expect telltale.compare(Lockers {}, Lockers { items: [0, 1, 0] }, :bo, []) == :not_hidden
}

test "a fact that's public from the start discards a pair, whatever else differs" {
  original = Lockers { is_total_public: true }
  changed = Lockers { ..original, items: each([1, 0, 0], [0, 1, 0]) }
  expect telltale.compare(original, changed, :bo, [:look(:bo)]) == :discarded(0)
}
