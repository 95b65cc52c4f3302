// One pair, with variations of the developer's own.

import sim
import tasks
import telltale { Comparison, VariedStep }
import ./tracker { Action, Tracker, cats, left_out, mended, two_searches }

fn compare_varied(
  start: Tracker,
  script: [Action],
  variations: [VariedStep<Action>],
) -> Comparison {
  telltale.compare(start, start, :bo, script, variations)
}

test "a search that's left out or replaced shows in a later reply, until that's mended" {
  script: List<Action> = [:search(:ann, "layoffs"), :ask(:bo)]
  varied = each(left_out(1), cats(1))
  expect compare_varied(Tracker {}, script, [varied]) == :leaked(2)
  expect compare_varied(mended, script, [varied]) == :same(1)
}

test "a step that's left out keeps its number, and shows only what can be seen at any time" {
  run = telltale.run(Tracker { searches: 0 }, :bo, [:search(:bo, "pay"), :ask(:bo)], [left_out(1)])
  expect run.observations[1] == [:count("searches", 0)]
  expect run.observations[2] == [:reply(""), :count("searches", 0)]
}

test "a replacement is observed as the action that it is" {
  asking = VariedStep<Action> { step: 1, variation: :replaced(:ask(:bo)) }
  expect telltale.run(mended, :bo, [:ask(:ann)], [asking]).observations[1] == [:reply("")]
}

test "variations may be listed in any order" {
  expect compare_varied(Tracker {}, two_searches, [cats(2), left_out(1)]) == :leaked(4)
  expect compare_varied(Tracker { searches: 0 }, two_searches, [cats(2), left_out(1)]) == :leaked(1)
}

test "a variation that alters what the viewer may know is refused, even if its step shows it" {
  expect compare_varied(Tracker {}, [:give], [left_out(1)]) == :not_hidden
  expect compare_varied(Tracker { searches: 0 }, [:give], [cats(1)]) == :not_hidden
}

test "it isn't refused if the pair leaked sooner, or is discarded by then" {
  script: List<Action> = [:search(:ann, "pay"), :ask(:bo), :give]
  expect compare_varied(Tracker {}, script, [left_out(1), left_out(3)]) == :leaked(2)
  expect compare_varied(Tracker { is_count_published: true }, script, [left_out(3)])
    == :discarded(3)
}

test "whether a variation is hidden goes by the changed world" {
  (empty, noted) = (Tracker {}, Tracker { notes: [1, 0] })
  expect telltale.compare(empty, noted, :bo, [:share], [left_out(1)]) == :not_hidden
  expect telltale.compare(noted, empty, :bo, [:share], [left_out(1)]) == :same(0)
}

test "a variation that can't be run is never just skipped" {
  variations: List<VariedStep<Action>> = each([left_out(0)], [left_out(5)], [left_out(2), cats(2)])
  sim.allow_panics(2)
  expect tasks.isolated(() => compare_varied(mended, two_searches, variations)) fails _
  expect tasks.isolated(() => telltale.run(mended, :bo, two_searches, variations)) fails _
}
