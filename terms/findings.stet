// The package's main promise, which `check` claims of each finding. The rest of this folder defines
// the terms that it's written in, each file using those before it: runs, comparisons, offers,
// endings and leaks. No code calls any of them.
//
// `opaque` doesn't change what a term means. It has the prover look inside only as a last resort,
// which keeps a proof that just passes the term along from getting lost in it.

part of telltale

// Whether a finding is about this viewer, counts each of her pairs once, and has a verdict that's
// borne out.
spec fn Finding.is_right(
  self,
  start: World,
  viewer: World.Viewer,
  script: [World.Action],
  max_changes: Int,
) -> Bool {
  if not is_known_comparable(start, viewer) {
    return identical(@viewer, viewer)
      and @counts == Counts {}
      and @verdict is :inconclusive(:known_not_comparable)
  }

  pairs = pairs_up_to(start, viewer, script, max_changes)
  endings = endings_of(start, pairs, viewer, script)
  identical(@viewer, viewer) and @counts.tallies(endings, Counts {}) and match @verdict {
    :leak(leak) => identical(leak.viewer, viewer)
      and identical(leak.original.start, start)
      and leak.is_real()
      and leak.is_reduced()
      and is_subsequence(leak.script, script)
      and first_leaking(start, pairs, viewer, script) is some(first)
      and is_subsequence(texts_of(leak.changes), texts_of(first.changes))
      and are_changes_offered(start, leak.changes, viewer)
      and are_variations_offered<World>(leak.variations, viewer, leak.script)
    :no_leak => no_pair_leaks(start, viewer, script, max_changes)
      and @counts.leaked == 0
      and endings.count_of(:stopped) == 0
      and @counts.same > 0
      and sees_from(start, viewer, script, 0)
      and has_witness(start, viewer, script, endings)
      and start == start
    :inconclusive(gap) => no_pair_leaks(start, viewer, script, max_changes)
      and @counts.leaked == 0
      and (gap is :variation_not_comparable) == (endings.count_of(:stopped) > 0)
      and match gap {
        :no_changes => @counts.same == 0 and @counts.discarded == 0
        :all_discarded => @counts.same == 0 and @counts.discarded > 0
        :nothing_observed => @counts.same > 0 and not sees_from(start, viewer, script, 0)
        :nothing_observed_after => @counts.same > 0
          and sees_from(start, viewer, script, 0)
          and not has_witness(start, viewer, script, endings)
        :not_comparable => @counts.same > 0
          and sees_from(start, viewer, script, 0)
          and has_witness(start, viewer, script, endings)
          and start != start
        :known_not_comparable => false
        :variation_not_comparable => true
      }
  }
}

// Whether a pair was the same, and the viewer observed something once it really differed.
spec fn has_witness<World: System>(
  start: World,
  viewer: World.Viewer,
  script: [World.Action],
  endings: [Ending?],
) -> Bool {
  any ending in endings {
    ending is some(:same(step)) and sees_from(start, viewer, script, step)
  }
}

// Whether no pair of up to this many of the changes on offer leaks.
spec fn no_pair_leaks<World: System>(
  start: World,
  viewer: World.Viewer,
  script: [World.Action],
  max_changes: Int,
) -> Bool {
  every pair: Pair<World> {
    if 1 <= pair.size() <= max_changes and pair.is_offered(start, viewer, script) {
      pair.ending(start, viewer, script) is some(ending) and ending != :leaked
    }
  }
}

// Whether each pair of up to this many of the changes on offer leaves alone what the viewer may
// know. compare's claims say which are let off, such as one that's discarded by then.
spec fn all_pairs_are_hidden<World: System>(
  start: World,
  viewer: World.Viewer,
  script: [World.Action],
  max_changes: Int,
) -> Bool {
  every pair: Pair<World> {
    if 1 <= pair.size() <= max_changes and pair.is_offered(start, viewer, script) {
      is_pair_hidden(start, pair, viewer, script)
    }
  }
}

spec fn is_pair_hidden<World: System>(
  start: World,
  pair: Pair<World>,
  viewer: World.Viewer,
  script: [World.Action],
) -> Bool {
  compare(start, world_after_changes(start, pair.changes), viewer, script, pair.variations)
    is not :not_hidden
}

// Whether all the changes on offer leave what the viewer may know exactly as it would have been.
spec fn keep_what_is_known<World: System>(
  start: World,
  viewer: World.Viewer,
  script: [World.Action],
) -> Bool {
  every pair: Pair<World> {
    if pair.is_offered(start, viewer, script) {
      every step in 0..=script.size { not pair.alters_what_is_known(start, viewer, script, step) }
    }
  }
}

spec fn Pair.alters_what_is_known(
  self,
  start: World,
  viewer: World.Viewer,
  script: [World.Action],
  step: Int,
) -> Bool {
  opaque  // Without this, the proof of one_is_not_hidden reaches the prover's limit.

  changed = world_after_changes(start, @changes)
  not identical(
    world_without_change_at(start, changed, script, @variations, step).may_know(viewer),
    world_at(changed, script, @variations, step).may_know(viewer),
  )
}
