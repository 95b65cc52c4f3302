// The terms that the claims are written in. A run is defined by the developer's own functions,
// replayed from the start for each question, so it shares no code with `compare`. Later terms use
// `leaks`, which compare's claims tie to that definition.

part of telltale

// The first of a run's variations that's at this step.
spec fn variation_at<Action>(variations: [VariedStep<Action>], step: Int) -> Variation<Action>? {
  spec at = variations.find_where(varied => varied.step == step)

  claim if at is some(first) {
    identical(result, some(variations[first].variation))
  } else {
    result is none
  }

  last = variations.last() else return none
  if variation_at(variations[..variations.size - 1], step) is some(first) { return first }
  if last.step == step { last.variation } else { none }
}

// The action that a run takes at a step, if it takes one.
spec fn action_at<Action>(
  script: [Action],
  variations: [VariedStep<Action>],
  step: Int,
) -> Action? {
  if step <= 0 or step > script.size { return none }
  match variation_at(variations, step) {
    none => script[step - 1]
    some(:replaced(action)) => action
    some(:left_out) => none
  }
}

// The world once this many of the script's steps have been taken.
spec fn world_at<World: System>(
  start: World,
  script: [World.Action],
  variations: [VariedStep<World.Action>],
  step: Int,
) -> World {
  if step <= 0 or step > script.size { return start }
  world_after_action(
    world_at(start, script, variations, step - 1),
    action_at(script, variations, step),
  )
}

// What the viewer observes at a step.
spec fn seen_at<World: System>(
  start: World,
  viewer: World.Viewer,
  script: [World.Action],
  variations: [VariedStep<World.Action>],
  step: Int,
) -> List<Observation> {
  if step <= 0 or step > script.size { return start.observe_world(viewer) }
  before = world_at(start, script, variations, step - 1)
  seen_after_action(before, viewer, action_at(script, variations, step))
}

// How many observations the viewer makes before this step.
spec fn count_seen<World: System>(
  start: World,
  viewer: World.Viewer,
  script: [World.Action],
  step: Int,
) -> Int {
  range_list(0, step).sum(earlier => seen_at(start, viewer, script, [], earlier).size)
}

// Whether the viewer observes anything at all when this world runs the script.
spec fn sees_anything<World: System>(
  start: World,
  viewer: World.Viewer,
  script: [World.Action],
) -> Bool {
  opaque

  count_seen(start, viewer, script, script.size + 1) > 0
}

// Whether she observes anything at or after this step.
spec fn sees_from<World: System>(
  start: World,
  viewer: World.Viewer,
  script: [World.Action],
  from: Int,
) -> Bool {
  opaque

  any step in from..=script.size { seen_at(start, viewer, script, [], step).size > 0 }
}

// Whether a Run holds exactly what the viewer observes when its world runs this script.
spec fn is_record_of<World: System>(
  record: Run<World>,
  viewer: World.Viewer,
  script: [World.Action],
  variations: [VariedStep<World.Action>],
) -> Bool {
  opaque

  record.observations.size == script.size + 1 and every step, seen in record.observations {
    seen == seen_at(record.start, viewer, script, variations, step)
  }
}

// In these, `a` runs the script as it's written, and `b` runs it with the variations.

spec fn looks_same_at<World: System>(
  a: World,
  b: World,
  viewer: World.Viewer,
  script: [World.Action],
  variations: [VariedStep<World.Action>],
  step: Int,
) -> Bool {
  seen_at(a, viewer, script, [], step) == seen_at(b, viewer, script, variations, step)
}

spec fn publishes_same_at<World: System>(
  a: World,
  b: World,
  viewer: World.Viewer,
  script: [World.Action],
  variations: [VariedStep<World.Action>],
  step: Int,
) -> Bool {
  world_at(a, script, [], step).published(viewer)
    == world_at(b, script, variations, step).published(viewer)
}

// What b's world would be at this step without the step's own change. At step 0, that's its data.
spec fn world_without_change_at<World: System>(
  a: World,
  b: World,
  script: [World.Action],
  variations: [VariedStep<World.Action>],
  step: Int,
) -> World {
  if step <= 0 or step > script.size { return a }
  world_after_action(world_at(b, script, variations, step - 1), script[step - 1])
}

// Whether this step's change, if it has one, leaves alone what the viewer may know.
spec fn is_hidden_at<World: System>(
  a: World,
  b: World,
  viewer: World.Viewer,
  script: [World.Action],
  variations: [VariedStep<World.Action>],
  step: Int,
) -> Bool {
  if step <= 0 or step > script.size { return a.may_know(viewer) == b.may_know(viewer) }
  if variation_at(variations, step) is none { return true }
  before = world_at(b, script, variations, step - 1)
  leave_the_same_known(before, viewer, script[step - 1], action_at(script, variations, step))
}

// Whether each step before this one has the same observations and published facts, and no change
// that isn't hidden.
spec fn agrees_before<World: System>(
  a: World,
  b: World,
  viewer: World.Viewer,
  script: [World.Action],
  variations: [VariedStep<World.Action>],
  step: Int,
) -> Bool {
  every earlier in 0..step {
    looks_same_at(a, b, viewer, script, variations, earlier)
      and publishes_same_at(a, b, viewer, script, variations, earlier)
      and is_hidden_at(a, b, viewer, script, variations, earlier)
  }
}

// Whether two worlds start the same in all that the viewer may know, and first look different to
// her at this step. Up to and including it, they publish the same facts and each change is hidden.
spec fn first_leaks_at<World: System>(
  a: World,
  b: World,
  viewer: World.Viewer,
  script: [World.Action],
  variations: [VariedStep<World.Action>],
  step: Int,
) -> Bool {
  opaque

  0 <= step <= script.size
    and a.may_know(viewer) == b.may_know(viewer)
    and agrees_before(a, b, viewer, script, variations, step)
    and publishes_same_at(a, b, viewer, script, variations, step)
    and is_hidden_at(a, b, viewer, script, variations, step)
    and not looks_same_at(a, b, viewer, script, variations, step)
}

// Whether a pair gets to this step, isn't discarded there, and has a change there that can't be
// shown to be hidden. It's only called :not_hidden if what the viewer may know really differs.
spec fn is_refused_at<World: System>(
  refusal: Comparison,
  a: World,
  b: World,
  viewer: World.Viewer,
  script: [World.Action],
  variations: [VariedStep<World.Action>],
  step: Int,
) -> Bool {
  opaque

  unchanged = world_without_change_at(a, b, script, variations, step)
  changed = world_at(b, script, variations, step)
  agrees_before(a, b, viewer, script, variations, step)
    and publishes_same_at(a, b, viewer, script, variations, step)
    and not is_hidden_at(a, b, viewer, script, variations, step)
    and (refusal is :not_hidden) == is_known_comparable(unchanged, viewer)
    and if refusal is :not_hidden {
      not identical(unchanged.may_know(viewer), changed.may_know(viewer))
    }
}

// Whether a pair really ends in this way.
spec fn Comparison.is_true_of<World: System>(
  self,
  a: World,
  b: World,
  viewer: World.Viewer,
  script: [World.Action],
  variations: [VariedStep<World.Action>],
) -> Bool {
  match self {
    :same(seen) => agrees_before(a, b, viewer, script, variations, script.size + 1)
      and seen == count_seen(a, viewer, script, script.size + 1)
    :leaked(step) => first_leaks_at(a, b, viewer, script, variations, step)
    :discarded(step) => step <= script.size
      and agrees_before(a, b, viewer, script, variations, step)
      and not publishes_same_at(a, b, viewer, script, variations, step)
    :not_hidden | :known_not_comparable => any step in 0..=script.size {
      is_refused_at(self, a, b, viewer, script, variations, step)
    }
  }
}

// Whether this is said of every pair that leaks, or has a change that isn't hidden.
spec fn Comparison.misses_nothing<World: System>(
  self,
  a: World,
  b: World,
  viewer: World.Viewer,
  script: [World.Action],
  variations: [VariedStep<World.Action>],
) -> Bool {
  every step in 0..=script.size {
    (if first_leaks_at(a, b, viewer, script, variations, step) { self is :leaked(_) })
      and if is_refused_at(:not_hidden, a, b, viewer, script, variations, step) {
        self is :not_hidden
      }
  }
}

// Whether a Leak's fields all tell the truth about its two worlds.
spec fn Leak.is_real(self) -> Bool {
  first_leaks_at(@original.start, @changed.start, @viewer, @script, @variations, @step)
    and identical(@changed.start, world_after_changes(@original.start, @changes))
    and is_record_of(@original, @viewer, @script, [])
    and is_record_of(@changed, @viewer, @script, @variations)
}

// Whether dropping any one step, variation or data change would lose the leak.
spec fn Leak.is_reduced(self) -> Bool {
  opaque

  needs_every_step(@original.start, @changed.start, @viewer, @script, @variations)
    and (every at in 0..@variations.size {
      not leaks(@original.start, @changed.start, @viewer, @script, without(@variations, at, at + 1))
    })
    and every at in 0..@changes.size {
      rest = without(@changes, at, at + 1)

      // The `if` only supposes that this call returns, as it did when reducing made it.
      if leaks_through(@original.start, rest, @viewer, @script, @variations) returns _ {
        not changes_are_offered_and_leak(@original.start, rest, @viewer, @script, @variations)
      }
    }
}

// Whether a pair wouldn't leak if any one step were dropped, along with its variation.
spec fn needs_every_step<World: System>(
  a: World,
  b: World,
  viewer: World.Viewer,
  script: [World.Action],
  variations: [VariedStep<World.Action>],
) -> Bool {
  opaque

  every at in 0..script.size {
    not leaks(a, b, viewer, without(script, at, at + 1), without_step(variations, at + 1))
  }
}

// The variations once a step has been dropped. Its own goes, and the later ones move up.
spec fn without_step<Action>(
  variations: [VariedStep<Action>],
  step: Int,
) -> List<VariedStep<Action>> {
  claim result.size <= variations.size

  last = variations.last() else return []
  others = without_step(variations[..variations.size - 1], step)
  if last.step == step { return others }
  others + [if 0 < step < last.step { VariedStep { ..last, step: last.step - 1 } } else { last }]
}

// Whether these very data changes are on offer, and leak along with the variations.
spec fn changes_are_offered_and_leak<World: System>(
  start: World,
  changes: [World.Change],
  viewer: World.Viewer,
  script: [World.Action],
  variations: [VariedStep<World.Action>],
) -> Bool {
  are_changes_offered(start, changes, viewer)
    and leaks(start, world_after_changes(start, changes), viewer, script, variations)
}

// Whether a finding is about this viewer, counts each of her pairs once, and has a verdict that's
// borne out.
spec fn Finding.is_right(
  self,
  start: World,
  viewer: World.Viewer,
  script: [World.Action],
  max_changes: Int,
) -> Bool {
  opaque

  if not is_known_comparable(start, viewer) {
    return identical(@viewer, viewer)
      and @counts == Counts {}
      and @verdict is :inconclusive(:known_not_comparable)
  }

  pairs = pairs_up_to(start, viewer, script, max_changes)
  endings = endings_of(start, pairs, viewer, script)
  identical(@viewer, viewer) and @counts.tallies(endings, Counts {}) and match @verdict {
    :leak(leak) => identical(leak.viewer, viewer)
      and identical(leak.original.start, start)
      and leak.is_real()
      and leak.is_reduced()
      and is_subsequence(leak.script, script)
      and first_leaking(start, pairs, viewer, script) is some(first)
      and is_subsequence(texts_of(leak.changes), texts_of(first.changes))
      and are_changes_offered(start, leak.changes, viewer)
      and are_variations_offered<World>(leak.variations, viewer, leak.script)
    :no_leak => no_pair_leaks(start, viewer, script, max_changes)
      and @counts.leaked == 0
      and endings.count_of(:stopped) == 0
      and @counts.same > 0
      and sees_anything(start, viewer, script)
      and has_witness(start, viewer, script, endings)
      and start == start
    :inconclusive(gap) => no_pair_leaks(start, viewer, script, max_changes)
      and @counts.leaked == 0
      and (gap is :variation_not_comparable) == (endings.count_of(:stopped) > 0)
      and match gap {
        :no_changes => @counts.same == 0 and @counts.discarded == 0
        :all_discarded => @counts.same == 0 and @counts.discarded > 0
        :nothing_observed => @counts.same > 0 and not sees_anything(start, viewer, script)
        :nothing_observed_after => @counts.same > 0
          and sees_anything(start, viewer, script)
          and not has_witness(start, viewer, script, endings)
        :not_comparable => @counts.same > 0
          and sees_anything(start, viewer, script)
          and has_witness(start, viewer, script, endings)
          and start != start
        :known_not_comparable => false
        :variation_not_comparable => true
      }
  }
}

// Whether a pair was the same, and the viewer observed something once it really differed.
spec fn has_witness<World: System>(
  start: World,
  viewer: World.Viewer,
  script: [World.Action],
  endings: [Ending?],
) -> Bool {
  opaque

  any ending in endings {
    ending is some(:same(step)) and sees_from(start, viewer, script, step)
  }
}

// Whether no pair of up to this many of the changes on offer leaks.
spec fn no_pair_leaks<World: System>(
  start: World,
  viewer: World.Viewer,
  script: [World.Action],
  max_changes: Int,
) -> Bool {
  opaque

  every pair: Pair<World> {
    if 1 <= pair.size() <= max_changes and pair.is_offered(start, viewer, script) {
      pair.ending(start, viewer, script) is some(ending) and ending != :leaked
    }
  }
}

// Whether each pair of up to this many of the changes on offer leaves alone what the viewer may
// know. compare's claims say which are let off, such as one that's discarded by then.
spec fn all_pairs_are_hidden<World: System>(
  start: World,
  viewer: World.Viewer,
  script: [World.Action],
  max_changes: Int,
) -> Bool {
  opaque

  every pair: Pair<World> {
    if 1 <= pair.size() <= max_changes and pair.is_offered(start, viewer, script) {
      is_pair_hidden(start, pair, viewer, script)
    }
  }
}

spec fn is_pair_hidden<World: System>(
  start: World,
  pair: Pair<World>,
  viewer: World.Viewer,
  script: [World.Action],
) -> Bool {
  compare(start, world_after_changes(start, pair.changes), viewer, script, pair.variations)
    is not :not_hidden
}

spec fn is_known_comparable<World: System>(start: World, viewer: World.Viewer) -> Bool {
  start.may_know(viewer) == start.may_know(viewer)
}

// Whether all the changes on offer leave what the viewer may know exactly as it would have been.
spec fn keep_what_is_known<World: System>(
  start: World,
  viewer: World.Viewer,
  script: [World.Action],
) -> Bool {
  every pair: Pair<World> {
    if pair.is_offered(start, viewer, script) {
      every step in 0..=script.size { not pair.alters_what_is_known(start, viewer, script, step) }
    }
  }
}

spec fn Pair.alters_what_is_known(
  self,
  start: World,
  viewer: World.Viewer,
  script: [World.Action],
  step: Int,
) -> Bool {
  opaque

  changed = world_after_changes(start, @changes)
  not identical(
    world_without_change_at(start, changed, script, @variations, step).may_know(viewer),
    world_at(changed, script, @variations, step).may_know(viewer),
  )
}

spec fn are_changes_offered<World: System>(
  start: World,
  changes: [World.Change],
  viewer: World.Viewer,
) -> Bool {
  every at, change in changes {
    is_among(change, world_after_changes(start, changes[..at]).hidden_changes(viewer))
  }
}

// Whether each variation is on offer for its step's action.
spec fn are_variations_offered<World: System>(
  variations: [VariedStep<World.Action>],
  viewer: World.Viewer,
  script: [World.Action],
) -> Bool {
  every varied in variations { is_variation_offered<World>(varied, viewer, script) }
}

spec fn is_variation_offered<World: System>(
  varied: VariedStep<World.Action>,
  viewer: World.Viewer,
  script: [World.Action],
) -> Bool {
  1 <= varied.step <= script.size
    and is_among(
      varied.variation,
      variations_offered_for<World>(viewer, script[varied.step - 1]) else [],
    )
}

// The world once these changes have been made.
spec fn world_after_changes<World: System>(start: World, changes: [World.Change]) -> World {
  last = changes.last() else return start
  world_after_change(world_after_changes(start, changes[..changes.size - 1]), last)
}

// How each of these changes prints.
spec fn texts_of<Change: Shown>(changes: [Change]) -> List<Text?> {
  changes.map(change => text_of(change))
}

spec fn is_among<T: Exact>(item: T, items: [T]) -> Bool {
  any other in items { identical(other, item) }
}

// These are ordinary functions, since a spec function can't edit a world. No code calls them. A
// step that's left out takes no action.

fn world_after_action<World: System>(before: World, taken: World.Action?) -> World {
  action = taken else return before
  var world = copy before
  _ = world.step(action) catch _ { return world }
  world
}

fn seen_after_action<World: System>(
  before: World,
  viewer: World.Viewer,
  taken: World.Action?,
) -> List<Observation> {
  action = taken else return before.observe_world(viewer)
  var world = copy before
  reply = world.step(action) catch failure {
    return world.observe_step(viewer, action, :failed(failure)) + world.observe_world(viewer)
  }

  world.observe_step(viewer, action, :replied(reply)) + world.observe_world(viewer)
}

fn world_after_change<World: System>(before: World, change: World.Change) -> World {
  var world = copy before
  world.apply(change)
  world
}

fn leave_the_same_known<World: System>(
  before: World,
  viewer: World.Viewer,
  written: World.Action,
  taken: World.Action?,
) -> Bool {
  world_after_action(before, written).may_know(viewer)
    == world_after_action(before, taken).may_know(viewer)
}
