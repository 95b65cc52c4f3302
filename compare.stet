// Running two worlds in step.

part of telltale

// How a pair of worlds compared. Step 0 is the start, and step n is the script's nth action.
// - same: the viewer made this many observations, and none of them differed.
// - leaked: her observations first differed at this step.
// - discarded: a published fact first differed at this step, and nothing had leaked before it.
// - not_hidden: the worlds start out different in what she may know, so they weren't run. Or a
//   variation left the changed world different in that from what its action would have.
// - known_not_comparable: there's no telling, since what she may know without that change isn't ==
//   to itself, as a NaN isn't.
pub type Comparison =
  | same(observations: Size)
  | leaked(step: Size)
  | discarded(step: Size)
  | not_hidden
  | known_not_comparable

// Runs a script on copies of two worlds, and stops at the first step where they differ to the
// viewer. The changed world runs the variations, which have to be at different steps of the script.
pub fn compare<World: System>(
  original: World,
  changed: World,
  viewer: World.Viewer,
  script: [World.Action],
  variations: [VariedStep<World.Action>] = [],
) -> Comparison {
  require fit_script(variations, script.size)
  claim result.is_true_of(original, changed, viewer, script, variations)
  claim result.misses_nothing(original, changed, viewer, script, variations)

  claim if original.published(viewer) == changed.published(viewer)
      and original.may_know(viewer) != changed.may_know(viewer) {
    result is :not_hidden | :known_not_comparable
  }

  // Two copies of one world that run the same script are never said to leak.
  claim if identical(original, changed) and variations.size == 0 { result is not :leaked(_) }

  run_pair(original, changed, viewer, script, variations)
}

// This is `compare` without its test of the variations, for those that reducing has made.
fn run_pair<World: System>(
  original: World,
  changed: World,
  viewer: World.Viewer,
  script: [World.Action],
  variations: [VariedStep<World.Action>],
) -> Comparison {
  claim result.is_true_of(original, changed, viewer, script, variations)
  claim result.misses_nothing(original, changed, viewer, script, variations)

  // A pair with no variations gets its own copy of the loop, which doesn't look for them.
  if variations.is_empty() { return run_in_step(original, changed, viewer, script, []) }
  run_in_step(original, changed, viewer, script, variations)
}

inline fn run_in_step<World: System>(
  original: World,
  changed: World,
  viewer: World.Viewer,
  script: [World.Action],
  variations: [VariedStep<World.Action>],
) -> Comparison {
  claim result.is_true_of(original, changed, viewer, script, variations)
  claim result.misses_nothing(original, changed, viewer, script, variations)

  // This comes before may_know, which can include the published facts.
  if original.published(viewer) != changed.published(viewer) { return :discarded(0) }
  if refusal_of(original, changed, viewer) is some(refusal) {
    prove is_refused_at(refusal, original, changed, viewer, script, variations, 0)
    return refusal
  }

  at_start = original.observe_world(viewer)
  if at_start != changed.observe_world(viewer) { return :leaked(0) }

  var left = copy original, right = copy changed, observations = at_start.size
  for done, action in script {
    invariant identical(left, world_at(original, script, [], done))
    invariant identical(right, world_at(changed, script, variations, done))
    invariant agrees_before(original, changed, viewer, script, variations, done + 1)
    invariant observations == count_seen(original, viewer, script, done + 1)
    invariant returns_before(original, viewer, script, done + 1)

    seen_left = advance(edit left, viewer, action)
    (seen_right, refusal) = match find_variation(variations, done + 1) {
      some(variation) => try_variation(edit right, viewer, action, variation)
      none => (advance(edit right, viewer, action), none)
    }

    // The step that was just taken is the one that the terms describe.
    prove identical(left, world_at(original, script, [], done + 1))
    prove identical(right, world_at(changed, script, variations, done + 1))
    prove seen_left == seen_at(original, viewer, script, [], done + 1)
    prove seen_right == seen_at(changed, viewer, script, variations, done + 1)
    prove (refusal is none) == is_hidden_at(original, changed, viewer, script, variations, done + 1)

    // The step that publishes a fact may also show it, and that's no leak.
    if left.published(viewer) != right.published(viewer) { return :discarded(done + 1) }
    if refusal is some(reason) {
      prove is_refused_at(reason, original, changed, viewer, script, variations, done + 1)
      return reason
    }

    if seen_left != seen_right { return :leaked(done + 1) }
    observations += seen_left.size
  }

  :same(observations)
}

// Runs a variation in place of an action. Returns what the viewer observes, and the refusal if it
// can't be shown to be hidden from her.
fn try_variation<World: System>(
  edit world: World,
  viewer: World.Viewer,
  action: World.Action,
  variation: Variation<World.Action>,
) -> (List<Observation>, Comparison?) {
  var unvaried = copy world
  _ = attempt(edit unvaried, action)
  seen = advance_varied(edit world, viewer, variation)
  (seen, refusal_of(unvaried, world, viewer))
}

// How a pair ends if a world without a change and one with it aren't equal in what she may know.
fn refusal_of<World: System>(
  unchanged: World,
  changed: World,
  viewer: World.Viewer,
) -> Comparison? {
  known = unchanged.may_know(viewer)
  if known == changed.may_know(viewer) { return none }
  if known == known { :not_hidden } else { :known_not_comparable }
}
