// Running two worlds in step.

part of telltale

// How a pair of worlds compared. Step 0 is the start, and step n is the script's nth action.
// - same: the viewer made this many observations, and none of them differed.
// - leaked: her observations first differed at this step.
// - discarded: a published fact first differed at this step, and nothing had leaked before it.
// - not_hidden: the worlds differ in what she may know, so they weren't run.
// - known_not_comparable: what she may know of the original isn't == to itself, as a NaN isn't. So
//   there's no telling whether they differ in it, and they weren't run.
pub type Comparison =
  | same(observations: Size)
  | leaked(step: Size)
  | discarded(step: Size)
  | not_hidden
  | known_not_comparable

// Runs a script on copies of two worlds, and stops at the first step where they differ to the
// viewer.
pub fn compare<World: System>(
  original: World,
  changed: World,
  viewer: World.Viewer,
  script: [World.Action],
) -> Comparison {
  claim (result is :not_hidden | :known_not_comparable)
    == (original.published(viewer) == changed.published(viewer)
      and original.may_know(viewer) != changed.may_know(viewer))

  // Worlds are only said to differ in what she may know if they really do.
  claim if result is :not_hidden {
    not identical(original.may_know(viewer), changed.may_know(viewer))
  }

  claim if result is :known_not_comparable { not is_known_comparable(original, viewer) }

  claim if result is :same(_) {
    agrees_before(original, changed, viewer, script, script.size + 1)
  }

  claim if result is :same(seen) {
    seen == count_seen(original, viewer, script, script.size + 1)
  }

  claim if result is :leaked(step) { first_leaks_at(original, changed, viewer, script, step) }
  claim if result is :discarded(step) {
    step <= script.size
      and agrees_before(original, changed, viewer, script, step)
      and not publishes_same_at(original, changed, viewer, script, step)
  }

  // No leak is missed, and two copies of one world are never said to leak.
  claim every step in 0..=script.size {
    if first_leaks_at(original, changed, viewer, script, step) { result is :leaked(_) }
  }

  claim if identical(original, changed) { result is not :leaked(_) }

  // This comes before may_know, which can include the published facts.
  if original.published(viewer) != changed.published(viewer) { return :discarded(0) }

  known = original.may_know(viewer)
  if known != changed.may_know(viewer) {
    return if known == known { :not_hidden } else { :known_not_comparable }
  }

  at_start = original.observe_world(viewer)
  if at_start != changed.observe_world(viewer) { return :leaked(0) }

  var left = copy original, right = copy changed, observations = at_start.size
  for done, action in script {
    invariant identical(left, world_at(original, script, done))
    invariant identical(right, world_at(changed, script, done))
    invariant agrees_before(original, changed, viewer, script, done + 1)
    invariant observations == count_seen(original, viewer, script, done + 1)

    seen_left = advance(edit left, viewer, action)
    seen_right = advance(edit right, viewer, action)

    // The step that publishes a fact may also show it, and that's no leak.
    if left.published(viewer) != right.published(viewer) { return :discarded(done + 1) }
    if seen_left != seen_right { return :leaked(done + 1) }
    observations += seen_left.size
  }

  :same(observations)
}
