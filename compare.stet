// Running two worlds in step.

part of telltale

// How a pair of worlds compared. Step 0 is the start, and step n is the script's nth action.
// - same: the viewer made this many observations, and none of them differed.
// - leaked: her observations first differed at this step.
// - discarded: a published fact first differed at this step, and nothing had leaked before it.
// - not_hidden: the worlds differ in what she may know, so they weren't run.
pub type Comparison =
  | same(observations: Size)
  | leaked(step: Size)
  | discarded(step: Size)
  | not_hidden

// Runs a script on copies of two worlds, and stops at the first step where they differ to the
// viewer.
pub fn compare<World: System>(
  original: World,
  changed: World,
  viewer: World.Viewer,
  script: [World.Action],
) -> Comparison {
  // This comes before may_know, which can include the published facts.
  if original.published(viewer) != changed.published(viewer) { return :discarded(0) }
  if original.may_know(viewer) != changed.may_know(viewer) { return :not_hidden }

  at_start = original.observe_world(viewer)
  if at_start != changed.observe_world(viewer) { return :leaked(0) }

  var left = copy original, right = copy changed, observations = at_start.size
  for done, action in script {
    seen_left = advance(edit left, viewer, action)
    seen_right = advance(edit right, viewer, action)

    // The step that publishes a fact may also show it, and that's no leak.
    if left.published(viewer) != right.published(viewer) { return :discarded(done + 1) }
    if seen_left != seen_right { return :leaked(done + 1) }
    observations += seen_left.size
  }

  :same(observations)
}
