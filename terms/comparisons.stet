// What it means for two runs to be the same, to leak, or to be discarded or refused. Throughout,
// `a` runs the script as it's written, and `b` runs it with the variations.

part of telltale

// Whether a pair really ends in this way.
spec fn Comparison.is_true_of<World: System>(
  self,
  a: World,
  b: World,
  viewer: World.Viewer,
  script: [World.Action],
  variations: [VariedStep<World.Action>],
) -> Bool {
  match self {
    :same(seen) => agrees_before(a, b, viewer, script, variations, script.size + 1)
      and is_total_seen(seen, a, viewer, script)
    :leaked(step) => first_leaks_at(a, b, viewer, script, variations, step)
    :discarded(step) => step <= script.size
      and agrees_before(a, b, viewer, script, variations, step)
      and not publishes_same_at(a, b, viewer, script, variations, step)
    :not_hidden | :known_not_comparable => any step in 0..=script.size {
      is_refused_at(self, a, b, viewer, script, variations, step)
    }
  }
}

// Whether this is said of every pair that leaks, or has a change that isn't hidden.
spec fn Comparison.misses_nothing<World: System>(
  self,
  a: World,
  b: World,
  viewer: World.Viewer,
  script: [World.Action],
  variations: [VariedStep<World.Action>],
) -> Bool {
  every step in 0..=script.size {
    (if first_leaks_at(a, b, viewer, script, variations, step) { self is :leaked(_) })
      and if is_refused_at(:not_hidden, a, b, viewer, script, variations, step) {
        self is :not_hidden
      }
  }
}

// Whether two worlds start the same in all that the viewer may know, and first look different to
// her at this step. Up to and including it, they publish the same facts and each change is hidden.
spec fn first_leaks_at<World: System>(
  a: World,
  b: World,
  viewer: World.Viewer,
  script: [World.Action],
  variations: [VariedStep<World.Action>],
  step: Int,
) -> Bool {
  opaque  // Without this, the proofs of reduce_leak and check_viewer reach the prover's limit.

  0 <= step <= script.size
    and a.may_know(viewer) == b.may_know(viewer)
    and agrees_before(a, b, viewer, script, variations, step)
    and publishes_same_at(a, b, viewer, script, variations, step)
    and is_hidden_at(a, b, viewer, script, variations, step)
    and not looks_same_at(a, b, viewer, script, variations, step)
}

// Whether a pair gets to this step, isn't discarded there, and has a change there that can't be
// shown to be hidden. It's only called :not_hidden if what the viewer may know really differs.
spec fn is_refused_at<World: System>(
  refusal: Comparison,
  a: World,
  b: World,
  viewer: World.Viewer,
  script: [World.Action],
  variations: [VariedStep<World.Action>],
  step: Int,
) -> Bool {
  opaque  // Without this, the proof of one_is_not_hidden reaches the prover's limit.

  unchanged = world_without_change_at(a, b, script, variations, step)
  changed = world_at(b, script, variations, step)
  agrees_before(a, b, viewer, script, variations, step)
    and publishes_same_at(a, b, viewer, script, variations, step)
    and not is_hidden_at(a, b, viewer, script, variations, step)
    and (refusal is :not_hidden) == is_known_comparable(unchanged, viewer)
    and if refusal is :not_hidden {
      not identical(unchanged.may_know(viewer), changed.may_know(viewer))
    }
}

// Whether each step before this one has the same observations and published facts, and no change
// that isn't hidden.
spec fn agrees_before<World: System>(
  a: World,
  b: World,
  viewer: World.Viewer,
  script: [World.Action],
  variations: [VariedStep<World.Action>],
  step: Int,
) -> Bool {
  every earlier in 0..step {
    looks_same_at(a, b, viewer, script, variations, earlier)
      and publishes_same_at(a, b, viewer, script, variations, earlier)
      and is_hidden_at(a, b, viewer, script, variations, earlier)
  }
}

spec fn looks_same_at<World: System>(
  a: World,
  b: World,
  viewer: World.Viewer,
  script: [World.Action],
  variations: [VariedStep<World.Action>],
  step: Int,
) -> Bool {
  seen_at(a, viewer, script, [], step) == seen_at(b, viewer, script, variations, step)
}

spec fn publishes_same_at<World: System>(
  a: World,
  b: World,
  viewer: World.Viewer,
  script: [World.Action],
  variations: [VariedStep<World.Action>],
  step: Int,
) -> Bool {
  world_at(a, script, [], step).published(viewer)
    == world_at(b, script, variations, step).published(viewer)
}

// Whether this step's change, if it has one, leaves alone what the viewer may know.
spec fn is_hidden_at<World: System>(
  a: World,
  b: World,
  viewer: World.Viewer,
  script: [World.Action],
  variations: [VariedStep<World.Action>],
  step: Int,
) -> Bool {
  if step <= 0 or step > script.size { return a.may_know(viewer) == b.may_know(viewer) }
  if variation_at(variations, step) is none { return true }
  before = world_at(b, script, variations, step - 1)
  leave_the_same_known(before, viewer, script[step - 1], action_at(script, variations, step))
}

// What b's world would be at this step without the step's own change. At step 0, that's its data.
spec fn world_without_change_at<World: System>(
  a: World,
  b: World,
  script: [World.Action],
  variations: [VariedStep<World.Action>],
  step: Int,
) -> World {
  if step <= 0 or step > script.size { return a }
  world_after_action(world_at(b, script, variations, step - 1), script[step - 1])
}

spec fn is_known_comparable<World: System>(start: World, viewer: World.Viewer) -> Bool {
  start.may_know(viewer) == start.may_know(viewer)
}

fn leave_the_same_known<World: System>(
  before: World,
  viewer: World.Viewer,
  written: World.Action,
  taken: World.Action?,
) -> Bool {
  world_after_action(before, written).may_know(viewer)
    == world_after_action(before, taken).may_know(viewer)
}
