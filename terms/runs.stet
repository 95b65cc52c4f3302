// What a run is. It's defined by the developer's own functions, replayed from the start for each
// question, so it shares no code with `run` or `compare`.

part of telltale

// The world once these changes have been made.
spec fn world_after_changes<World: System>(start: World, changes: [World.Change]) -> World {
  last = changes.last() else return start
  world_after_change(world_after_changes(start, changes[..changes.size - 1]), last)
}

// The first of a run's variations that's at this step.
spec fn variation_at<Action>(variations: [VariedStep<Action>], step: Int) -> Variation<Action>? {
  spec at = variations.find_where(varied => varied.step == step)

  claim if at is some(first) {
    identical(result, some(variations[first].variation))
  } else {
    result is none
  }

  last = variations.last() else return none
  if variation_at(variations[..variations.size - 1], step) is some(first) { return first }
  if last.step == step { last.variation } else { none }
}

// The action that a run takes at a step, if it takes one.
spec fn action_at<Action>(
  script: [Action],
  variations: [VariedStep<Action>],
  step: Int,
) -> Action? {
  if step <= 0 or step > script.size { return none }
  match variation_at(variations, step) {
    none => script[step - 1]
    some(:replaced(action)) => action
    some(:left_out) => none
  }
}

// The world once this many of the script's steps have been taken.
spec fn world_at<World: System>(
  start: World,
  script: [World.Action],
  variations: [VariedStep<World.Action>],
  step: Int,
) -> World {
  if step <= 0 or step > script.size { return start }
  world_after_action(
    world_at(start, script, variations, step - 1),
    action_at(script, variations, step),
  )
}

// What the viewer observes at a step.
spec fn seen_at<World: System>(
  start: World,
  viewer: World.Viewer,
  script: [World.Action],
  variations: [VariedStep<World.Action>],
  step: Int,
) -> List<Observation> {
  if step <= 0 or step > script.size { return start.observe_world(viewer) }
  before = world_at(start, script, variations, step - 1)
  seen_after_action(before, viewer, action_at(script, variations, step))
}

// How many observations the viewer makes before this step.
spec fn count_seen<World: System>(
  start: World,
  viewer: World.Viewer,
  script: [World.Action],
  step: Int,
) -> Int {
  range_list(0, step).sum(earlier => seen_at(start, viewer, script, [], earlier).size)
}

// Whether the script runs to its end, and the viewer makes this many observations in all.
spec fn is_total_seen<World: System>(
  total: Int,
  start: World,
  viewer: World.Viewer,
  script: [World.Action],
) -> Bool {
  returns_before(start, viewer, script, script.size + 1)
    and total == count_seen(start, viewer, script, script.size + 1)
}

// Whether the developer's functions return at each step before this one. A proof has to be told
// that before it can take `count_seen` apart, since it doesn't suppose it of calls inside a sum.
spec fn returns_before<World: System>(
  start: World,
  viewer: World.Viewer,
  script: [World.Action],
  step: Int,
) -> Bool {
  every earlier in 0..step {
    before = world_at(start, script, [], earlier - 1)
    seen_after_action(before, viewer, action_at(script, [], earlier)) returns _
  }
}

// Whether the viewer observes anything at or after this step, when the script runs as it's written.
spec fn sees_from<World: System>(
  start: World,
  viewer: World.Viewer,
  script: [World.Action],
  from: Int,
) -> Bool {
  opaque  // Without this, the proof of check_viewer takes several times as long.

  any step in from..=script.size { seen_at(start, viewer, script, [], step).size > 0 }
}

// Whether a Run holds exactly what the viewer observes when its world runs this script.
spec fn is_record_of<World: System>(
  record: Run<World>,
  viewer: World.Viewer,
  script: [World.Action],
  variations: [VariedStep<World.Action>],
) -> Bool {
  record.observations.size == script.size + 1 and every step, seen in record.observations {
    seen == seen_at(record.start, viewer, script, variations, step)
  }
}

// These are ordinary functions, since a spec function can't edit a world. A step that's left out
// takes no action.

fn world_after_change<World: System>(before: World, change: World.Change) -> World {
  var world = copy before
  world.apply(change)
  world
}

fn world_after_action<World: System>(before: World, taken: World.Action?) -> World {
  action = taken else return before
  var world = copy before
  _ = world.step(action) catch _ { return world }
  world
}

fn seen_after_action<World: System>(
  before: World,
  viewer: World.Viewer,
  taken: World.Action?,
) -> List<Observation> {
  action = taken else return before.observe_world(viewer)
  var world = copy before
  reply = world.step(action) catch failure {
    return world.observe_step(viewer, action, :failed(failure)) + world.observe_world(viewer)
  }

  world.observe_step(viewer, action, :replied(reply)) + world.observe_world(viewer)
}
