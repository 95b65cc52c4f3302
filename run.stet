// Running a script in one world.

part of telltale

// One world's run, as one viewer saw it.
pub data Run<World: System> {
  start: World,

  // What she observed at each step. Step 0 is the start, and step n is the script's nth action.
  observations: List<List<Observation>>,
}

// Runs a script on a copy of `start`, and records what the viewer observes. Any variations have to
// be at different steps of the script.
pub fn run<World: System>(
  start: World,
  viewer: World.Viewer,
  script: [World.Action],
  variations: [VariedStep<World.Action>] = [],
) -> Run<World> {
  require fit_script(variations, script.size)
  claim identical(result.start, start) and is_record_of(result, viewer, script, variations)

  var world = copy start, observations: List<List<Observation>> = [start.observe_world(viewer)]
  for done, action in script {
    invariant identical(world, world_at(start, script, variations, done))

    observations.push(match find_variation(variations, done + 1) {
      some(variation) => advance_varied(edit world, viewer, variation)
      none => advance(edit world, viewer, action)
    })
  }

  Run { start, observations }
}

// Runs a script up to just before this step, and counts what the viewer has observed by then.
fn count_observations_before<World: System>(
  start: World,
  viewer: World.Viewer,
  script: [World.Action],
  step: Size,
) -> Size {
  require step <= script.size
  claim result == count_seen(start, viewer, script, step)

  if step == 0 { return 0 }
  var world = copy start, count = start.observe_world(viewer).size
  for done, action in script[..step - 1] {
    invariant identical(world, world_at(start, script, [], done))
    invariant count == count_seen(start, viewer, script, done + 1)

    count += advance(edit world, viewer, action).size
  }

  count
}

// Takes one step, and returns all that the viewer then observes.
fn advance<World: System>(
  edit world: World,
  viewer: World.Viewer,
  action: World.Action,
) -> List<Observation> {
  outcome = attempt(edit world, action)
  world.observe_step(viewer, action, outcome) + world.observe_world(viewer)
}

fn advance_varied<World: System>(
  edit world: World,
  viewer: World.Viewer,
  variation: Variation<World.Action>,
) -> List<Observation> {
  match variation {
    :left_out => world.observe_world(viewer)
    :replaced(action) => advance(edit world, viewer, action)
  }
}

fn attempt<World: System>(
  edit world: World,
  action: World.Action,
) -> Outcome<World.Reply, World.Failure> {
  :replied(world.step(action) catch failure { return :failed(failure) })
}
