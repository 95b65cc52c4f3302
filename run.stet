// Running a script in one world.

part of telltale

// One world's run, as one viewer saw it.
pub data Run<World: System> {
  start: World,

  // What she observed at each step. Step 0 is the start, and step n is the script's nth action.
  observations: List<List<Observation>>,
}

// Runs a script on a copy of `start`, and records what the viewer observes.
pub fn run<World: System>(
  start: World,
  viewer: World.Viewer,
  script: [World.Action],
) -> Run<World> {
  claim identical(result.start, start) and is_record_of(result, viewer, script)

  var world = copy start, observations: List<List<Observation>> = [start.observe_world(viewer)]
  for done, action in script {
    invariant identical(world, world_at(start, script, done)) and observations.size == done + 1
    invariant every step, seen in observations { seen == seen_at(start, viewer, script, step) }

    observations.push(advance(edit world, viewer, action))
  }

  Run { start, observations }
}

// Takes one step, and returns all that the viewer then observes.
fn advance<World: System>(
  edit world: World,
  viewer: World.Viewer,
  action: World.Action,
) -> List<Observation> {
  outcome = attempt(edit world, action)
  world.observe_step(viewer, action, outcome) + world.observe_world(viewer)
}

fn attempt<World: System>(
  edit world: World,
  action: World.Action,
) -> Outcome<World.Reply, World.Failure> {
  :replied(world.step(action) catch failure { return :failed(failure) })
}
