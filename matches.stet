// Finding data changes again among those on offer, once an earlier one has been left out.

part of telltale

// The sequences of changes on offer that print as `wanted` does, and leak.
fn leaking_matches<World: System>(
  start: World,
  wanted: [World.Change],
  viewer: World.Viewer,
  script: [World.Action],
  variations: [VariedStep<World.Action>],
) -> List<List<World.Change>> {
  claim every changes in result {
    changes_are_offered_and_leak(start, changes, viewer, script, variations)
      and texts_of(changes) == texts_of(wanted)
  }

  claim if changes_are_offered_and_leak(start, wanted, viewer, script, variations) {
    result.size > 0
  }

  offered_matches(start, wanted, viewer)
    .filter(changes => leaks(start, make_changes(start, changes), viewer, script, variations))
}

// The sequences of changes on offer that print as `wanted` does. There's seldom more than one.
// They're matched by their text, since == wouldn't find a change that holds a NaN.
fn offered_matches<World: System>(
  start: World,
  wanted: [World.Change],
  viewer: World.Viewer,
) -> List<List<World.Change>> {
  claim every changes in result {
    are_changes_offered(start, changes, viewer) and texts_of(changes) == texts_of(wanted)
  }

  claim if are_changes_offered(start, wanted, viewer) { is_among(wanted, result) }

  var matches: List<List<World.Change>> = [[]]
  while matches.any(begun => begun.size < wanted.size) {
    // Each of these may still become a match.
    invariant every begun in matches { begins_a_match(begun, start, wanted, viewer) }

    // One of them leads to `wanted` itself, if that's on offer.
    invariant if are_changes_offered(start, wanted, viewer) {
      any begun in matches { is_prefix(begun, wanted) }
    }

    var longer = List<List<World.Change>>()
    for done, begun in matches {
      invariant if are_changes_offered(start, wanted, viewer) {
        (any changes in longer { is_prefix(changes, wanted) })
          or any at in done..matches.size { is_prefix(matches[at], wanted) }
      }

      longer.append(match_further(start, begun, wanted, viewer))
    }

    matches = longer
  }

  matches
}

// Carries a match on to its end, or until there isn't just one change that prints as is wanted. It
// then ends with each that does. One world is carried along, so no change is made twice.
fn match_further<World: System>(
  start: World,
  begun: [World.Change],
  wanted: [World.Change],
  viewer: World.Viewer,
) -> List<List<World.Change>> {
  proved require begins_a_match(begun, start, wanted, viewer)
  claim every changes in result { begins_a_match(changes, start, wanted, viewer) }
  claim if are_changes_offered(start, wanted, viewer) and is_prefix(begun, wanted) {
    any changes in result { is_prefix(changes, wanted) }
  }

  var world = make_changes(start, begun), made = copy begun
  for at in begun.size..wanted.size {
    invariant made.size == at and identical(world, world_after_changes(start, made))
    invariant begins_a_match(made, start, wanted, viewer)
    invariant if are_changes_offered(start, wanted, viewer) and is_prefix(begun, wanted) {
      identical(made, wanted[..at])
    }

    text = "{wanted[at]}"
    alike = world.hidden_changes(viewer).filter(change => "{change}" == text)
    prove every change in alike { begins_a_match(made + [change], start, wanted, viewer) } by {
      match_goes_on(made, change, start, wanted, viewer)
    }

    prove if are_changes_offered(start, wanted, viewer) and is_prefix(begun, wanted) {
      is_among(wanted[at], alike)
    }

    if alike.size != 1 { return alike.map(change => made + [change]) }

    world.apply(alike[0])
    made.push(alike[0])
  }

  [made]
}

// Whether these changes are on offer, and print as the first of `wanted` do.
spec fn begins_a_match<World: System>(
  changes: [World.Change],
  start: World,
  wanted: [World.Change],
  viewer: World.Viewer,
) -> Bool {
  changes.size <= wanted.size
    and are_changes_offered(start, changes, viewer)
    and texts_of(changes) == texts_of(wanted[..changes.size])
}

spec fn is_prefix<T: Exact>(short: [T], long: [T]) -> Bool {
  short.size <= long.size and identical(short, long[..short.size])
}

proof fn match_goes_on<World: System>(
  made: [World.Change],
  change: World.Change,
  start: World,
  wanted: [World.Change],
  viewer: World.Viewer,
) {
  require made.size < wanted.size and begins_a_match(made, start, wanted, viewer)
  require is_among(change, world_after_changes(start, made).hidden_changes(viewer))
  require text_of(change) == text_of(wanted[made.size])
  claim begins_a_match(made + [change], start, wanted, viewer)
}
