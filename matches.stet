// Finding changes again among a world's offers, once an earlier one has been left out.

part of telltale

// The sequences of changes on offer that print as `wanted` does, and leak.
fn leaking_matches<World: System>(
  start: World,
  wanted: [World.Change],
  viewer: World.Viewer,
  script: [World.Action],
  variations: [VariedStep<World.Action>],
) -> List<List<World.Change>> {
  claim every changes in result {
    is_offered_leak(start, changes, viewer, script, variations)
      and texts_of(changes) == texts_of(wanted)
  }

  claim if is_offered_leak(start, wanted, viewer, script, variations) { result.size > 0 }

  offered_matches(start, [], wanted, viewer)
    .filter(changes => leaks(start, vary(start, changes), viewer, script, variations))
}

// The sequences of changes on offer that begin with `begun`, and print as `wanted` does. There's
// seldom more than one. They're matched by their text, since == wouldn't find one that holds a NaN.
fn offered_matches<World: System>(
  start: World,
  begun: [World.Change],
  wanted: [World.Change],
  viewer: World.Viewer,
) -> List<List<World.Change>> {
  proved require begun.size <= wanted.size and is_on_offer(start, begun, viewer)
  proved require texts_of(begun) == texts_of(wanted[..begun.size])
  decreases wanted.size - begun.size

  claim every changes in result {
    is_on_offer(start, changes, viewer) and texts_of(changes) == texts_of(wanted)
  }

  claim if is_on_offer(start, wanted, viewer) and identical(begun, wanted[..begun.size]) {
    is_among(wanted, result)
  }

  // One world is carried along, since replaying the changes at each of them would be quadratic.
  var world = vary(start, begun), made = copy begun
  for at in begun.size..wanted.size {
    text = "{wanted[at]}"
    offers = world.hidden_changes(viewer).filter(offer => "{offer}" == text)
    if offers.size != 1 {
      return offers.flat_map(offer => offered_matches(start, made + [offer], wanted, viewer))
    }

    world.apply(offers[0])
    made.push(offers[0])
  }

  [made]
}

proof fn texts_are_subsequence<Change: Shown>(short: [Change], long: [Change]) {
  require is_subsequence(short, long)
  decreases long.size
  claim is_subsequence(texts_of(short), texts_of(long))

  if short.size == 0 { return }
  (short_rest, long_rest) = (short[..short.size - 1], long[..long.size - 1])
  if is_subsequence(short, long_rest) {
    texts_are_subsequence(short, long_rest)
  } else {
    texts_are_subsequence(short_rest, long_rest)
  }
}
