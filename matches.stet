// Finding changes again among a world's offers, once an earlier one has been left out.

part of telltale

// The sequences of changes on offer that print as `wanted` does, and leak.
fn leaking_matches<World: System>(
  start: World,
  wanted: [World.Change],
  viewer: World.Viewer,
  script: [World.Action],
  variations: [VariedStep<World.Action>],
) -> List<List<World.Change>> {
  claim every changes in result {
    is_offered_leak(start, changes, viewer, script, variations)
      and texts_of(changes) == texts_of(wanted)
  }

  claim if is_offered_leak(start, wanted, viewer, script, variations) { result.size > 0 }

  offered_matches(start, wanted, viewer)
    .filter(changes => leaks(start, vary(start, changes), viewer, script, variations))
}

// The sequences of changes on offer that print as `wanted` does. There's seldom more than one.
// They're matched by their text, since == wouldn't find a change that holds a NaN.
fn offered_matches<World: System>(
  start: World,
  wanted: [World.Change],
  viewer: World.Viewer,
) -> List<List<World.Change>> {
  claim every changes in result {
    is_on_offer(start, changes, viewer) and texts_of(changes) == texts_of(wanted)
  }

  claim if is_on_offer(start, wanted, viewer) { is_among(wanted, result) }

  var pairs: List<Pair<World>> = [Pair {}]
  for at in 0..wanted.size {
    invariant every pair in pairs {
      pair.size() == at
        and pair.is_offered(start, viewer, [])
        and texts_of(pair.changes) == texts_of(wanted[..at])
    }

    invariant if is_on_offer(start, wanted, viewer) {
      is_among(Pair<World> { changes: wanted[..at] }, pairs)
    }

    longer = extend_all(start, pairs, viewer, [])
    proof all_extensions_are_offered(pairs, start, viewer, [], at + 1)
    spec next = Pair<World> { changes: wanted[..at + 1] }
    prove if is_on_offer(start, wanted, viewer) { is_among(next, longer) } by {
      follows_by_change(next, start, viewer, [])
      is_extended(start, pairs, next.without_last(), next, viewer, [])
    }

    pairs = longer.filter(pair => print_alike(pair.changes, wanted[..at + 1]))
  }

  pairs.map(pair => pair.changes)
}

fn print_alike<Change: Shown>(a: [Change], b: [Change]) -> Bool {
  claim result == (texts_of(a) == texts_of(b))

  a.map(change => "{change}") == b.map(change => "{change}")
}

proof fn texts_are_subsequence<Change: Shown>(short: [Change], long: [Change]) {
  require is_subsequence(short, long)
  decreases long.size
  claim is_subsequence(texts_of(short), texts_of(long))

  if short.size == 0 { return }
  (short_rest, long_rest) = (short[..short.size - 1], long[..long.size - 1])
  if is_subsequence(short, long_rest) {
    texts_are_subsequence(short, long_rest)
  } else {
    texts_are_subsequence(short_rest, long_rest)
  }
}
