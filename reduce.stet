// Cuts a list down to the items that matter.

// Removes items for as long as `holds` stays true of the rest, which keep their order. No one item
// can be removed from the result, though a shorter list may exist.
pub fn reduce<T: Copy + Owned>(items: [T], holds: pure fn([T]) -> Bool) -> List<T> {
  claim every at in 0..result.size { not holds(without(result, at, at + 1)) }
  claim result.size <= items.size
  claim if result.size == items.size { identical(result, items) } else { holds(result) }

  // Wide cuts come first, since most of a long list is usually irrelevant.
  var kept = copy items, width = max(items.size / 2, 1)
  loop {
    invariant kept.size <= items.size
    decreases kept.size + width

    size_before = kept.size
    kept = sweep(kept, width, holds)
    if width == 1 and kept.size == size_before { return kept }
    width = max(width / 2, 1)
  }
}

// Tries once to cut each run of `width` items. It starts from the end, because an action that's
// only there for a later one can't go until that one has.
fn sweep<T: Copy + Owned>(items: [T], width: Size, holds: pure fn([T]) -> Bool) -> List<T> {
  require width > 0
  claim result.size <= items.size
  claim if result.size == items.size { identical(result, items) } else { holds(result) }
  claim if result.size == items.size and width == 1 {
    every at in 0..items.size { not holds(without(items, at, at + 1)) }
  }

  var kept = copy items, end = items.size
  while end > 0 {
    invariant end <= kept.size <= items.size
    invariant if kept.size == items.size { identical(kept, items) } else { holds(kept) }
    invariant if kept.size == items.size and width == 1 {
      every at in end..items.size { not holds(without(items, at, at + 1)) }
    }

    from = max(end - width, 0)
    candidate = without(kept, from, end)
    if holds(candidate) { kept = candidate }
    end = from
  }

  kept
}

pub fn without<T: Copy + Owned>(items: [T], from: Size, end: Size) -> List<T> {
  require from <= end <= items.size
  claim identical(result, items[..from] + items[end..])

  var rest = copy items[..from]
  rest.extend(items[end..])
  rest
}
