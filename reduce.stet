// Cuts a list down to the items that matter.
//
// A group is some items that can only go together, such as one request for each worker in a ring.
// `reduce` allows for groups in its wide cuts, so that a long list shrinks quickly, but it may
// leave some behind. `reduce_thoroughly` goes on to look for those.

import random
import ./subsequence { cut_is_subsequence, is_subsequence, subsequences_chain }

// Groups of more items than this aren't looked for.
const largest_group = 32

// Trying each size of group at an item takes 31 tries, where all of `reduce` takes about two. So
// `cut_adjacent` stops once this many items in a row have had to stay.
const patience = 128

// What each way of cutting promises: `kept` is `items` itself, or a part of it that still holds.
spec fn is_reduction<T>(kept: [T], items: [T], holds: pure fn([T]) -> Bool) -> Bool {
  kept.size <= items.size
    and is_subsequence(kept, items)
    and if kept.size == items.size { identical(kept, items) } else { holds(kept) }
}

// Removes items for as long as `holds` stays true of the rest, which keep their order. No one item
// can be removed from the result, though a shorter list may exist.
pub fn reduce<T: Copy + Owned>(items: [T], holds: pure fn([T]) -> Bool) -> List<T> {
  claim every at in 0..result.size { not holds(without(result, at, at + 1)) }
  claim is_reduction(result, items, holds)

  // Wide cuts come first, since most of a long list is usually irrelevant.
  var kept = copy items, width = max(items.size / 2, 1)
  loop {
    decreases kept.size + width

    size_before = kept.size
    spec before = kept
    kept = sweep(kept, width, holds)
    proof subsequences_chain(kept, before, items)
    if width == 1 and kept.size == size_before { return kept }
    if width == 1 { kept = cut_at_random(kept, holds) }
    width = max(width / 2, 1)
  }
}

// Reduces a list, and then removes the groups whose items are adjacent or have the same text.
pub fn reduce_thoroughly<T: Copy + Owned>(
  items: [T],
  text_of: pure fn(T) -> Text,
  holds: pure fn([T]) -> Bool,
) -> List<T> {
  claim every at in 0..result.size { not holds(without(result, at, at + 1)) }
  claim is_reduction(result, items, holds)

  // These are README.md's limits, so they don't follow the constants.
  claim if result.size <= 128 {
    every end in 0..=result.size {
      every from in max(end - 32, 0)..end - 1 { not holds(without(result, from, end)) }
    }
  }

  var kept = reduce(items, holds)
  loop {
    decreases kept.size

    fewer_alike = cut_alike(kept, text_of, holds)
    shorter = cut_adjacent(fewer_alike, holds)
    if shorter.size == kept.size { return kept }

    proof subsequences_chain(fewer_alike, kept, items)
    proof subsequences_chain(shorter, fewer_alike, items)
    kept = reduce(shorter, holds)
    proof subsequences_chain(kept, shorter, items)

    // A round may gain just a few items, so repeating it on a long list could take cubic time.
    if kept.size > patience { return kept }
  }
}

// Passes over the list once, and tries to cut about `width` items at a time. It starts from the
// end, because an action that's only there for a later one can't go until that one has.
fn sweep<T: Copy + Owned>(items: [T], width: Size, holds: pure fn([T]) -> Bool) -> List<T> {
  require width > 0
  claim is_reduction(result, items, holds)
  claim if result.size == items.size and width == 1 {
    every at in 0..items.size { not holds(without(items, at, at + 1)) }
  }

  var kept = copy items, end = items.size, good_width = width, misses = 0
  while end > 0 {
    invariant is_reduction(kept, items, holds)
    invariant good_width >= width and if width == 1 { good_width == 1 }
    invariant if kept.size == items.size and width == 1 {
      every at in end..items.size { not holds(without(items, at, at + 1)) }
    }

    cut_width = width_to_try(width, good_width, misses)
    from = max(end - cut_width, 0)
    candidate = without(kept, from, end)
    proof cut_is_subsequence(kept, from, end)
    proof subsequences_chain(candidate, kept, items)
    if holds(candidate) {
      kept = candidate
      good_width = cut_width
    } else {
      misses += 1
    }

    end = from
  }

  kept
}

// A wide cut may only work if its width is a multiple of a group's size, which isn't known. But any
// `largest_group` widths in a row include such a multiple. So after every other miss, a sweep tries
// the next of those, and in between it goes back to `good_width`, the last one that worked.
fn width_to_try(width: Size, good_width: Int, misses: Int) -> Int {
  is_exploring = width >= largest_group and misses % 2 == 1
  widths_tried = misses / 2
  if is_exploring { width + widths_tried % largest_group } else { good_width }
}

// Tries to cut one item from anywhere, as many times as there are items. Where two kinds have to go
// alternately, as deliveries and sales do, a sweep gets only a few, and this gets about half.
fn cut_at_random<T: Copy + Owned>(items: [T], holds: pure fn([T]) -> Bool) -> List<T> {
  claim is_reduction(result, items, holds)

  // The seed comes from the input, so the same check always gives the same report.
  var kept = copy items, rng = random.new(items.size)
  for _ in 0..items.size {
    // A cut is only kept if the rest holds.
    invariant is_reduction(kept, items, holds)

    at = rng.below(kept.size)
    candidate = without(kept, at, at + 1)
    proof cut_is_subsequence(kept, at, at + 1)
    proof subsequences_chain(candidate, kept, items)
    if holds(candidate) { kept = candidate }
  }

  kept
}

// Tries to cut each 2 to `largest_group` items in a row, from the end, until its patience runs out.
fn cut_adjacent<T: Copy + Owned>(items: [T], holds: pure fn([T]) -> Bool) -> List<T> {
  claim is_reduction(result, items, holds)
  claim if result.size == items.size and items.size <= patience {
    every last in 0..=items.size {
      every first in max(last - largest_group, 0)..last - 1 {
        not holds(without(items, first, last))
      }
    }
  }

  var kept = copy items, end = items.size, last_cut = items.size
  while end >= 2 and last_cut - end < patience {
    invariant if kept.size == items.size {
      every last in end + 1..=items.size {
        every first in max(last - largest_group, 0)..last - 1 {
          not holds(without(items, first, last))
        }
      }
    }

    invariant is_reduction(kept, items, holds)

    from = longest_cut(kept, end, holds) else {
      end -= 1
      continue
    }

    candidate = without(kept, from, end)
    proof cut_is_subsequence(kept, from, end)
    proof subsequences_chain(candidate, kept, items)
    (kept, end, last_cut) = (candidate, from, from)
  }

  kept
}

// Where the longest cut begins, of those that stop at `end` and leave a list that holds.
fn longest_cut<T: Copy + Owned>(items: [T], end: Size, holds: pure fn([T]) -> Bool) -> Size? {
  require end <= items.size
  claim if result is some(from) {
    from < end and holds(without(items, from, end))
  } else {
    every first in max(end - largest_group, 0)..end - 1 { not holds(without(items, first, end)) }
  }

  for from in max(end - largest_group, 0)..end - 1 {
    if holds(without(items, from, end)) { return from }
  }

  none
}

// For each text that several items have, cuts the last of those, up to `largest_group` at a time.
fn cut_alike<T: Copy + Owned>(
  items: [T],
  text_of: pure fn(T) -> Text,
  holds: pure fn([T]) -> Bool,
) -> List<T> {
  claim is_reduction(result, items, holds)

  var counts = Map<Text, Int>(), kept = copy items
  for item in items { counts.increment(text_of(item)) }

  for text, count in counts {
    if count == 1 { continue }
    shorter = cut_matching(kept, item => text_of(item) == text, holds)
    proof subsequences_chain(shorter, kept, items)
    kept = shorter
  }

  kept
}

// Leaves out one more matching item at a time, from the end, and keeps each list that holds.
fn cut_matching<T: Copy + Owned>(
  items: [T],
  matches: pure fn(T) -> Bool,
  holds: pure fn([T]) -> Bool,
) -> List<T> {
  claim is_reduction(result, items, holds)

  var kept = copy items, candidate = copy items
  for at in reverse 0..items.size {
    invariant is_subsequence(candidate, items) and at <= candidate.size

    if not matches(items[at]) { continue }
    proof cut_is_subsequence(candidate, at, at + 1)
    proof subsequences_chain(without(candidate, at, at + 1), candidate, items)
    candidate = without(candidate, at, at + 1)
    if holds(candidate) { kept = candidate }
    if kept.size - candidate.size == largest_group { break }
  }

  kept
}

pub fn without<T: Copy + Owned>(items: [T], from: Size, end: Size) -> List<T> {
  require from <= end <= items.size
  claim identical(result, items[..from] + items[end..])

  var rest = copy items[..from]
  rest.extend(items[end..])
  rest
}
