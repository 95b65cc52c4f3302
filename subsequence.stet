// What it means for one list to be part of another, and the lemmas about that.

// Whether `short` is `long` with none or more items left out, and the rest in their order.
pub spec fn is_subsequence<T: Exact>(short: [T], long: [T]) -> Bool {
  decreases long.size
  claim if result { short.size <= long.size }

  if short.size == 0 { return true }
  if long.size == 0 { return false }
  is_subsequence(short, long[..long.size - 1])
    or (identical(short[short.size - 1], long[long.size - 1])
      and is_subsequence(short[..short.size - 1], long[..long.size - 1]))
}

pub proof fn subsequences_chain<T: Exact>(short: [T], middle: [T], long: [T]) {
  require is_subsequence(short, middle) and is_subsequence(middle, long)
  decreases long.size
  claim is_subsequence(short, long)

  if short.size == 0 { return }
  (short_rest, middle_rest, long_rest) =
    (short[..short.size - 1], middle[..middle.size - 1], long[..long.size - 1])
  if is_subsequence(middle, long_rest) {
    subsequences_chain(short, middle, long_rest)
  } else if is_subsequence(short, middle_rest) {
    subsequences_chain(short, middle_rest, long_rest)
  } else {
    subsequences_chain(short_rest, middle_rest, long_rest)
  }
}

pub proof fn cut_is_subsequence<T: Exact>(items: [T], from: Int, end: Int) {
  require 0 <= from <= end <= items.size
  decreases items.size
  claim is_subsequence(items[..from] + items[end..], items)

  if items.size == 0 { return }
  last = items.size - 1
  cut_is_subsequence(items[..last], min(from, last), min(end, last))
}

pub proof fn subsequence_adds_nothing<T: Exact>(short: [T], long: [T]) {
  require is_subsequence(short, long)
  decreases long.size
  claim every item in short {
    any other in long { identical(other, item) }
  }

  if short.size == 0 { return }
  long_rest = long[..long.size - 1]
  if is_subsequence(short, long_rest) {
    subsequence_adds_nothing(short, long_rest)
  } else {
    subsequence_adds_nothing(short[..short.size - 1], long_rest)
  }
}

pub proof fn mapping_keeps_a_subsequence<T: Exact, U: Exact>(
  short: [T],
  long: [T],
  convert: pure fn(T) -> U,
) {
  require is_subsequence(short, long)
  decreases long.size
  claim is_subsequence(short.map(convert), long.map(convert))

  if short.size == 0 { return }
  (short_rest, long_rest) = (short[..short.size - 1], long[..long.size - 1])
  if is_subsequence(short, long_rest) {
    mapping_keeps_a_subsequence(short, long_rest, convert)
  } else {
    mapping_keeps_a_subsequence(short_rest, long_rest, convert)
  }
}
