test "only the items that matter are kept, in their order" {
  numbers = List.filled_by(1000, i => i)
  expect reduce(numbers, rest => rest.has(700) and rest.has(3)) == [3, 700]
}

test "everything can go, or nothing" {
  expect reduce([1, 2, 3], _ => true).is_empty()
  expect reduce([1, 2, 3], rest => rest.size == 3) == [1, 2, 3]
  expect reduce(List<Int>(), _ => true).is_empty()
}

test "an item goes once an earlier one that needed it has gone" {
  expect reduce([1, 2, 3], rest => rest.has(2) and (rest.has(3) or not rest.has(1))) == [2]
}

fn has_remainder(numbers: [u8], remainder: Int) -> Bool {
  numbers.sum(number => Int(number)) % 7 == remainder
}

test "the result still holds, and wouldn't without any one item" (numbers: List<u8>) {
  remainder = numbers.sum(number => Int(number)) % 7
  kept = reduce(numbers, rest => has_remainder(rest, remainder))
  expect has_remainder(kept, remainder)
  for at in 0..kept.size {
    var rest = copy kept
    _ = rest.remove(at)
    expect not has_remainder(rest, remainder)
  }
}

// A sweep from one end makes little headway on these, however the runs and the items that have to
// stay are laid out. Sweeps alone would exceed a test's limit on steps.
test "two kinds of item that can only go alternately, a few at a time, are reduced quickly" {
  var rng = random.new(each(0..12)), numbers = List<Int>()
  (up, down) = (1 + rng.below(3), 1 + rng.below(3))
  (repeats, zeros) = (4_000 / (up + down), rng.below(4))
  var runs = [
    List.filled(repeats * down, up),
    List.filled(repeats * up, -down),
    List.filled(zeros, 0),
  ]
  rng.shuffle(edit runs)
  for run in runs { numbers.extend(run) }

  kept = reduce(numbers, rest => 0 <= rest.sum() < up + down and rest.count(n => n == 0) == zeros)
  expect kept == List.filled(zeros, 0)
}
