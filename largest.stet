// The total of the largest few of some amounts. Nothing here is compiled.
//
// It's counted in layers: each amount adds one to the layers from 1 up to itself, and no layer can
// have more than `most`. That turns facts about totals into facts about counts.

internal spec fn largest_total(amounts: [Int], most: Int) -> Int {
  opaque

  layers(amounts, most, Int.max_value())
}

internal spec fn layers(amounts: [Int], most: Int, height: Int) -> Int {
  if height <= 0 { return 0 }
  layers(amounts, most, height - 1) + min(most, at_least(amounts, height))
}

internal spec fn at_least(amounts: [Int], bar: Int) -> Int {
  amounts.count(amount => amount >= bar)
}

internal spec fn with_copies(amounts: [Int], amount: Int, count: Int) -> [Int] {
  claim every bar: Int {
    at_least(result, bar) == at_least(amounts, bar) + if amount >= bar { max(count, 0) } else { 0 }
  }

  if count <= 0 { amounts } else { with_copies(amounts, amount, count - 1) + [amount] }
}

internal proof fn copies_join(amounts: [Int], amount: Int, earlier: Int, later: Int) {
  require earlier >= 0, later >= 0
  claim with_copies(with_copies(amounts, amount, earlier), amount, later)
    == with_copies(amounts, amount, earlier + later)
}

internal proof fn total_of_none(amounts: [Int], most: Int) {
  require most >= 0, most == 0 or amounts.is_empty()
  claim largest_total(amounts, most) == 0
}

// Whether a further amount is one of the largest. The earlier ones win a tie.
internal spec fn is_among_largest(amounts: [Int], most: Int, amount: Int) -> Bool {
  amount > 0 and at_least(amounts, amount) < most
}

// The total is the better of taking a further amount and leaving it out.
internal proof fn take_or_leave(amounts: [Int], most: Int, amount: Int) {
  require most >= 0, 0 <= amount <= Int.max_value()

  spec total = largest_total(amounts + [amount], most)
  spec taken = largest_total(amounts, most - 1) + amount
  spec left = largest_total(amounts, most)
  claim if is_among_largest(amounts, most, amount) {
    total == taken and taken > left
  } else {
    total == left and (most == 0 or left >= taken)
  }

  layers_take_or_leave(amounts, most, amount, Int.max_value())
  if amount > 0 { layers_gain(amounts, most, amount, amount, Int.max_value()) }
}

proof fn layers_take_or_leave(amounts: [Int], most: Int, amount: Int, height: Int) {
  require most >= 0, amount >= 0, height >= 0

  spec total = layers(amounts + [amount], most, height)
  spec taken = layers(amounts, most - 1, height) + min(amount, height)
  claim if is_among_largest(amounts, most, amount) {
    total == taken
  } else {
    total == layers(amounts, most, height) and total >= taken
  }

  if height > 0 { layers_take_or_leave(amounts, most, amount, height - 1) }
}

// A further amount pushes out the least of the largest, which is less than `bar` exactly if too few
// reach that.
internal proof fn gain_of_one_more(amounts: [Int], most: Int, amount: Int, bar: Int) {
  require most >= 0, 0 <= bar <= amount <= Int.max_value()

  spec gain = largest_total(amounts + [amount], most) - largest_total(amounts, most)
  claim gain >= 0 and (gain > amount - bar) == is_among_largest(amounts, most, bar)

  layers_gain(amounts, most, amount, bar, Int.max_value())
}

proof fn layers_gain(amounts: [Int], most: Int, amount: Int, bar: Int, height: Int) {
  require most >= 0, 0 <= bar <= amount, height >= 0

  spec gain = layers(amounts + [amount], most, height) - layers(amounts, most, height)
  claim gain >= 0
  claim if is_among_largest(amounts, most, bar) {
    gain > min(amount, height) - bar
  } else {
    gain <= max(0, min(amount, height) - bar)
  }

  if height > 0 { layers_gain(amounts, most, amount, bar, height - 1) }
}
