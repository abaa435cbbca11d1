// The extremes of some work over all the ways that it can run. Every amount's range is checked
// here.

import ./extent { Extent }
import ./run { peak_of, valley_of }

pub type Count = Int where it >= 0

// Some work can't be summarized, because one of its numbers doesn't fit in an Int.
pub type TooLarge = amount | step_count | job_count

pub TooLarge is Shown {
  fn text(self) -> Text {
    match self {
      :amount => "the highest and lowest use are more than {Int.max_value()} apart"
      :step_count => "a task has more than {Int.max_value()} steps"
      :job_count => "a queue has more than {Int.max_value()} jobs"
    }
  }
}

// The limit is on the distance from the lowest level to the highest, so that every stretch of work
// that fits also fits by itself. Regrouping the parts then can't make them overflow.
internal type Bounds {
  internal readonly lowest: Int,
  internal readonly highest: Int,
  internal readonly min_net: Int,
  internal readonly max_net: Int,
}
  claim @lowest <= 0 <= @highest and @highest - @lowest <= Int.max_value()
  claim @lowest <= @min_net <= @max_net <= @highest

fn checked(lowest: i128, highest: i128, min_net: i128, max_net: i128) -> Bounds fails TooLarge {
  proved require lowest <= 0 <= highest, lowest <= min_net <= max_net <= highest

  if lowest < Int.min_value() or highest > Int(lowest) + Int.max_value() { fail :amount }
  Bounds {
    lowest: Int(lowest),
    highest: Int(highest),
    min_net: Int(min_net),
    max_net: Int(max_net),
  }
}

internal fn Bounds.of(changes: [Int]) -> Bounds fails TooLarge {
  claim if Extent.of(changes).fits() { succeeds } else { fails :amount }
  claim if succeeds {
    result.highest == peak_of(changes) and result.lowest == valley_of(changes)
  }

  claim if succeeds {
    result.min_net == changes.sum() and result.max_net == changes.sum()
  }

  var level: i128 = 0, lowest: i128 = 0, highest: i128 = 0
  for at, change in changes {
    invariant level == changes[..at].sum() and highest == peak_of(changes[..at])
    invariant lowest == valley_of(changes[..at])

    level += change
    lowest = min(lowest, level)
    highest = max(highest, level)
  }

  checked(lowest, highest, level, level)
}

internal fn Bounds.then(self, next: Bounds) -> Bounds fails TooLarge {
  spec exact = @extent().then(next.extent())
  claim if exact.fits() { succeeds and result.extent() == exact } else { fails :amount }

  checked(
    min(i128(@lowest), i128(@min_net) + next.lowest),
    max(i128(@highest), i128(@max_net) + next.highest),
    i128(@min_net) + next.min_net,
    i128(@max_net) + next.max_net,
  )
}

internal fn Bounds.or(self, other: Bounds) -> Bounds fails TooLarge {
  spec exact = @extent().or(other.extent())
  claim if exact.fits() { succeeds and result.extent() == exact } else { fails :amount }

  checked(
    min(@lowest, other.lowest),
    max(@highest, other.highest),
    min(@min_net, other.min_net),
    max(@max_net, other.max_net),
  )
}

// Each extreme is in either the first round or the last.
internal fn Bounds.repeated(self, count: Count) -> Bounds fails TooLarge {
  proved require count > 0

  spec exact = @extent().repeated(count)
  claim if exact.fits() { succeeds and result.extent() == exact } else { fails :amount }

  earlier_rounds = i128(count - 1)
  checked(
    @lowest + earlier_rounds * min(@min_net, 0),
    @highest + earlier_rounds * max(@max_net, 0),
    i128(count) * @min_net,
    i128(count) * @max_net,
  )
}

// Each can be at its own extreme at the same moment.
internal fn Bounds.alongside(self, other: Bounds) -> Bounds fails TooLarge {
  checked(
    i128(@lowest) + other.lowest,
    i128(@highest) + other.highest,
    i128(@min_net) + other.min_net,
    i128(@max_net) + other.max_net,
  )
}

internal spec fn Bounds.extent(self) -> Extent {
  Extent { lowest: @lowest, highest: @highest, min_net: @min_net, max_net: @max_net }
}
