// The extremes of some work, in numbers that have no limit. Nothing here is compiled.

import ./run { peak_of, valley_of }

internal spec data Extent { lowest: Int, highest: Int, min_net: Int, max_net: Int }
  where lowest <= 0 <= highest and lowest <= min_net <= max_net <= highest

internal spec fn Extent.of(run: [Int]) -> Extent {
  Extent { lowest: valley_of(run), highest: peak_of(run), min_net: run.sum(), max_net: run.sum() }
}

internal spec fn Extent.then(self, next: Extent) -> Extent {
  Extent {
    lowest: min(@lowest, @min_net + next.lowest),
    highest: max(@highest, @max_net + next.highest),
    min_net: @min_net + next.min_net,
    max_net: @max_net + next.max_net,
  }
}

internal spec fn Extent.or(self, other: Extent) -> Extent {
  Extent {
    lowest: min(@lowest, other.lowest),
    highest: max(@highest, other.highest),
    min_net: min(@min_net, other.min_net),
    max_net: max(@max_net, other.max_net),
  }
}

internal spec fn Extent.repeated(self, count: Int) -> Extent {
  if count <= 0 {
    return Extent { lowest: 0, highest: 0, min_net: 0, max_net: 0 }
  }

  Extent {
    lowest: @lowest + (count - 1) * min(@min_net, 0),
    highest: @highest + (count - 1) * max(@max_net, 0),
    min_net: count * @min_net,
    max_net: count * @max_net,
  }
}

internal spec fn Extent.fits(self) -> Bool { @highest - @lowest <= Int.max_value() }

internal spec fn Extent.is_within(self, outer: Extent) -> Bool {
  outer.lowest <= @lowest
    and @highest <= outer.highest
    and outer.min_net <= @min_net
    and @max_net <= outer.max_net
}

internal proof fn repeats_stay_within(inner: Extent, outer: Extent, count: Int) {
  require inner.is_within(outer)
  claim inner.repeated(count).is_within(outer.repeated(count))
}

internal proof fn repeats_split(round: Extent, earlier: Int, later: Int) {
  require earlier >= 0, later >= 0
  claim round.repeated(earlier + later) == round.repeated(earlier).then(round.repeated(later))
}

// Whether the work would fit with `spare` taken at its end. While rounds are being skipped, a guess
// can make `spare` negative, and then it has to fit below the whole span.
internal spec fn Extent.has_room_for(self, spare: Int) -> Bool {
  @max_net + spare - @lowest <= Int.max_value()
    and @highest - @lowest - min(spare, 0) <= Int.max_value()
}

// Whether work with this extent could need this capacity in order to leave `spare` free.
internal spec fn Extent.could_need(self, spare: Int, capacity: Int) -> Bool {
  max(0, @min_net + spare) <= capacity <= max(@highest, @max_net + spare)
}
