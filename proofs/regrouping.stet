// Why a tree has the same needs after one of its parts is replaced.

part of choices

spec fn Parent.around(self, part: Choices) -> Choices {
  match self {
    :before(second) => :sequence(Frozen.of(part), Frozen.of(second))
    :after(first) => :sequence(Frozen.of(first), Frozen.of(part))
    :before_alternative(other) => :either(Frozen.of(part), Frozen.of(other))
    :after_alternative(one) => :either(Frozen.of(one), Frozen.of(part))
    :repeats(rounds) => :long_loop(Frozen.of(part), rounds)
  }
}

spec fn whole_of(parents: [Parent], part: Choices) -> Choices {
  parent = parents.last() else return part
  whole_of(parents[..parents.size - 1], parent.around(part))
}

proof fn part_fits(parents: [Parent], part: Choices) {
  require whole_of(parents, part).extent().fits()
  claim part.extent().fits()

  if parents.last() is some(parent) { part_fits(parents[..parents.size - 1], parent.around(part)) }
}

proof fn replacing_keeps_need(new: Choices, part: Choices, count: Int, spare: Int) {
  require new.can_replace(part)
  claim new.need_of_rounds(count, spare) == part.need_of_rounds(count, spare)

  if count > 0 { replacing_keeps_need(new, part, count - 1, spare) }
}

proof fn parent_can_be_replaced(parent: Parent, new: Choices, part: Choices) {
  require new.can_replace(part)
  claim parent.around(new).can_replace(parent.around(part))

  prove every spare: Spare {
    parent.around(new).need(spare.amount) == parent.around(part).need(spare.amount)
  } by {
    match parent {
      :repeats(rounds) => replacing_keeps_need(new, part, rounds, spare.amount)
      else => replacing_keeps_need(new, part, 1, spare.amount)
    }
  }

  if parent is :repeats(rounds) { repeats_stay_within(new.extent(), part.extent(), rounds) }
}

proof fn whole_can_be_replaced(parents: [Parent], new: Choices, part: Choices) {
  require new.can_replace(part)
  claim whole_of(parents, new).can_replace(whole_of(parents, part))

  if parents.last() is some(parent) {
    parent_can_be_replaced(parent, new, part)
    whole_can_be_replaced(parents[..parents.size - 1], parent.around(new), parent.around(part))
  }
}

// Work that's followed by a choice is a choice between two sequences.
proof fn choice_comes_second(first: Choices, second: Choices) {
  claim if second is :either(one, other) {
    every spare: Spare {
      first.need(second.need(spare.amount))
        == min(first.need(one.need(spare.amount)), first.need(other.need(spare.amount)))
    }
  }

  if second is :either(one, other) {
    prove every spare: Spare {
      first.need(second.need(spare.amount))
        == min(first.need(one.need(spare.amount)), first.need(other.need(spare.amount)))
    } by {
      (a, b) = (one.need(spare.amount), other.need(spare.amount))
      need_rises_slowly(first, 1, min(a, b), max(a, b))
    }
  }
}
