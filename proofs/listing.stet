// Why a loop's list, or just its leanest outcome, can stand for it in a join.

part of choices

proof fn loop_is_its_rounds(short: ShortLoop) {
  claim every spare: Spare {
    short.body().need_of_rounds(short.rounds, spare.amount)
      == short.round.need_of_rounds(short.rounds, spare.amount)
  } by {
    listed_rounds(short.body(), short.rounds, spare.amount)
  }
}

// The later work always needs so much free that the loop's peak doesn't count.
proof fn leanest_is_enough_before(work: Choices, lean: Outcome, next: Choices) {
  require is_leanest(lean, work), next is :listed(_), lean.peak - lean.net <= next.need(0)
  claim every spare: Spare { next.need(spare.amount) >= lean.peak - lean.net }
  claim every spare: Spare {
    work.need(next.need(spare.amount)) == lean.net + next.need(spare.amount)
  } by {
    between = Spare { amount: next.need(spare.amount) }
    need_is_in_range(work, 1, between.amount)
  }
}

// The earlier work can leave room for the loop's peak at no cost.
proof fn leanest_is_enough_after(work: Choices, lean: Outcome, earlier: Frontier) {
  require is_leanest(lean, work), earlier.need(lean.peak) == earlier.need(0)
  claim every spare: Spare {
    earlier.need(max(lean.peak, lean.net + spare.amount)) == earlier.need(work.need(spare.amount))
  } by {
    need_is_in_range(work, 1, spare.amount)
  }
}
