part of profile

proof fn sequence_is_exact(first: Profile, second: Profile) {
  spec whole = Work.sequence(first.work, second.work)
  spec extent = first.bounds.extent().then(second.bounds.extent())
  claim whole.has_extent(extent) and whole.fits() == extent.fits() by {
    extent_of_sequence(first.work, second.work, first.bounds.extent(), second.bounds.extent())
  }

  claim every spare: Spare {
    whole.needs(spare.amount, first.need(second.need(spare.amount)))
  } by {
    between = second.need(spare.amount)
    need_of_sequence(first.work, second.work, spare.amount, between, first.need(between))
  }
}

proof fn choice_is_exact(one: Profile, other: Profile) {
  spec whole = Work.choice(one.work, other.work)
  spec extent = one.bounds.extent().or(other.bounds.extent())
  claim whole.has_extent(extent) and whole.fits() == extent.fits()

  claim every spare: Spare {
    whole.needs(spare.amount, min(one.need(spare.amount), other.need(spare.amount)))
  }
}

proof fn repetition_is_exact(body: Profile, count: Int) {
  require count > 0

  spec whole = body.work.repeated(count)
  spec extent = body.bounds.extent().repeated(count)
  claim whole.has_extent(extent) and whole.fits() == extent.fits() by {
    extent_of_repetition(body.work, body.bounds.extent(), count)
  }

  claim every spare: Spare {
    whole.needs(spare.amount, body.need_of_rounds(count, spare.amount))
  } by {
    need_of_repetition(body, count, spare.amount)
  }
}

proof fn need_of_repetition(body: Profile, count: Int, spare: Int) {
  require count > 0
  claim body.work.repeated(count).needs(spare, body.need_of_rounds(count, spare))

  later = body.need_of_rounds(count - 1, spare)
  if count == 1 {
    need_of_steps([], spare)
    need_of_sequence(body.work, :steps([]), spare, max(spare, 0), body.need(spare))
  } else {
    need_of_repetition(body, count - 1, spare)
    need_of_sequence(body.work, body.work.repeated(count - 1), spare, later, body.need(later))
  }
}
