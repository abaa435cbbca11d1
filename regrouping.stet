// Rewrites a tree of many short lists as one of fewer, longer lists, which is quicker to walk.

part of choices

// The result shares nothing, so a tree is left as it is if its outcomes, and the visits to its
// parts, come to more than this.
const max_regrouped_size = 1 << 23

// A walk that skips its rounds ends in a few passes, and isn't worth regrouping for.
const first_regrouping_pass = 16

// Well before this, one list may hold all the outcomes of any tree that's regrouped.
const last_regrouping_pass = 1 << 23

// Merging a part costs a step for each outcome in the list, and walking it costs several steps in
// each pass. So lists that grow at this rate take about as long to make as the passes so far did.
const outcomes_per_pass = 16

// How far down a tree to look for a list to add to. That's far enough for work that grows at its
// start, at its end and in its alternatives, in any order.
const max_reach = 4

type Reach = Int where 0 <= it <= max_reach

// Where a part is in the one above it, and what else that holds.
type Parent =
  | before(Choices)
  | after(Choices)
  | before_alternative(Choices)
  | after_alternative(Choices)
  | repeats(Rounds)

// How long a body's lists may grow, if it's time to regroup it after this many passes over it.
// That's each time that the passes have doubled.
fn regrouping_limit(passes: Count) -> Size? {
  is_due = first_regrouping_pass <= passes <= last_regrouping_pass and passes.is_power_of_two()
  if is_due { outcomes_per_pass * passes } else { none }
}

// The same work, with neighboring lists merged into lists of up to `limit` outcomes. Like the walk,
// it has a stack of its own.
internal fn Choices.regrouped(self, limit: Size) -> Choices {
  proved require @extent().fits()
  claim result.can_replace(self)

  var parents = List<Parent>(), part = self, is_done = false, room = max_regrouped_size
  while room > 0 {
    invariant whole_of(parents, part).can_replace(self)

    proof part_fits(parents, part)
    room -= 1
    if not is_done {
      match part {
        :sequence(first, second) => {
          parents.push(:before(second.value))
          part = first.value
        }
        :either(one, other) => {
          parents.push(:before_alternative(other.value))
          part = one.value
        }
        :long_loop(body, rounds) => {
          parents.push(:repeats(rounds))
          part = body.value
        }
        :short_loop(short) => {
          room -= short.size
          is_done = true
        }
        :listed(frontier) => {
          room -= frontier.size()
          is_done = true
        }
      }

      continue
    }

    parent = parents.pop() else return part
    spec unmerged = parent.around(part)
    proof part_fits(parents, unmerged)
    match parent {
      :before(second) => {
        parents.push(:after(part))
        part = second
        is_done = false
      }
      :before_alternative(other) => {
        parents.push(:after_alternative(part))
        part = other
        is_done = false
      }
      :after(first) => part = merged_sequence(first, part, limit) else first.then(part, limit)
      :after_alternative(one) => part = merged_choice(one, part, limit)
        else merged_choice(part, one, limit)
        else one.or(part, limit)
      :repeats(rounds) => part = :long_loop(Frozen.of(part), rounds)
    }

    proof if is_done { whole_can_be_replaced(parents, part, unmerged) }
  }

  self
}

// If one of the two is a list, merges it into the lists at the near end of the other.
fn merged_sequence(
  first: Choices,
  second: Choices,
  limit: Size,
  reach: Reach = max_reach,
) -> Choices? {
  proved require first.extent().then(second.extent()).fits()
  claim if result is some(both) {
    both.extent().is_within(first.extent().then(second.extent()))
      and both.nesting() <= max(first.nesting(), second.nesting())
  }

  claim if result is some(both) {
    every spare: Spare {
      both.need(spare.amount) == first.need(second.need(spare.amount))
    }
  }

  decreases reach

  if first.can_list_with(second, limit) { return first.then(second, limit) }
  if reach == 0 { return none }
  proof choice_comes_second(first, second)
  match (first, second) {
    (:sequence(a, b), _) if second.size() is not none =>
      :sequence(a, Frozen.of(try merged_sequence(b.value, second, limit, reach - 1)))
    (_, :sequence(a, b)) if first.size() is not none =>
      :sequence(Frozen.of(try merged_sequence(first, a.value, limit, reach - 1)), b)
    (:either(a, b), _) if second.size() is not none => :either(
      Frozen.of(try merged_sequence(a.value, second, limit, reach - 1)),
      Frozen.of(try merged_sequence(b.value, second, limit, reach - 1)),
    )
    (_, :either(a, b)) if first.size() is not none => :either(
      Frozen.of(try merged_sequence(first, a.value, limit, reach - 1)),
      Frozen.of(try merged_sequence(first, b.value, limit, reach - 1)),
    )
    else => none
  }
}

// Merges `added` into one of a choice's two alternatives.
fn merged_choice(choice: Choices, added: Choices, limit: Size) -> Choices? {
  proved require choice.extent().or(added.extent()).fits()
  claim if result is some(all) {
    all.can_replace(:either(Frozen.of(choice), Frozen.of(added)))
  }

  :either(one, other) = choice else return none
  if other.can_list_with(added, limit) { return :either(one, Frozen.of(other.or(added, limit))) }
  if one.can_list_with(added, limit) { return :either(Frozen.of(one.or(added, limit)), other) }
  none
}

// The claims above are written in these terms.

// Whether the walk would find the same needs in this, with no larger numbers or deeper recursion.
internal spec fn Choices.can_replace(self, other: Choices) -> Bool {
  @extent().is_within(other.extent())
    and @nesting() <= other.nesting()
    and every spare: Spare { @need(spare.amount) == other.need(spare.amount) }
}
