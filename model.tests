// Compares profiles with a model that follows every way of running the work, a step at a time.

import random
import ./choices { Choices }
import ./frontier { Outcome }
import ./usage { Profile }

type Work = steps(List<Int>) | sequence(Work, Work) | choice(Work, Work) | repetition(Work, Size)

data State { level: Int, peak: Int }

fn states_after(work: Work, starts: Set<State>) -> Set<State> {
  match work {
    :steps(changes) => Set.of(starts.map(start => {
      var state = start
      for change in changes {
        state.level += change
        state.peak = max(state.peak, state.level)
      }

      state
    }))
    :sequence(first, second) => states_after(second, states_after(first, starts))
    :choice(one, other) => states_after(one, starts).union(states_after(other, starts))
    :repetition(body, count) => {
      var states = copy starts
      for _ in 0..count { states = states_after(body, states) }
      states
    }
  }
}

fn profile_of(work: Work) -> Profile {
  match work {
    :steps(changes) => Profile.of(changes)
    :sequence(first, second) => profile_of(first).then(profile_of(second))
    :choice(one, other) => profile_of(one).or(profile_of(other))
    :repetition(body, count) => profile_of(body).repeated(count)
  }
}

fn random_work(edit rng: random.Rng, depth: Int) -> Work {
  if depth == 0 {
    return :steps(List.filled_by(rng.below(4), _ => rng.below(19) - 9))
  }

  first = random_work(edit rng, depth - 1)
  match rng.below(3) {
    0 => :sequence(first, random_work(edit rng, depth - 1))
    1 => :choice(first, random_work(edit rng, depth - 1))
    else => :repetition(first, rng.below(5))
  }
}

test "a profile reports the extremes over every way of running the work" (seed: u64) {
  var rng = random.new(seed)
  work = random_work(edit rng, 4)
  ends = states_after(work, Set.of([State { level: 0, peak: 0 }]))
  peaks = ends.map(end => end.peak)
  levels = ends.map(end => end.level)

  profile = profile_of(work)
  expect profile.best_peak() == peaks.min() and profile.worst_peak() == peaks.max()
  expect profile.min_net() == levels.min() and profile.max_net() == levels.max()
  for capacity in -1..40 {
    expect profile.is_safe(capacity) == peaks.all(peak => peak <= capacity)
  }
}

fn choices_of(work: Work, limit: Size) -> Choices {
  match work {
    :steps(changes) =>
      Choices.of(Outcome { peak: Profile.of(changes).worst_peak(), net: changes.sum() })
    :sequence(first, second) => choices_of(first, limit).then(choices_of(second, limit), limit)
    :choice(one, other) => choices_of(one, limit).or(choices_of(other, limit), limit)
    :repetition(_, 0) => choices_of(:steps([]), limit)
    :repetition(body, count) => choices_of(body, limit).repeated(count, limit)
  }
}

test "the best peak is the same when the outcomes are too many to list" (seed: u64) {
  var rng = random.new(seed)
  work = random_work(edit rng, 4)
  ends = states_after(work, Set.of([State { level: 0, peak: 0 }]))
  for limit in [0, 3, 6] {
    choices = choices_of(work, limit)
    for spare in 0..30 {
      expect choices.capacity_for(spare) == ends.map(end => max(end.peak, end.level + spare)).min()
    }
  }
}

test "skipping rounds gives what going through each would" (seed: u64) {
  var rng = random.new(seed)
  outcomes = List.filled_by(4, _ => Outcome { peak: 5 + rng.below(500), net: rng.below(11) - 5 })
  var body = Choices.of(outcomes[0])
  for outcome in outcomes[1..] { body = body.or(Choices.of(outcome)) }

  spare = rng.below(600)
  var capacity = spare
  for count in 1..300 {
    capacity =
      outcomes.map(way => max(way.peak, way.net + capacity)).min() else panic("there are four")
    expect body.repeated(count, limit: 0).capacity_for(spare) == capacity
  }
}
