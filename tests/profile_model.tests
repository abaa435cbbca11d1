// Compares profiles with a model that follows every way of running the work, a step at a time.

import random
import usage { Profile }

type Work = steps(List<Int>) | sequence(Work, Work) | choice(Work, Work) | repetition(Work, Size)

data State { level: Int, peak: Int }

fn states_after(work: Work, starts: Set<State>) -> Set<State> {
  match work {
    :steps(changes) => Set.of(starts.map(start => {
      var state = start
      for change in changes {
        state.level += change
        state.peak = max(state.peak, state.level)
      }

      state
    }))
    :sequence(first, second) => states_after(second, states_after(first, starts))
    :choice(one, other) => states_after(one, starts).union(states_after(other, starts))
    :repetition(body, count) => {
      var states = copy starts
      for _ in 0..count { states = states_after(body, states) }
      states
    }
  }
}

fn profile_of(work: Work) -> Profile {
  match work {
    :steps(changes) => Profile.of(changes)
    :sequence(first, second) => profile_of(first).then(profile_of(second))
    :choice(one, other) => profile_of(one).or(profile_of(other))
    :repetition(body, count) => profile_of(body).repeated(count)
  }
}

fn random_work(edit rng: random.Rng, depth: Int) -> Work {
  if depth == 0 {
    return :steps(List.filled_by(rng.below(4), _ => rng.below(19) - 9))
  }

  first = random_work(edit rng, depth - 1)
  match rng.below(3) {
    0 => :sequence(first, random_work(edit rng, depth - 1))
    1 => :choice(first, random_work(edit rng, depth - 1))
    else => :repetition(first, rng.below(5))
  }
}

test "a profile reports the extremes over every way of running the work" (seed: u64) {
  var rng = random.new(seed)
  work = random_work(edit rng, 4)
  ends = states_after(work, Set.of([State { level: 0, peak: 0 }]))
  peaks = ends.map(end => end.peak)
  levels = ends.map(end => end.level)

  profile = profile_of(work)
  expect profile.best_peak() == peaks.min() and profile.worst_peak() == peaks.max()
  expect profile.min_net() == levels.min() and profile.max_net() == levels.max()
  for capacity in -1..40 {
    expect profile.is_safe(capacity) == peaks.all(peak => peak <= capacity)
  }
}
