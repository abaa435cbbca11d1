// Compares profiles with a model that follows every way of running the work, a step at a time.

import random
import ./usage { Profile, SideBySide, Task }

pub type Work =
  | steps(List<Int>)
  | task(List<Int>)
  | side_by_side(List<List<Int>>)
  | sequence(Work, Work)
  | choice(Work, Work)
  | repetition(Work, Size)

pub data State { level: Int, peak: Int }

// The level and the peak at the end of each way of running the work.
pub fn ends_of(work: Work) -> Set<State> {
  states_after(work, Set.of([State { level: 0, peak: 0 }]))
}

fn states_after(work: Work, starts: Set<State>) -> Set<State> {
  match work {
    :steps(changes) | :task(changes) => Set.of(starts.map(start => {
      var state = start
      for change in changes {
        state.level += change
        state.peak = max(state.peak, state.level)
      }

      state
    }))
    :side_by_side(scripts) => states_after_interleaving(scripts, starts)
    :sequence(first, second) => states_after(second, states_after(first, starts))
    :choice(one, other) => states_after(one, starts).union(states_after(other, starts))
    :repetition(body, count) => {
      var states = copy starts
      for _ in 0..count { states = states_after(body, states) }
      states
    }
  }
}

// Each pass takes one more step, in any task, and files the states by the steps that are left.
fn states_after_interleaving(scripts: List<List<Int>>, starts: Set<State>) -> Set<State> {
  var reached = Map.of_pairs([(scripts, starts)])
  for _ in 0..scripts.sum(script => script.size) {
    var next = Map<List<List<Int>>, Set<State>>()
    for left, states in reached {
      for at, script in left {
        change = script.first() else continue
        var rest = copy left
        rest[at] = copy script[1..]
        next.get_or_insert(rest, Set()).add_all(states_after(:steps([change]), states))
      }
    }

    reached = next
  }

  reached[List.filled(scripts.size, List<Int>())]
}

pub fn profile_of(work: Work) -> Profile {
  match work {
    :steps(changes) => Profile.of(changes)
    :task(changes) => Task.of(changes).profile()
    :side_by_side(scripts) => SideBySide.of(scripts.map(script => Task.of(script))).profile
    :sequence(first, second) => profile_of(first).then(profile_of(second))
    :choice(one, other) => profile_of(one).or(profile_of(other))
    :repetition(body, count) => profile_of(body).repeated(count)
  }
}

fn random_steps(edit rng: random.Rng) -> List<Int> {
  List.filled_by(rng.below(4), _ => rng.below(19) - 9)
}

pub fn random_work(edit rng: random.Rng, depth: Int) -> Work {
  if depth == 0 {
    return match rng.below(3) {
      0 => :steps(random_steps(edit rng))
      1 => :task(random_steps(edit rng))
      else => :side_by_side(List.filled_by(rng.below(4), _ => random_steps(edit rng)))
    }
  }

  first = random_work(edit rng, depth - 1)
  match rng.below(3) {
    0 => :sequence(first, random_work(edit rng, depth - 1))
    1 => :choice(first, random_work(edit rng, depth - 1))
    else => :repetition(first, rng.below(5))
  }
}

test "a profile reports the extremes over every way of running the work" (seed: u64) {
  var rng = random.new(seed)
  work = random_work(edit rng, 4)
  ends = ends_of(work)
  peaks = ends.map(end => end.peak)
  levels = ends.map(end => end.level)

  profile = profile_of(work)
  expect profile.best_peak() == peaks.min() and profile.worst_peak() == peaks.max()
  expect profile.min_net() == levels.min() and profile.max_net() == levels.max()
  for capacity in -1..40 {
    expect profile.is_safe(capacity) == peaks.all(peak => peak <= capacity)
  }
}

pub fn scaled(work: Work, factor: Int) -> Work {
  match work {
    :steps(changes) => :steps(changes.map(change => change * factor))
    :task(changes) => :task(changes.map(change => change * factor))
    :side_by_side(scripts) =>
      :side_by_side(scripts.map(script => script.map(change => change * factor)))
    :sequence(first, second) => :sequence(scaled(first, factor), scaled(second, factor))
    :choice(one, other) => :choice(scaled(one, factor), scaled(other, factor))
    // A part that never runs doesn't count toward the span, so it might not fit if it were scaled.
    :repetition(_, 0) => :steps([])
    :repetition(body, count) => :repetition(scaled(body, factor), count)
  }
}

// The best and worst peaks.
pub fn peaks_of(work: Work) -> (Int, Int) {
  peaks = ends_of(work).map(end => end.peak).sorted()
  (peaks[0], peaks[peaks.size - 1])
}

// Some random work, and the largest factor that it can be scaled by and still fit.
pub fn work_and_largest_factor(seed: u64) -> (Work, Int) {
  var rng = random.new(seed)

  // The first part keeps the span above any one step, so that a scaled step is still an Int.
  work = Work.sequence(:steps([5, 5, -5, -5]), random_work(edit rng, 4))
  (_, worst) = peaks_of(work)
  (_, depth) = peaks_of(scaled(work, -1))
  (work, Int.max_value() / (worst + depth))
}

test "work is exact at the largest scale that fits, and is refused at the next" (seed: u64) {
  (work, factor) = work_and_largest_factor(seed)
  (best, worst) = peaks_of(work)
  largest = profile_of(scaled(work, factor))
  expect largest.worst_peak() == worst * factor and largest.best_peak() == best * factor
  expect profile_of(scaled(work, factor + 1)) fails :amount
}
