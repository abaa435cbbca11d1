// Compares profiles with a model that follows every way of running the work, a step at a time.

import random
import ./choices { Choices }
import ./frontier { Outcome }
import ./usage { Profile, SideBySide, Task }

type Work =
  | steps(List<Int>)
  | task(List<Int>)
  | side_by_side(List<List<Int>>)
  | sequence(Work, Work)
  | choice(Work, Work)
  | repetition(Work, Size)

data State { level: Int, peak: Int }

fn states_after(work: Work, starts: Set<State>) -> Set<State> {
  match work {
    :steps(changes) | :task(changes) => Set.of(starts.map(start => {
      var state = start
      for change in changes {
        state.level += change
        state.peak = max(state.peak, state.level)
      }

      state
    }))
    :side_by_side(scripts) => states_after_interleaving(scripts, starts)
    :sequence(first, second) => states_after(second, states_after(first, starts))
    :choice(one, other) => states_after(one, starts).union(states_after(other, starts))
    :repetition(body, count) => {
      var states = copy starts
      for _ in 0..count { states = states_after(body, states) }
      states
    }
  }
}

// Each pass takes one more step, in any task, and files the states by the steps that are left.
fn states_after_interleaving(scripts: List<List<Int>>, starts: Set<State>) -> Set<State> {
  var reached = Map.of_pairs([(scripts, starts)])
  for _ in 0..scripts.sum(script => script.size) {
    var next = Map<List<List<Int>>, Set<State>>()
    for left, states in reached {
      for at, script in left {
        change = script.first() else continue
        var rest = copy left
        rest[at] = copy script[1..]
        next.get_or_insert(rest, Set()).add_all(states_after(:steps([change]), states))
      }
    }

    reached = next
  }

  reached[List.filled(scripts.size, List<Int>())]
}

fn profile_of(work: Work) -> Profile {
  match work {
    :steps(changes) => Profile.of(changes)
    :task(changes) => Task.of(changes).profile()
    :side_by_side(scripts) => SideBySide.of(scripts.map(script => Task.of(script))).profile
    :sequence(first, second) => profile_of(first).then(profile_of(second))
    :choice(one, other) => profile_of(one).or(profile_of(other))
    :repetition(body, count) => profile_of(body).repeated(count)
  }
}

fn random_steps(edit rng: random.Rng) -> List<Int> {
  List.filled_by(rng.below(4), _ => rng.below(19) - 9)
}

fn random_work(edit rng: random.Rng, depth: Int) -> Work {
  if depth == 0 {
    return match rng.below(3) {
      0 => :steps(random_steps(edit rng))
      1 => :task(random_steps(edit rng))
      else => :side_by_side(List.filled_by(rng.below(4), _ => random_steps(edit rng)))
    }
  }

  first = random_work(edit rng, depth - 1)
  match rng.below(3) {
    0 => :sequence(first, random_work(edit rng, depth - 1))
    1 => :choice(first, random_work(edit rng, depth - 1))
    else => :repetition(first, rng.below(5))
  }
}

test "a profile reports the extremes over every way of running the work" (seed: u64) {
  var rng = random.new(seed)
  work = random_work(edit rng, 4)
  ends = states_after(work, Set.of([State { level: 0, peak: 0 }]))
  peaks = ends.map(end => end.peak)
  levels = ends.map(end => end.level)

  profile = profile_of(work)
  expect profile.best_peak() == peaks.min() and profile.worst_peak() == peaks.max()
  expect profile.min_net() == levels.min() and profile.max_net() == levels.max()
  for capacity in -1..40 {
    expect profile.is_safe(capacity) == peaks.all(peak => peak <= capacity)
  }
}

fn choices_of(work: Work, limit: Size) -> Choices {
  match work {
    :steps(_) | :task(_) | :side_by_side(_) => {
      profile = profile_of(work)
      Choices.of(Outcome { peak: profile.best_peak(), net: profile.min_net() })
    }
    :sequence(first, second) => choices_of(first, limit).then(choices_of(second, limit), limit)
    :choice(one, other) => choices_of(one, limit).or(choices_of(other, limit), limit)
    :repetition(_, 0) => choices_of(:steps([]), limit)
    :repetition(body, count) => choices_of(body, limit).repeated(count, limit)
  }
}

test "the best peak is the same when the outcomes are too many to list" (seed: u64) {
  var rng = random.new(seed)
  work = random_work(edit rng, 4)
  ends = states_after(work, Set.of([State { level: 0, peak: 0 }]))
  for limit in [0, 3, 6] {
    choices = choices_of(work, limit)
    for spare in 0..30 {
      expect choices.capacity_for(spare) == ends.map(end => max(end.peak, end.level + spare)).min()
    }
  }
}

test "regrouping changes no need" (seed: u64) {
  var rng = random.new(seed)
  work = random_work(edit rng, 4)
  ends = states_after(work, Set.of([State { level: 0, peak: 0 }]))
  var choices = choices_of(work, 0)
  for limit in [2, 3, 6, 1000] {
    choices = choices.regrouped(limit)
    for spare in 0..30 {
      expect choices.capacity_for(spare) == ends.map(end => max(end.peak, end.level + spare)).min()
    }
  }
}

test "a body that's regrouped partway gives what going through each round would" (seed: u64) {
  var rng = random.new(seed)

  // Nothing is listed, and the long loop can't be, so the other parts have to merge around it.
  var body = tradeoff(3000).repeated(50, limit: 0)
  for _ in 0..60 {
    part = tradeoff(1 + rng.below(30_000))
    body = match rng.below(5) {
      0 | 1 => body.then(part, limit: 0)
      2 | 3 => part.then(body, limit: 0)
      else => body.or(Choices.of(Outcome { peak: 30_000, net: 100 + rng.below(50) }), limit: 0)
    }
  }

  var capacity = 0
  for _ in 0..300 { capacity = body.capacity_for(capacity) }
  expect body.repeated(300, limit: 0).capacity_for(0) == capacity
  expect body.regrouped(limit: 8).repeated(300, limit: 0).capacity_for(0) == capacity
}

// A loop of a few random alternatives, both as it's usually kept and with nothing listed.
fn random_loop(edit rng: random.Rng) -> (Choices, Choices) {
  var round = Choices.of(Outcome { peak: 6, net: rng.below(9) - 2 })
  for _ in 0..rng.below(3) {
    peak = 3 + rng.below(1 << rng.below(16))
    round = round.or(Choices.of(Outcome { peak, net: rng.below(7) - 3 }))
  }

  (inner, outer) = (1 + rng.below(200), 1 + rng.below(3))
  (round.repeated(inner).repeated(outer), round.repeated(inner * outer, limit: 0))
}

test "loops that are listed when they're joined have the needs that walking finds" (seed: u64) {
  var rng = random.new(seed), (work, walked) = random_loop(edit rng)
  for _ in 0..8 {
    (part, walked_part) = random_loop(edit rng)
    (work, walked) = match rng.below(3) {
      0 => (work.then(part), walked.then(walked_part, limit: 0))
      1 => (part.then(work), walked_part.then(walked, limit: 0))
      else => (work.or(part), walked.or(walked_part, limit: 0))
    }

    for power in 0..12 {
      spare = rng.below(3.pow(power))
      expect work.capacity_for(spare) == walked.capacity_for(spare)
    }
  }

  // Regrouping lists them too.
  (last, walked_last) = random_loop(edit rng)
  expect work.then(last, limit: 0).regrouped(limit: 10_000).capacity_for(0)
    == walked.then(walked_last, limit: 0).capacity_for(0)
}

test "work that would be too large without its sharing isn't regrouped" {
  var work = tradeoff(1_000_000).repeated(1000).then(tradeoff(7))
  for _ in 0..40 { work = work.then(work, limit: 0) }
  expect work.regrouped(limit: 256) is :sequence(_, _)
}

fn tradeoff(scratch: Int) -> Choices {
  Choices.of(Outcome { peak: 2, net: 2 }).or(Choices.of(Outcome { peak: scratch, net: 1 }))
}

test "skipping rounds gives what going through each would" (seed: u64) {
  var rng = random.new(seed)
  outcomes = List.filled_by(4, _ => Outcome { peak: 5 + rng.below(500), net: rng.below(11) - 5 })
  var body = Choices.of(outcomes[0])
  for outcome in outcomes[1..] { body = body.or(Choices.of(outcome)) }

  spare = rng.below(600)
  var capacity = spare
  for count in 1..300 {
    capacity =
      outcomes.map(way => max(way.peak, way.net + capacity)).min() else panic("there are four")
    expect body.repeated(count, limit: 0).capacity_for(spare) == capacity
  }
}

fn scaled(work: Work, factor: Int) -> Work {
  match work {
    :steps(changes) => :steps(changes.map(change => change * factor))
    :task(changes) => :task(changes.map(change => change * factor))
    :side_by_side(scripts) =>
      :side_by_side(scripts.map(script => script.map(change => change * factor)))
    :sequence(first, second) => :sequence(scaled(first, factor), scaled(second, factor))
    :choice(one, other) => :choice(scaled(one, factor), scaled(other, factor))
    // A part that never runs doesn't count toward the span, so it might not fit if it were scaled.
    :repetition(_, 0) => :steps([])
    :repetition(body, count) => :repetition(scaled(body, factor), count)
  }
}

fn peaks_of(work: Work) -> List<Int> {
  states_after(work, Set.of([State { level: 0, peak: 0 }])).map(end => end.peak)
}

test "work is exact at the largest scale that fits, and is refused at the next" (seed: u64) {
  var rng = random.new(seed)

  // The first part keeps the span above any one step, so that a scaled step is still an Int.
  work = Work.sequence(:steps([5, 5, -5, -5]), random_work(edit rng, 4))
  peaks = peaks_of(work)
  best = peaks.min() else panic("all work has a run")
  worst = peaks.max() else panic("all work has a run")
  depth = peaks_of(scaled(work, -1)).max() else panic("all work has a run")
  factor = Int.max_value() / (worst + depth)

  largest = scaled(work, factor)
  expect profile_of(largest).worst_peak() == worst * factor
  expect profile_of(largest).best_peak() == best * factor
  expect choices_of(largest, 0).capacity_for(0) == best * factor
  expect profile_of(scaled(work, factor + 1)) fails :amount
}
