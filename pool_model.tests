// Compares queues with a model that follows every way that a pool can run, a step at a time.

import random
import ./usage { Entry, Profile, Queue, UnderWay, Workers }

data Line { alternatives: List<List<Int>>, count: Size, runs_alone: Bool }
data Running { entry: Size, steps_left: List<Int> }
data State { handed_out: Size = 0, under_way: List<Running> = [], level: Int = 0 }

fn next_states(lines: [Line], workers: Int, state: State) -> List<State> {
  var states = List<State>()
  for at, running in state.under_way {
    var next = copy state
    if running.steps_left.is_empty() {
      _ = next.under_way.remove(at)
    } else {
      next.level += next.under_way[at].steps_left.remove(0)
    }

    states.push(next)
  }

  var jobs = List<Size>()
  for entry, line in lines { jobs.grow_by(line.count, entry) }
  entry = jobs.get(state.handed_out) else return states
  must_wait = state.under_way.size == workers
    or state.under_way.any(running => lines[running.entry].runs_alone or lines[entry].runs_alone)
  if must_wait { return states }
  for steps_left in lines[entry].alternatives {
    var next = copy state
    next.handed_out += 1
    next.under_way.push(Running { entry, steps_left })
    states.push(next)
  }

  states
}

fn all_states(lines: [Line], workers: Int) -> List<State> {
  var seen = Set.of([State {}]), waiting: List<State> = [State {}]
  while waiting.pop() is some(state) {
    for next in next_states(lines, workers, state) {
      if seen.has(next) { continue }
      seen.add(next)
      waiting.push(next)
    }
  }

  seen.keys()
}

fn queue_of(lines: [Line]) -> Queue {
  Queue.of(lines.map(line => {
    var job = Profile.of(line.alternatives[0])
    for steps in line.alternatives[1..] { job = job.or(Profile.of(steps)) }
    Entry { job, count: line.count, runs_alone: line.runs_alone }
  }))
}

fn expect_exact(lines: [Line], workers: Workers) {
  queue = queue_of(lines)
  states = all_states(lines, workers)
  peak = states.map(state => state.level).max() else panic("the start is a state")
  expect queue.worst_peak(workers) == peak
  expect queue.is_safe(workers, peak) and not queue.is_safe(workers, peak - 1)

  first = states
      .filter(state => state.level == peak)
      .map(state => (state.handed_out, state.under_way.size, state.under_way.map(job => job.entry)))
      .min()
    else panic("some state has the peak")
  moment = queue.worst_moment(workers)
  expect moment.handed_out == first.0
  expect moment.under_way == first.2
    .chunks_by(entry => entry)
    .map(copies => { UnderWay { entry: copies[0], count: copies.size } })

  job_count = lines.sum(line => line.count)
  nets = states
    .filter(state => state.handed_out == job_count and state.under_way.is_empty())
    .map(state => state.level)
  expect queue.min_net() == nets.min() and queue.max_net() == nets.max()
}

fn random_line(edit rng: random.Rng) -> Line {
  Line {
    alternatives: List.filled_by(1 + rng.below(2), _ => {
      List.filled_by(rng.below(4), _ => rng.below(9) - 4)
    }),
    count: rng.below(4),
    runs_alone: rng.below(6) == 0,
  }
}

test "a pool's answers are the extremes over every timing and alternative" (seed: u64) {
  var rng = random.new(seed)
  lines = List.filled_by(rng.below(6), _ => random_line(edit rng))
  for workers in 1..=4 { expect_exact(lines, workers) }
}

test "every short queue of a few kinds of job is answered exactly, ties included" {
  scripts: List<List<Int>> = [[1], [-1], [1, -1], [2, -1], [1, -2], [2, -2]]
  kinds = scripts.flat_map(steps => {
    [1, 2].map(count => Line { alternatives: [steps], count: Size(count), runs_alone: false })
  })

  workers = each(2, 3, 4)
  for a in kinds {
    for b in kinds {
      for c in kinds { expect_exact([a, b, c], workers) }
    }
  }
}
