import random
import ./usage { SideBySide, Task }

const most = Int.max_value()

fn copies(count: Count, changes: [Int]) -> Entry { Entry { job: Profile.of(changes), count } }

fn one(changes: [Int]) -> Entry { Entry { job: Profile.of(changes) } }

fn alone(changes: [Int]) -> Entry { Entry { job: Profile.of(changes), runs_alone: true } }

fn server() -> Queue {
  request = Profile.of([2, -2]).or(Profile.of([40, -39]))
  Queue.of([alone([100]), Entry { job: request, count: 1_000_000_000_000 }])
}

test "a queue's nets are the sums of its jobs'" {
  queue = Queue.of([one([10, -10]), one([-4]), one([7, -7])])
  expect queue.min_net() == -4 and queue.max_net() == -4
  expect server().min_net() == 100 and server().max_net() == 1_000_000_000_100
  expect Queue.of([]).min_net() == 0 and Queue.of([]).max_net() == 0
}

test "a queue is refused if its jobs in sequence would be" {
  expect Queue.of([copies(2, [1 << 62])]) fails :amount
  expect Queue.of([one([-1, 1]), one([most - 1])]).max_net() == most - 1
  expect Queue.of([one([-1, 1]), one([most])]) fails :amount
  expect Queue.of([one([-1, 1]), copies(0, [most])]).max_net() == 0
}

test "a queue can have as many jobs as an Int allows, and no more" {
  expect Queue.of([copies(1 << 62, []), copies((1 << 62) - 1, [])]) succeeds
  expect Queue.of([copies(1 << 62, []), copies(1 << 62, [])]) fails :job_count
}

test "a pool needs only what its workers can hold at once" {
  queue = Queue.of([copies(200, [500, -500])])
  expect [1, 8, 200, 1000].map(workers => queue.worst_peak(workers))
    == [500, 4000, 100_000, 100_000]
  expect queue.is_safe(8, 4000) and not queue.is_safe(8, 3999)
}

test "a job can't be handed out until a worker is free" {
  queue = Queue.of([one([10, -10]), one([-4]), one([7, -7])])
  expect [1, 2, 3].map(workers => queue.worst_peak(workers)) == [10, 13, 17]
}

test "a job that runs alone overlaps no other" {
  start = [alone([100]), copies(3, [30, -25])]
  queue = Queue.of(start + [alone([50, -50])])
  expect [1, 2, 3].map(workers => queue.worst_peak(workers)) == [165, 165, 190]
  expect Queue.of(start + [one([50, -50])]).worst_peak(2) == 190
  expect Queue.of([Entry { ..alone([5, -4]), count: 3 }]).worst_peak(3) == 7
}

test "an entry with no copies has no effect, even if it runs alone" {
  unused = Entry { ..alone([9]), count: 0 }
  expect Queue.of([one([5, -5]), unused, one([6, -6])]).worst_peak(2) == 11
  expect Queue.of([one([5, -5]), alone([]), one([6, -6])]).worst_peak(2) == 6
}

test "the start counts toward a pool's peak" {
  expect Queue.of([]).worst_peak(1) == 0 and Queue.of([one([-4, 3])]).worst_peak(2) == 0
  expect Queue.of([]).is_safe(1, 0) and not Queue.of([]).is_safe(1, -1)
}

test "copies and workers aren't written out" {
  expect server().worst_peak(1) == 1_000_000_000_139
  expect server().worst_peak(64) == 1_000_000_002_596

  huge = 1_000_000_000_000_000_000
  queue = Queue.of([copies(2, [3, -3]), copies(huge, [5, -6])])
  expect queue.worst_peak(4) == 20 and queue.worst_peak(huge) == 5 * huge
  expect queue.worst_peak(most) == 5 * huge + 6
}

test "a worst peak that doesn't fit is refused, and isn't safe" {
  queue = Queue.of([copies(4, [1 << 62, -(1 << 62)])])
  expect queue.worst_peak(1) == 1 << 62
  expect queue.worst_peak(2) fails :amount
  expect not queue.is_safe(2, most)
  expect not Queue.of([copies(most, [most, -most])]).is_safe(most, most)
}

test "a worst peak that fits is given, however low the use can go" {
  half = 1 << 62
  queue = Queue.of([one([half, -half]), one([half - 1, 1 - half]), copies(9, [-9, 9])])
  expect queue.worst_peak(each(2, 11)) == most and queue.is_safe(11, most)
}

test "the most workers is none, at most some number, or any number" {
  queue = Queue.of([copies(200, [500, -500])])
  expect [499, 4499, 99_999, 100_000].map(capacity => queue.most_workers(capacity))
    == [:not_even_one, :at_most(8), :at_most(199), :any_number]
  expect Queue.of([one([10, -10]), one([-4]), one([7, -7])]).most_workers(16) == :at_most(2)
  expect Queue.of([]).most_workers(0) == :any_number
  expect Queue.of([]).most_workers(-1) == :not_even_one
}

test "the most workers is found for huge counts and peaks" {
  expect server().most_workers(1_000_000_010_000) == :at_most(253)
  expect Queue.of([copies(2, [3, -3]), copies(1_000_000_000_000_000_000, [5, -6])])
      .most_workers(1_000_000)
    == :at_most(200_000)
  expect Queue.of([copies(4, [1 << 62, -(1 << 62)])]).most_workers(most) == :at_most(1)
  expect Queue.of([copies(most, [1, -1])]).most_workers(most - 1) == :at_most(most - 1)
  expect Queue.of([copies(most, [1, -1])]).most_workers(most) == :any_number
}

test "one worker runs the jobs in sequence, and the most workers is the last that's safe" (
  seed: u64,
) {
  var rng = random.new(seed), in_sequence = Profile.of([])
  entries = List.filled_by(rng.below(12), _ => random_entry(edit rng))
  for entry in entries {
    in_sequence = in_sequence.then(entry.job.repeated(entry.count))
  }

  queue = Queue.of(entries)
  expect queue.worst_peak(1) == in_sequence.worst_peak()

  workers = 1 + rng.below(1 << rng.below(42))
  capacity = queue.worst_peak(workers)
  expect queue.worst_peak(workers + 1) >= capacity
  match queue.most_workers(capacity) {
    :not_even_one => panic("{workers} workers are safe")
    :at_most(limit) => expect limit >= workers
      and queue.worst_peak(limit) == capacity
      and queue.worst_peak(limit + 1) > capacity
    :any_number => expect queue.worst_peak(most) == capacity
  }
}

fn random_entry(edit rng: random.Rng) -> Entry {
  jobs = List.filled_by(2, _ => Profile.of([rng.below(20), -rng.below(30)]))
  Entry {
    job: jobs[0].or(jobs[1]),
    count: rng.below(1 << rng.below(40)),
    runs_alone: rng.below(8) == 0,
  }
}

fn moment(handed_out: Count, under_way: [(Size, Count)]) -> WorstMoment {
  WorstMoment {
    handed_out,
    under_way: under_way.map(((entry, count)) => UnderWay { entry, count }),
  }
}

test "the worst moment says which jobs are to blame" {
  expect Queue.of([copies(200, [500, -500])]).worst_moment(8) == moment(8, [(0, 8)])

  queue = Queue.of([one([10, -10]), one([-4]), one([7, -7])])
  expect queue.worst_moment(2) == moment(3, [(0, 1), (2, 1)])
  expect queue.worst_moment(3) == moment(3, [(0, 1), (1, 1), (2, 1)])
}

test "of the moments with the worst peak, the one with the fewest jobs handed out is given" {
  start = [alone([100]), copies(3, [30, -25])]
  queue = Queue.of(start + [alone([50, -50])])
  expect queue.worst_moment(1) == moment(5, [(2, 1)])
  expect queue.worst_moment(2) == moment(4, [(1, 2)])
  expect Queue.of(start + [one([50, -50])]).worst_moment(2) == moment(5, [(1, 1), (2, 1)])
  expect Queue.of([]).worst_moment(1) == moment(0, [])
  expect Queue.of([copies(3, [-4, 4])]).worst_moment(2) == moment(0, [])
}

test "the worst moment then has the fewest jobs under way, and the earliest" {
  queue = Queue.of([one([4, -4]), one([4, -4]), one([2]), one([9, -9])])
  expect queue.worst_peak(2) == 15 and queue.worst_moment(2) == moment(4, [(0, 1), (3, 1)])
  expect queue.worst_peak(4) == 19
  expect queue.worst_moment(4) == moment(4, [(0, 1), (1, 1), (3, 1)])
  expect Queue.of([copies(3, [5])]).worst_moment(2) == moment(3, [])
}

test "the worst moment is found for huge counts, and is refused if its peak is" {
  expect server().worst_moment(64) == moment(1_000_000_000_001, [(1, 64)])
  expect Queue.of([copies(2, [3, -3]), copies(1_000_000_000_000_000_000, [5, -6])]).worst_moment(4)
    == moment(6, [(1, 4)])
  expect Queue.of([copies(most, [1, -1])]).worst_moment(most) == moment(most, [(0, most)])
  expect Queue.of([copies(4, [1 << 62, -(1 << 62)])]).worst_moment(2) fails :amount
}

test "a job may run tasks side by side" {
  job = SideBySide.of([Task.of([8, -6]), Task.of([10, -9, 6])]).profile
  queue = Queue.of([copies(0, [9, -9]), Entry { job, count: 3 }])
  expect queue.worst_peak(1) == 36 and queue.worst_peak(2) == 45
  expect queue.worst_moment(2) == moment(3, [(1, 2)])
  expect queue.most_workers(44) == :at_most(1) and queue.most_workers(54) == :any_number
  expect queue.min_net() == 27 and queue.max_net() == 27
}
