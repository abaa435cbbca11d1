const most = Int.max_value()

fn copies(count: Count, changes: [Int]) -> Entry { Entry { job: Profile.of(changes), count } }

fn one(changes: [Int]) -> Entry { Entry { job: Profile.of(changes) } }

fn alone(changes: [Int]) -> Entry { Entry { job: Profile.of(changes), runs_alone: true } }

fn server() -> Queue {
  request = Profile.of([2, -2]).or(Profile.of([40, -39]))
  Queue.of([alone([100]), Entry { job: request, count: 1_000_000_000_000 }])
}

test "a queue's nets are the sums of its jobs'" {
  queue = Queue.of([one([10, -10]), one([-4]), one([7, -7])])
  expect queue.min_net() == -4 and queue.max_net() == -4
  expect server().min_net() == 100 and server().max_net() == 1_000_000_000_100
  expect Queue.of([]).min_net() == 0 and Queue.of([]).max_net() == 0
}

test "a queue is refused if its jobs in sequence would be" {
  expect Queue.of([copies(2, [1 << 62])]) fails :amount
  expect Queue.of([one([-1, 1]), one([most - 1])]).max_net() == most - 1
  expect Queue.of([one([-1, 1]), one([most])]) fails :amount
  expect Queue.of([one([-1, 1]), copies(0, [most])]).max_net() == 0
}

test "a queue can have as many jobs as an Int allows, and no more" {
  expect Queue.of([copies(1 << 62, []), copies((1 << 62) - 1, [])]) succeeds
  expect Queue.of([copies(1 << 62, []), copies(1 << 62, [])]) fails :job_count
}
