import ./parallel { SideBySide }
import ./plan_helpers { has_totals, order_of, turns_text }
import ./profile { Profile }

fn plan_of(scripts: [List<Int>], urgent: Int) -> SideBySide {
  SideBySide.with_urgent(scripts.map(script => Task.of(script)), urgent)
}

test "an urgent task goes first, where it would have gone last" {
  scripts: List<List<Int>> = [[500, -500], [300, -300], [20, -20]]
  plan = plan_of(scripts, urgent: 2)
  expect turns_text(plan) == "2: 0..2, 0: 0..2, 1: 0..2"
  expect has_totals(plan, best: 500, worst: 820, net: 0)
  expect order_of(scripts) == [0, 1, 2]
}

test "an urgent task runs all of its hills in one turn" {
  plan = plan_of([[6, -6], [9, -9, 4, -4]], urgent: 1)
  expect turns_text(plan) == "1: 0..4, 0: 0..2"
  expect has_totals(plan, best: 9, worst: 15, net: 0)
}

test "turns that only the urgent task kept apart are joined" {
  plan = plan_of([[8, -8], [10, -9, 6]], urgent: 0)
  expect turns_text(plan) == "0: 0..2, 1: 0..3"
  expect has_totals(plan, best: 10, worst: 18, net: 7)
}

test "the other tasks still interleave after an urgent one" {
  plan = plan_of([[8, -6], [10, -9, 6], [3, -3]], urgent: 2)
  expect turns_text(plan) == "2: 0..2, 1: 0..2, 0: 0..2, 1: 2..3"
  expect has_totals(plan, best: 10, worst: 21, net: 9)
}

test "an urgent task may leave something in use" {
  plan = plan_of([[2, -2], [4], [3]], urgent: 2)
  expect turns_text(plan) == "2: 0..1, 0: 0..2, 1: 0..1"
  expect has_totals(plan, best: 7, worst: 9, net: 7)
}

test "a hugely repeated urgent task isn't written out" {
  ticks = Task.of([1, -1]).repeated(1_000_000_000_000_000_000)
  plan = SideBySide.with_urgent([Task.of([7, -7]), ticks], urgent: 1)
  expect turns_text(plan) == "1: 0..2000000000000000000, 0: 0..2"
  expect has_totals(plan, best: 7, worst: 8, net: 0)
}

test "an urgent task with no steps gets no turn" {
  plan = plan_of([[1, -1], [], [5, -5]], urgent: 1)
  expect turns_text(plan) == "2: 0..2, 0: 0..2"
  expect has_totals(plan, best: 5, worst: 6, net: 0)
}

test "work with an urgent task combines like any other work" {
  pair = plan_of([[5, -4], [3, -3]], urgent: each(0, 1)).profile
  work = Profile.of([10]).then(pair.repeated(100)).or(Profile.of([115]))
  expect work.best_peak() == 114 and work.worst_peak() == 117 and work.min_net() == 110
}

test "work with an urgent task is still refused if it's too large" {
  huge = Task.of([1 << 62, -(1 << 62)])
  expect SideBySide.with_urgent([huge, huge], urgent: 0) fails :amount
}

test "an urgent task waits for a hill that wouldn't fit on what it leaves in use" {
  plan = plan_of([[10, -10], [5]], urgent: 1)
  expect turns_text(plan) == "0: 0..2, 1: 0..1"
  expect has_totals(plan, best: 10, worst: 15, net: 5)
}

test "an urgent task waits until another has released the room that it needs" {
  plan = plan_of([[-1], [5, -5]], urgent: 1)
  expect turns_text(plan) == "0: 0..1, 1: 0..2"
  expect has_totals(plan, best: 4, worst: 5, net: -1)
}

test "an urgent task still pauses if one turn would raise the peak" {
  plan = plan_of([[8, -6], [10, -9, 6]], urgent: 1)
  expect turns_text(plan) == "1: 0..2, 0: 0..2, 1: 2..3"
  expect has_totals(plan, best: 10, worst: 18, net: 9)
}

test "an urgent task that can't go first goes as early as it can" {
  scripts: List<List<Int>> = [[450, -450], [-100]]
  render: List<Int> = [500, -500]
  plan = plan_of(scripts + List.filled(200, render), urgent: 0)
  expect plan.turns[..2] == [Turn { task: 1, from: 0, to: 1 }, Turn { task: 0, from: 0, to: 2 }]
  expect plan.turns[2..] == List.filled_by(200, at => Turn { task: at + 2, from: 0, to: 2 })
  expect has_totals(plan, best: 400, worst: 100_450, net: -100)
}

test "an urgent task may divide another task's turn" {
  plan = plan_of([[20, -19], [500, -500, 300, -300]], urgent: 0)
  expect turns_text(plan) == "1: 0..2, 0: 0..2, 1: 2..4"
  expect has_totals(plan, best: 500, worst: 520, net: 1)
}

test "an urgent task that can't go first still runs in one turn" {
  plan = plan_of([[9, -9, 4, -3], [10, -10], [6, -6]], urgent: 0)
  expect turns_text(plan) == "1: 0..2, 0: 0..4, 2: 0..2"
  expect has_totals(plan, best: 10, worst: 25, net: 1)
}

test "an urgent task runs last if any earlier place would raise the peak" {
  plan = plan_of([[20, -19], [500, -500], [500, -500]], urgent: 0)
  expect turns_text(plan) == "1: 0..2, 2: 0..2, 0: 0..2"
  expect has_totals(plan, best: 500, worst: 1020, net: 1)
}

test "an urgent task goes first among more steps than an Int holds" {
  most = Int.max_value()
  plan = SideBySide.with_urgent(List.filled(2, Task.of([0]).repeated(most)), urgent: 1)
  expect turns_text(plan) == "1: 0..{most}, 0: 0..{most}"
  expect has_totals(plan, best: 0, worst: 0, net: 0)
}

test "an urgent task is placed by the steps that were added to it, and not those refused" {
  var tasks = [Task.of([20]), Task.of([500, -500])]
  expect tasks[0].append(Task.of([Int.max_value()])) fails :amount
  tasks[0].append(Task.of([-19]))
  tasks[1].append(Task.of([300, -300]))

  plan = SideBySide.with_urgent(tasks, urgent: 0)
  expect turns_text(plan) == "1: 0..2, 0: 0..2, 1: 2..4"
  expect has_totals(plan, best: 500, worst: 520, net: 1)
}
