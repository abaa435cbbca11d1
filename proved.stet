// Laws that relate several calls. This file is only here for its proofs.

import ./bounds { Count }
import ./extent { repeats_split }
import ./hill { outlines_are_the_same }
import ./interleaving { Schedule, has_peak, is_interleaving, replay }
import ./parallel { SideBySide }
import ./profile { Profile }
import ./queue { Queue, Workers, in_sequence, one_worker_is_a_sequence, peak_rises_with_workers }
import ./run { peak_is_highest_level, peak_of, peak_of_joined, span_of_joined }
import ./task { Task }
import ./urgent {
  all_at_once, leaves_out, others_get_their_own_turns, rest_interleaves_the_others, wait_of,
  without_task,
}
import ./work { Run }

pub proof fn safe_work_never_runs_out(profile: Profile, capacity: Int, changes: [Int]) {
  require profile.work.has_run(changes), profile.is_safe(capacity)
  claim every done in 0..=changes.size { changes[..done].sum() <= capacity }

  peak_is_highest_level(changes)
}

// Either both groupings are refused, or they report the same.
pub fn sequencing_is_associative(a: Profile, b: Profile, c: Profile) -> Bool {
  claim result

  left = (some(a.then(b).then(c))) catch _ { none }
  right = (some(a.then(b.then(c)))) catch _ { none }
  report_the_same(left, right)
}

// Either one more round is refused both ways, or repeating reports what writing it out does.
pub fn repeating_is_writing_out(body: Profile, count: Count) -> Bool {
  claim result

  if count == 0 { return true }
  proof repeats_split(body.extent(), 1, count - 1)
  left = (some(body.repeated(count))) catch _ { none }
  right = (some(body.then(body.repeated(count - 1)))) catch _ { none }
  report_the_same(left, right)
}

fn report_the_same(left: Profile?, right: Profile?) -> Bool {
  left?.worst_peak() == right?.worst_peak()
    and left?.best_peak() == right?.best_peak()
    and left?.min_net() == right?.min_net()
    and left?.max_net() == right?.max_net()
}

// Either both groupings are refused, or they have the same totals.
pub fn joining_tasks_is_associative(a: Task, b: Task, c: Task) -> Bool {
  claim result

  proof span_of_joined(a.changes + b.changes, c.changes)
  proof span_of_joined(a.changes, b.changes + c.changes)
  left = (some(a.then(b).then(c))) catch _ { none }
  right = (some(a.then(b.then(c)))) catch _ { none }
  left?.peak() == right?.peak()
    and left?.net() == right?.net()
    and left?.step_count == right?.step_count
}

// A task's hills and totals depend only on its steps, and not on how it was joined or repeated.
pub proof fn same_steps_make_the_same_task(a: Task, b: Task) {
  require a.changes == b.changes
  claim identical(a, b)

  outlines_are_the_same(a.hills, b.hills, a.changes)
}

pub proof fn same_steps_get_the_same_turns(a: [Task], b: [Task]) {
  require a.size == b.size, every at in 0..a.size { a[at].changes == b[at].changes }
  claim if SideBySide.of(a) returns plan { SideBySide.of(b).turns == plan.turns }

  prove every at in 0..a.size { identical(a[at], b[at]) } by {
    same_steps_make_the_same_task(a[at], b[at])
  }
}

// Either the tasks are refused both ways, or the profiles report the same.
pub fn urgent_task_keeps_the_profile(tasks: [Task], urgent: Size) -> Bool {
  require urgent < tasks.size
  claim result

  left = (some(SideBySide.with_urgent(tasks, urgent).profile)) catch _ { none }
  right = (some(SideBySide.of(tasks).profile)) catch _ { none }
  report_the_same(left, right)
}

pub proof fn urgent_task_never_waits_longer(tasks: [Task], urgent: Size) {
  require urgent < tasks.size
  claim if SideBySide.with_urgent(tasks, urgent) returns plan
      and SideBySide.of(tasks) returns usual {
    wait_of(plan.turns, urgent) <= wait_of(usual.turns, urgent)
  }
}

// Wherever the urgent task runs, the others get the turns that they would without it.
pub proof fn urgent_task_keeps_the_others_in_order(tasks: [Task], others: [Task], urgent: Size) {
  require leaves_out(others, tasks, urgent)
  claim if SideBySide.with_urgent(tasks, urgent) returns plan
      and SideBySide.of(tasks) returns usual
      and SideBySide.of(others) returns rest {
    without_task(plan.turns, urgent) == rest.turns
      and without_task(usual.turns, urgent) == rest.turns
  }

  if SideBySide.of(tasks) returns usual and SideBySide.of(others) returns rest {
    others_get_their_own_turns(tasks, others, urgent, Schedule { turns: usual.turns }, rest.turns)
  }
}

// If any order of the other tasks after the urgent one has the best peak, then it goes first, and
// they get the turns that they would without it.
pub proof fn urgent_task_goes_first_if_it_can(
  tasks: [Task],
  others: [Task],
  urgent: Size,
  order: Schedule,
) {
  require leaves_out(others, tasks, urgent)

  spec first = all_at_once(tasks, urgent)
  claim if SideBySide.with_urgent(tasks, urgent) returns plan
      and SideBySide.of(tasks) returns usual
      and SideBySide.of(others) returns rest
      and has_peak(tasks, first + order.turns, peak_of(replay(tasks, usual.turns))) {
    plan.turns == first + rest.turns
  }

  if SideBySide.of(tasks) returns usual
      and SideBySide.of(others) returns rest
      and is_interleaving(tasks, first + order.turns) {
    others_get_their_own_turns(tasks, others, urgent, Schedule { turns: usual.turns }, rest.turns)
    rest_interleaves_the_others(tasks, others, urgent, order)
    peak_of_joined(tasks[urgent].changes, replay(others, rest.turns))
    peak_of_joined(tasks[urgent].changes, replay(others, order.turns))
  }
}

pub proof fn one_worker_runs_the_jobs_in_sequence(queue: Queue) {
  spec work = in_sequence(queue.entries)
  claim not queue.can_exceed(1, Int.max_value())
  claim if queue.worst_peak(1) returns peak { peak == queue.exact_peak(1) }
  claim every run: Run {
    if work.has_run(run.changes) { peak_of(run.changes) <= queue.exact_peak(1) }
  }

  claim any run: Run {
    work.has_run(run.changes) and peak_of(run.changes) == queue.exact_peak(1)
  }

  one_worker_is_a_sequence(queue)
}

pub proof fn another_worker_never_lowers_the_peak(queue: Queue, fewer: Workers, more: Workers) {
  require fewer <= more
  claim if queue.worst_peak(more) returns peak { queue.worst_peak(fewer) <= peak }

  peak_rises_with_workers(queue, Int.max_value())
}
