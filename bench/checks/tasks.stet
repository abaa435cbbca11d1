// Times adding 300,000 pieces to the ends of tasks, and fails if that's slow or wrong.

import usage { Task, TooLarge }
import ../timing { timed }

const size = 300_000
const time_limit = 1s

fn check(task: Task, step_count: Int, hills: Int, peak: Int, net: Int) {
  if (task.step_count, Int(task.hills.size), task.peak(), task.net())
      != (step_count, hills, peak, net) {
    panic("the task is wrong")
  }
}

fn main() {
  var task = Task.of([])
  timed("catching each refusal", time_limit, () => {
    for k in reverse 1..=size {
      task.append(Task.of([k, -k])) catch _ { break }
    }
  })

  check(task, step_count: 600_000, hills: 300_000, peak: 300_000, net: 0)

  var refusal: TooLarge? = none
  task.append(Task.of([-Int.max_value()])) catch reason { refusal = reason }
  if refusal != :amount { panic("that should have been refused for its amounts") }
  check(task, step_count: 600_000, hills: 300_000, peak: 300_000, net: 0)

  task.append(Task.of([5]))
  check(task, step_count: 600_001, hills: 300_001, peak: 300_000, net: 5)

  var tasks = List.filled(2, Task.of([]))
  timed("two tasks in a list", time_limit, () => {
    for k in reverse 1..=size { tasks[k % 2].append(Task.of([k, -k])) }
  })

  check(tasks[0], step_count: 300_000, hills: 150_000, peak: 300_000, net: 0)
  check(tasks[1], step_count: 300_000, hills: 150_000, peak: 299_999, net: 0)
}
