// Plain tasks that run side by side, and share the resource.

import ./bounds { Bounds, TooLarge }
import ./extent { Extent }
import ./hill { Hill, hill_in_outline, outline_prefix, outlines, ranks_rise, steps_in }
import ./interleaving {
  Schedule, Turn, all_at_once, extremes_are_reached, has_peak, in_use, is_interleaving,
  is_usual_order, keeps_order, level_at, levels_add_up, nets_add_up, none_is_overtaken,
  orders_are_the_same, peaks_add_up, push_turn, replay, resumes, runs_hills_in_order, steps_done,
  takes_longest_turns, valleys_add_up, with_turn, without_task,
}
import ./profile { Profile }
import ./run { peak_of, peak_of_joined, span_of, valley_of }
import ./task { Task }
import ./urgent {
  Leg, are_legs, earliest_place, first_fit_is_an_interleaving, first_fit_is_earliest,
  first_fit_is_no_later, is_earliest, is_first_fit, is_hill_by_hill, is_one_hill, joined,
  joining_changes_no_step, move_to, releases_come_first, turns_at, turns_of, wait_of,
}
import ./work { Work, stays_in }

part proofs/legs, proofs/lowest_peak, proofs/parallel, proofs/ties

pub data SideBySide {
  // Summarizes all the ways that the tasks can interleave.
  profile: Profile,
  // An interleaving that has the profile's best peak.
  turns: List<Turn>,
}

// Finds the worst peak of some tasks that run at the same time, and an interleaving with the
// lowest.
pub fn SideBySide.of(tasks: [Task]) -> SideBySide fails TooLarge {
  claim if total_span(tasks) > Int.max_value() { fails :amount } else { succeeds }
  spec whole = Work.side_by_side(tasks)
  claim if whole.fits() { succeeds and result.profile.work == whole } else { fails :amount }
  claim never panics
  claim if succeeds { is_interleaving(tasks, result.turns) }
  claim if succeeds {
    runs_hills_in_order(tasks, result.turns) and takes_longest_turns(result.turns)
  }

  claim if succeeds {
    peak_of(replay(tasks, result.turns)) == result.profile.best_peak()
  }

  claim if succeeds {
    result.profile.worst_peak() == tasks.sum(task => peak_of(task.changes))
  }

  spec net = tasks.sum(task => task.changes.sum())
  claim if succeeds {
    result.profile.min_net() == net and result.profile.max_net() == net
  }

  claim if succeeds {
    every order: Schedule {
      if is_interleaving(tasks, order.turns) {
        run = replay(tasks, order.turns)
        result.profile.best_peak() <= peak_of(run) <= result.profile.worst_peak()
          and result.profile.covers(run)
      }
    }
  }

  claim if succeeds {
    any order: Schedule {
      is_interleaving(tasks, order.turns)
        and peak_of(replay(tasks, order.turns)) == result.profile.worst_peak()
    }
  }

  proof extent_of_tasks(tasks)
  bounds = bounds_together(tasks)
  (turns, best_peak, _) = take_turns(tasks, hills_by_rank(tasks), keeps_legs: false)
  prove every order: Schedule {
    if is_interleaving(tasks, order.turns) {
      peak_of(replay(tasks, order.turns)) <= bounds.highest
        and replay(tasks, order.turns).sum() == net
    }
  } by {
    nets_add_up(tasks, order.turns)
  }

  proof need_of_tasks(tasks, Schedule { turns })
  SideBySide { profile: Profile.with_fixed_net(bounds, best_peak, proof_only(whole)), turns }
}

// Like `of`, but the task at the position `urgent` runs in one turn, at the earliest place among
// the others' hills that keeps the best peak. If there's none, the turns are the same as from `of`.
pub fn SideBySide.with_urgent(tasks: [Task], urgent: Int) -> SideBySide fails TooLarge {
  require 0 <= urgent < tasks.size

  spec whole = Work.side_by_side(tasks)
  claim if total_span(tasks) > Int.max_value() { fails :amount } else { succeeds }
  claim if whole.fits() { succeeds and result.profile.work == whole } else { fails :amount }
  claim never panics
  claim if succeeds {
    is_interleaving(tasks, result.turns) and takes_longest_turns(result.turns)
  }

  claim if succeeds {
    peak_of(replay(tasks, result.turns)) == result.profile.best_peak()
  }

  // It takes the earliest place that it can, among the hills of the usual order.
  claim if succeeds {
    any hills: Schedule {
      is_hill_by_hill(tasks, hills.turns)
        and is_usual_order(tasks, joined(hills.turns))
        and is_earliest(tasks, hills.turns, urgent, result.turns)
    }
  }

  // The others keep their order, and naming it never makes it wait longer.
  claim if succeeds {
    every usual: Schedule {
      if is_usual_order(tasks, usual.turns) {
        others = without_task(usual.turns, urgent)
        first = all_at_once(tasks, urgent) + others
        without_task(result.turns, urgent) == others
          and wait_of(result.turns, urgent) <= wait_of(usual.turns, urgent)
          and if has_peak(tasks, first, peak_of(replay(tasks, usual.turns))) {
            result.turns == first
          }
      }
    }
  }

  proof extent_of_tasks(tasks)
  bounds = bounds_together(tasks)
  ranking = hills_by_rank(tasks)
  (turns, best_peak, legs) = take_turns(tasks, ranking, keeps_legs: true)
  proof legs_are_the_hills(tasks, ranking, legs, turns)
  prove every usual: Schedule {
    if is_usual_order(tasks, usual.turns) { usual.turns == turns }
  } by {
    orders_are_the_same(tasks, usual.turns, turns)
  }

  profile = Profile.with_fixed_net(bounds, best_peak, proof_only(whole))
  earliest = earliest_place(tasks, legs, urgent, best_peak)
  proof urgent_turns_are_right(tasks, legs, urgent, earliest, Schedule { turns })
  place = earliest else return SideBySide { profile, turns }
  SideBySide { profile, turns: move_to(tasks, legs, urgent, place) }
}

// The distance from every task being at its lowest to every task being at its highest.
pub spec fn total_span(tasks: [Task]) -> Int { tasks.sum(task => span_of(task.changes)) }

fn bounds_together(tasks: [Task]) -> Bounds fails TooLarge {
  claim if succeeds { is_total(result, tasks) }
  claim if total_span(tasks) > Int.max_value() { fails :amount } else { succeeds }

  var bounds = Bounds.of([])
  for at, task in tasks {
    invariant is_total(bounds, tasks[..at])
    invariant bounds.highest - bounds.lowest == total_span(tasks[..at])

    prove total_span(tasks[at + 1..]) >= 0
    prove total_span(tasks[..at]) + span_of(task.changes) <= total_span(tasks)
    bounds = bounds.alongside(task.bounds)
  }

  bounds
}

// Stands for one hill in a ranking, which lists all the tasks' hills in the order that they run. A
// task's ranks rise, so the nth that names a task is that task's nth hill.
data RankedHill { task: Size, rank: Int }

fn hills_by_rank(tasks: [Task]) -> List<RankedHill> {
  claim has_every_hill(result, tasks) and is_by_rank(result, tasks) and has_ties_by_task(result)

  var ranking = List<RankedHill>()
  for at, task in tasks {
    invariant ranking == hills_by_task(tasks, at)

    ranking.append(task.hills.map(hill => RankedHill { task: at, rank: hill.rank() }))
  }

  proof no_hill_is_missed(tasks, tasks.size)
  ranking.sort_by_int(ranked => ranked.rank)
  proof sorting_keeps_ties_by_task(tasks, ranking)
  ranking
}

data Progress { hills: Size = 0, steps: Int = 0 }

// Runs the hills in the ranking's order. Returns the turns, their peak, and the legs if they're
// wanted. Those are kept here because looking up each hill a second time would be slow.
fn take_turns(
  tasks: [Task],
  ranking: [RankedHill],
  keeps_legs: Bool,
) -> (List<Turn>, Int, List<Leg>) {
  proved require has_every_hill(ranking, tasks),
    is_by_rank(ranking, tasks),
    has_ties_by_task(ranking)
  proved require total_extent(tasks).fits()
  claim is_interleaving(tasks, result.0) and result.1 == peak_of(replay(tasks, result.0))
  claim is_unavoidable(tasks, result.1)
  claim runs_hills_in_order(tasks, result.0) and takes_longest_turns(result.0)
  claim if keeps_legs { records(tasks, ranking, result.2, result.0) }

  var progress = List.filled(tasks.size, Progress {}), turns = List<Turn>(), level = 0, peak = 0
  var legs = List<Leg>()
  if keeps_legs { legs.reserve(ranking.size) }
  for at, ranked in ranking {
    invariant follows(tasks, ranking[..at], turns)
    invariant every task in 0..tasks.size {
      progress[task].hills == hills_done(ranking[..at], task)
        and progress[task].steps == steps_done(turns, task)
    }

    invariant level == replay(tasks, turns).sum() and peak == peak_of(replay(tasks, turns))
    invariant if keeps_legs { records(tasks, ranking[..at], legs, turns) }

    // Every interleaving goes at least this high. proofs/lowest_peak.stet says why.
    invariant is_unavoidable(tasks, peak)

    task = tasks[ranked.task]
    done = progress[ranked.task]
    hill = task.hills[done.hills]
    proof hill_in_outline(task.hills, task.changes, done.hills)
    turn = Turn { task: ranked.task, from: done.steps, to: done.steps + hill.step_count }
    proof peak_of_joined(replay(tasks, turns), task.changes[turn.from..turn.to])
    spec before = turns
    push_turn(edit turns, turn, proof_only(tasks))
    proof next_hill_is_unavoidable(tasks, ranking, at, before, turns)
    proof ranking_lets_none_overtake(tasks, ranking, at, turns)
    proof peaks_add_up(tasks, turns)
    proof valleys_add_up(tasks, turns)

    progress[ranked.task] = Progress { hills: done.hills + 1, steps: turn.to }
    peak = max(peak, level + hill.peak)
    level += hill.net
    if keeps_legs {
      leg = Leg { turn, peak: hill.peak, net: hill.net }
      proof leg_is_recorded(tasks, ranking, at, legs, before, leg)
      legs.push(leg)
    }
  }

  prove every task in tasks { steps_in(task.hills, task.hills.size) == task.step_count } by {
    outline_prefix(task.hills, task.changes, 0)
  }

  (turns, peak, legs)
}
