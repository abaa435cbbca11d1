// Plain tasks that run side by side, and share the resource.

import ./bounds { Bounds, TooLarge }
import ./extent { Extent }
import ./hill { Hill, hill_in_outline, outline_prefix, outlines, ranks_rise, steps_in }
import ./interleaving {
  Schedule, Turn, extremes_are_reached, has_peak, in_use, is_interleaving, is_usual_order, joined,
  joining_changes_no_step, keeps_order, level_at, levels_add_up, nets_add_up, none_is_overtaken,
  orders_are_the_same, peaks_add_up, push_turn, replay, resumes, runs_hills_in_order, steps_done,
  takes_longest_turns, valleys_add_up, with_turn,
}
import ./profile { Profile }
import ./run { peak_of, peak_of_joined, span_of, valley_of }
import ./task { Task }
import ./urgent {
  Leg, all_at_once, are_legs, earliest_place, first_fit_is_an_interleaving, first_fit_is_earliest,
  first_fit_is_no_later, is_earliest, is_first_fit, is_hill_by_hill, is_one_hill, move_to,
  releases_come_first, turns_at, turns_of, wait_of, without_task,
}
import ./work { Work, stays_in }

part planner, proofs/legs, proofs/lowest_peak, proofs/parallel, proofs/ties

pub data SideBySide {
  // Summarizes all the ways that the tasks can interleave.
  profile: Profile,
  // An interleaving that has the profile's best peak.
  turns: List<Turn>,
}

// Finds the worst peak of some tasks that run at the same time, and an interleaving with the
// lowest.
pub fn SideBySide.of(tasks: [Task]) -> SideBySide fails TooLarge {
  claim if total_span(tasks) > Int.max_value() { fails :amount } else { succeeds }
  spec whole = Work.side_by_side(tasks)
  claim if whole.fits() { succeeds and result.profile.work == whole } else { fails :amount }
  claim never panics
  claim if succeeds { is_interleaving(tasks, result.turns) }
  claim if succeeds {
    runs_hills_in_order(tasks, result.turns) and takes_longest_turns(result.turns)
  }

  claim if succeeds {
    peak_of(replay(tasks, result.turns)) == result.profile.best_peak()
  }

  claim if succeeds {
    result.profile.worst_peak() == tasks.sum(task => peak_of(task.changes))
  }

  spec net = tasks.sum(task => task.changes.sum())
  claim if succeeds {
    result.profile.min_net() == net and result.profile.max_net() == net
  }

  claim if succeeds {
    every order: Schedule {
      if is_interleaving(tasks, order.turns) {
        run = replay(tasks, order.turns)
        result.profile.best_peak() <= peak_of(run) <= result.profile.worst_peak()
      }
    }
  }

  claim if succeeds {
    any order: Schedule {
      is_interleaving(tasks, order.turns)
        and peak_of(replay(tasks, order.turns)) == result.profile.worst_peak()
    }
  }

  var planner = Planner.of(tasks)
  planner.run_all()
  planner.finish()
}

// Like `of`, but the task at the position `urgent` runs in one turn, at the earliest place among
// the others' hills that keeps the best peak. If there's none, the turns are the same as from `of`.
pub fn SideBySide.with_urgent(tasks: [Task], urgent: Int) -> SideBySide fails TooLarge {
  require 0 <= urgent < tasks.size

  spec whole = Work.side_by_side(tasks)
  claim if total_span(tasks) > Int.max_value() { fails :amount } else { succeeds }
  claim if whole.fits() { succeeds and result.profile.work == whole } else { fails :amount }
  claim never panics
  claim if succeeds {
    is_interleaving(tasks, result.turns) and takes_longest_turns(result.turns)
  }

  claim if succeeds {
    peak_of(replay(tasks, result.turns)) == result.profile.best_peak()
  }

  // It takes the earliest place that it can, among the hills of the usual order.
  claim if succeeds {
    any hills: Schedule {
      is_hill_by_hill(tasks, hills.turns)
        and is_usual_order(tasks, joined(hills.turns))
        and is_earliest(tasks, hills.turns, urgent, result.turns)
    }
  }

  // The others keep their order, and naming it never makes it wait longer.
  claim if succeeds {
    every usual: Schedule {
      if is_usual_order(tasks, usual.turns) {
        others = without_task(usual.turns, urgent)
        first = all_at_once(tasks, urgent) + others
        without_task(result.turns, urgent) == others
          and wait_of(result.turns, urgent) <= wait_of(usual.turns, urgent)
          and if has_peak(tasks, first, peak_of(replay(tasks, usual.turns))) {
            result.turns == first
          }
      }
    }
  }

  var planner = Planner.of(tasks)
  legs = planner.run_all_as_legs()
  spec ranking = planner.ranking
  best_peak = planner.peak
  plan = planner.finish()
  proof legs_are_the_hills(tasks, ranking, legs, plan.turns)
  prove every usual: Schedule {
    if is_usual_order(tasks, usual.turns) { usual.turns == plan.turns }
  } by {
    orders_are_the_same(tasks, usual.turns, plan.turns)
  }

  earliest = earliest_place(tasks, legs, urgent, best_peak)
  proof urgent_turns_are_right(tasks, legs, urgent, earliest, Schedule { turns: plan.turns })
  place = earliest else return plan
  SideBySide { profile: take plan.profile, turns: move_to(tasks, legs, urgent, place) }
}

// The distance from every task being at its lowest to every task being at its highest.
pub spec fn total_span(tasks: [Task]) -> Int { tasks.sum(task => span_of(task.changes)) }
