// Why only one copy of each entry has to be tried as the latest job. From one copy to the next, the
// level rises for a while, and then never again.

part of pool

internal spec fn are_copies(jobs: [Job], start: Int, count: Int, job: Job) -> Bool {
  0 <= start
    and 0 <= count
    and start + count <= jobs.size
    and every at in start..start + count { jobs[at] == job }
}

// How many of the copies come before the first that has the highest level.
internal spec fn copies_before_worst(offered: [Int], others: Int, count: Int, job: Job) -> Int {
  if job.net > 0 { return count - 1 }
  if job.runs_alone { 0 } else { min(count - 1, room_above(offered, others, job.peak)) }
}

internal proof fn copies_add_up(jobs: [Job], start: Int, count: Int, job: Job) {
  require are_copies(jobs, start, count, job)
  claim net_of(jobs, start + count) == net_of(jobs, start) + count * job.net
  claim excesses(jobs, start + count)
    == if job.runs_alone and count > 0 {
      []
    } else {
      with_copies(excesses(jobs, start), job.excess(), count)
    }

  if count > 0 { copies_add_up(jobs, start, count - 1, job) }
}

proof fn next_copy_is_higher(jobs: [Job], others: Int, start: Int, earlier: Int, job: Job) {
  require others >= 0, earlier >= 0, are_copies(jobs, start, earlier + 2, job)

  spec at = start + earlier
  spec room = room_above(excesses(jobs, start), others, job.peak)
  claim (level_with(jobs, others, at + 1) > level_with(jobs, others, at))
    == (job.net > 0 or (not job.runs_alone and earlier < room))

  copies_add_up(jobs, start, earlier, job)
  gain_of_one_more(excesses(jobs, at), others, job.excess(), min(job.peak, job.excess()))
}

internal proof fn one_copy_is_worst(jobs: [Job], others: Int, start: Int, count: Int, job: Job) {
  require others >= 0, count > 0, are_copies(jobs, start, count, job)

  spec worst = start + copies_before_worst(excesses(jobs, start), others, count, job)
  spec level = level_with(jobs, others, worst)
  claim level_with(jobs, others, start + count - 1) <= level
  claim highest(jobs, others, start + count) == max(highest(jobs, others, start), level)
  claim first_highest(jobs, others, start + count)
    == if level > highest(jobs, others, start) {
      worst + 1
    } else {
      first_highest(jobs, others, start)
    }

  if count > 1 {
    one_copy_is_worst(jobs, others, start, count - 1, job)
    next_copy_is_higher(jobs, others, start, count - 2, job)
  }
}
