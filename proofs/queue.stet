part of queue

spec fn extent_in_sequence(entries: [Entry]) -> Extent {
  claim result.min_net == entries.sum(entry => entry.count * entry.job.bounds.min_net)
  claim result.max_net == entries.sum(entry => entry.count * entry.job.bounds.max_net)

  last = entries.last() else return Extent.of([])
  extent_in_sequence(entries[..entries.size - 1]).then(last.job.extent().repeated(last.count))
}

proof fn queue_extent_is_exact(entries: [Entry]) {
  claim in_sequence(entries).has_extent(extent_in_sequence(entries))
  claim in_sequence(entries).fits() == extent_in_sequence(entries).fits()

  if entries.last() is some(last) {
    earlier = entries[..entries.size - 1]
    queue_extent_is_exact(earlier)
    extent_of_repetition(last.job.work, last.job.extent(), last.count)
    extent_of_sequence(
      in_sequence(earlier),
      last.job.work.repeated(last.count),
      extent_in_sequence(earlier),
      last.job.extent().repeated(last.count),
    )
  } else {
    extent_of_steps([])
  }
}

proof fn start_is_no_larger(entries: [Entry], size: Int) {
  require 0 <= size <= entries.size
  claim if extent_in_sequence(entries).fits() { extent_in_sequence(entries[..size]).fits() }
  claim job_count(entries[..size]) <= job_count(entries)

  if size < entries.size { start_is_no_larger(entries[..entries.size - 1], size) }
}
