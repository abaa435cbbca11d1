// The terms that the claims use. A run is a list of changes: amounts taken are positive, and
// amounts released are negative. Nothing here is compiled.

// The most that's in use at any moment of a run, including its start.
pub spec fn peak_of(run: [Int]) -> Int {
  claim result >= 0 and result >= run.sum()

  if run.is_empty() { 0 } else { max(peak_of(run[..run.size - 1]), run.sum()) }
}

pub spec fn valley_of(run: [Int]) -> Int {
  claim result <= 0 and result <= run.sum()

  if run.is_empty() { 0 } else { min(valley_of(run[..run.size - 1]), run.sum()) }
}

// The distance from the lowest level of a run to its highest.
pub spec fn span_of(run: [Int]) -> Int { peak_of(run) - valley_of(run) }

pub proof fn peak_is_highest_level(run: [Int]) {
  claim every done in 0..=run.size { run[..done].sum() <= peak_of(run) }
  claim any done in 0..=run.size { run[..done].sum() == peak_of(run) }
}

pub proof fn valley_is_lowest_level(run: [Int]) {
  claim every done in 0..=run.size { run[..done].sum() >= valley_of(run) }
  claim any done in 0..=run.size { run[..done].sum() == valley_of(run) }
}

pub proof fn peak_of_joined(first: [Int], second: [Int]) {
  claim peak_of(first + second) == max(peak_of(first), first.sum() + peak_of(second))
}

pub proof fn valley_of_joined(first: [Int], second: [Int]) {
  claim valley_of(first + second) == min(valley_of(first), first.sum() + valley_of(second))
}

pub proof fn span_of_joined(first: [Int], second: [Int]) {
  claim span_of(first + second) >= max(span_of(first), span_of(second))

  peak_of_joined(first, second)
  valley_of_joined(first, second)
}

pub proof fn span_of_stretch(run: [Int], from: Int, to: Int) {
  require 0 <= from <= to <= run.size
  claim span_of(run[from..to]) <= span_of(run)

  span_of_joined(run[..from], run[from..to])
}

pub spec fn repeated(run: [Int], count: Int) -> [Int] {
  claim result.sum() == max(count, 0) * run.sum() and result.size == max(count, 0) * run.size

  if count <= 0 { [] } else { repeated(run, count - 1) + run }
}

pub proof fn repeats_joined(run: [Int], earlier: Int, later: Int) {
  require earlier >= 0, later >= 0
  claim repeated(run, earlier) + repeated(run, later) == repeated(run, earlier + later)
}
