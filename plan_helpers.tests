// Short ways to say what a plan should be.

import ./usage { SideBySide, Task }

// The task that takes each turn, if none is urgent.
pub fn order_of(scripts: [List<Int>]) -> List<Size> {
  SideBySide.of(scripts.map(script => Task.of(script))).turns.map(turn => turn.task)
}

pub fn turns_text(plan: SideBySide) -> Text {
  plan.turns.map(turn => "{turn.task}: {turn.from}..{turn.to}").join(", ")
}

pub fn has_totals(plan: SideBySide, best: Int, worst: Int, net: Int) -> Bool {
  work = plan.profile
  (work.best_peak(), work.worst_peak(), work.min_net(), work.max_net()) == (best, worst, net, net)
}
