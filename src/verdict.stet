// Decides on a dose, or else on the lines that stand in the way of one.

import ./rules { Region, Rule, Setting, Weights, weigh }
import ./search

pub data Problem {
  costs: Weights,
  feeds: Weights,
  ceiling: Int,  // the most that the feeds may add up to
  range: Region,
  targets: List<Rule>,  // one for each line, in the layout's order
}

pub type Verdict =
  | dose(Setting)
  | out_of_reach(lines: List<Size>)  // No setting reaches any one of these lines' targets.
  | in_conflict(lines: List<Size>)   // Each of these can be reached, but not all of them at once.

pub fn Problem.decide(self) -> Verdict {
  if search.find(:cheapest, @costs, [Rule.at_most(@feeds, @ceiling)] + @targets, @range)
      is some(setting) {
    return :dose(setting)
  }

  var out_of_reach = List<Size>()
  for line in 0..@targets.size {
    if @setting_for([line]) is none { out_of_reach.push(line) }
  }

  if out_of_reach.is_empty() { :in_conflict(@conflict()) } else { :out_of_reach(out_of_reach) }
}

// Returns any setting within the ceiling that reaches these lines' targets. Steering toward the
// smallest dose leaves the most room to round up to whole steps.
fn Problem.setting_for(self, lines: [Size]) -> Setting? {
  search.find(
    :any_setting,
    @feeds,
    [Rule.at_most(@feeds, @ceiling)] + lines.map(line => @targets[line]),
    @range,
  )
}

// Finds lines that can't all be reached at once, and that could be if any one were left out.
fn Problem.conflict(self) -> List<Size> {
  var lines = List<Size>()
  while @setting_for(lines) is some(setting) {
    worst = @targets.find_max_by(target => target.least - weigh(target.weights, setting))
    lines.push(worst else panic("there are targets, since no setting reaches them all"))
  }

  for line in copy lines {
    others = lines.filter(other => other != line)
    if @setting_for(others) is none { lines = others }
  }

  lines
}
