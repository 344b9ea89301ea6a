// Decides on a dose, or else on the lines that stand in the way of one.

import ./ceiling { Ceiling }
import ./pumps { Setting }
import ./rules { Region, Rule, Weights, is_in, meets, meets_all, total, weigh }
import ./search/search

pub data Problem {
  costs: Weights,
  ceiling: Ceiling,
  range: Region,
  targets: List<Rule>,  // one for each line, in the layout's order
}

pub type Verdict =
  | dose(Setting)
  | out_of_reach(lines: List<Size>)  // No setting reaches any one of these lines' targets.
  | in_conflict(lines: List<Size>)   // Each of these can be reached, but not all of them at once.

pub spec fn Problem.allows(self, setting: Setting) -> Bool {
  is_in(setting, @range) and @ceiling.holds(setting)
}

pub spec fn Problem.is_impossible(self, lines: [Size]) -> Bool {
  every setting: Setting {
    if @allows(setting) {
      any line in lines { line < @targets.size and not meets(setting, @targets[line]) }
    }
  }
}

// Whether the other lines could all be reached without this one.
pub spec fn Problem.is_to_blame(self, blamed: Size, lines: [Size]) -> Bool {
  any setting: Setting {
    @allows(setting) and every line in lines {
      line == blamed or (line < @targets.size and meets(setting, @targets[line]))
    }
  }
}

pub spec fn Problem.has_none_to_spare(self, lines: [Size]) -> Bool {
  every line in lines { line < @targets.size and @is_to_blame(line, lines) }
}

pub fn Problem.decide(self) -> Verdict {
  claim if result is :dose(dose) { @allows(dose) and meets_all(dose, @targets) }

  // If any setting would do, there's a dose, and it costs no more.
  claim every other: Setting {
    if @allows(other) and meets_all(other, @targets) {
      result is :dose(dose) and total(@costs, dose) <= total(@costs, other)
    }
  }

  // A refusal blames only lines that deserve it.
  claim if result is :out_of_reach(lines) {
    lines.size > 0 and every line in lines { line < @targets.size and @is_impossible([line]) }
  }

  claim if result is :in_conflict(lines) { @is_impossible(lines) }

  // It leaves out no line that's out of reach, and a conflict has no line to spare.
  claim every line in 0..@targets.size {
    if @is_impossible([line]) { result is :out_of_reach(lines) and lines.has(line) }
  }

  claim if result is :in_conflict(lines) { @has_none_to_spare(lines) }
  claim if result is :in_conflict(lines) and @targets.size > 0 { lines.size > 0 }

  if search.find(:cheapest, @costs, [@ceiling.rule()] + @targets, @range) is some(setting) {
    return :dose(setting)
  }

  // The setting that reached one line often reaches the next, which saves a search.
  var out_of_reach = List<Size>(), latest: Setting? = none
  for line in 0..@targets.size {
    invariant if latest is some(setting) { @allows(setting) }

    if latest is some(setting) and @targets[line].is_met_by(setting) { continue }
    if @setting_for([line]) is some(setting) { latest = setting } else { out_of_reach.push(line) }
  }

  if out_of_reach.is_empty() { :in_conflict(@conflict()) } else { :out_of_reach(out_of_reach) }
}

// Returns any setting within the ceiling that reaches these lines' targets. Steering toward the
// smallest dose leaves the most room to round up to whole steps.
fn Problem.setting_for(self, lines: [Size]) -> Setting? {
  require every line in lines { line < @targets.size }
  claim if result is none { @is_impossible(lines) }
  claim if result is some(setting) {
    @allows(setting) and every line in lines { meets(setting, @targets[line]) }
  }

  wanted = [@ceiling.rule()] + lines.map(line => @targets[line])
  search.find(:any_setting, @ceiling.weights, wanted, @range)
}

// Finds lines that can't all be reached at once, and that could be if any one were left out.
fn Problem.conflict(self) -> List<Size> {
  claim @is_impossible(result)
  claim @has_none_to_spare(result)

  var lines = List<Size>()
  while @setting_for(lines) is some(setting) {
    worst = @targets.find_max_by(target => target.least - weigh(target.weights, setting))
    lines.push(worst else panic("there are targets, since no setting reaches them all"))
  }

  suspects = copy lines
  for at, line in suspects {
    invariant @is_impossible(lines)
    invariant every kept in lines {
      kept < @targets.size and (suspects[at..].has(kept) or @is_to_blame(kept, lines))
    }

    others = lines.filter(other => other != line)
    if @setting_for(others) is some(setting) {
      proof blamed_by(self, line, lines, setting)
    } else {
      prove every kept in others {
        if @is_to_blame(kept, lines) { @is_to_blame(kept, others) }
      }

      lines = others
    }
  }

  lines
}

proof fn blamed_by(problem: Problem, blamed: Size, lines: [Size], setting: Setting) {
  require problem.allows(setting)
  require every line in lines {
    line == blamed or (line < problem.targets.size and meets(setting, problem.targets[line]))
  }

  claim problem.is_to_blame(blamed, lines)
}
