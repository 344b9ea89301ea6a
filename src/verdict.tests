import random
import ./small_problems { SmallRegion, SmallRule, setting_of, weights_of }

// Each target is what a step of each of two pumps gives a line, which needs 100.
fn decide(most_steps: Int, targets: [(Int, Int)]) -> Verdict {
  Problem {
    costs: weights_of(1, 2),
    range: Region { low: setting_of(0, 0), high: setting_of(20, 20) },
    ceiling: Ceiling { weights: weights_of(1, 1), most: most_steps },
    targets: targets.map(((a, b)) => Rule { weights: weights_of(a, b), least: 100 }),
  }.decide()
}

test "a dose may use all of the ceiling, and no more" {
  expect decide(10, [(10, 5)]) == :dose(setting_of(10, 0))
  expect decide(9, [(10, 5)]) == :out_of_reach([0])
}

test "a tight ceiling calls for the stronger amine, though it costs more" {
  expect decide(10, [(10, 15)]) == :dose(setting_of(10, 0))
  expect decide(8, [(10, 15)]) == :dose(setting_of(4, 4))
}

test "every line that's out of reach is named, whether the ceiling or the pumps stop it" {
  expect decide(99, [(2, 2), (50, 50), (0, 4)]) == :out_of_reach([0, 2])
}

test "a conflict leaves out the lines that have no part in it" {
  :in_conflict(lines) = decide(15, [(9, 9), (10, 0), (50, 50), (0, 10)]) else panic("no conflict")
  expect lines.sorted() == [1, 3]
}

test "the lines that are named agree with trying every setting" {
  var rng = random.new(2), conflicts = 0
  range = SmallRegion { low: [0, 0, 0], extra: [6, 6, 6] }
  for _ in 0..300 {
    ceiling = SmallRule { weights: [-1, -1, -1], least: i8(-3 - rng.below(5)) }
    targets = List.filled_by(5, _ => SmallRule {
      weights: [rng.below(21), rng.below(21), rng.below(21)],
      least: 45,
    })

    allowed = range.settings_that_meet([ceiling])
    alone = [0, 1, 2, 3, 4].filter(line => not can_reach(allowed, targets, [line]))
    problem = Problem {
      costs: weights_of(1, 2, 3),
      range: range.widened(),
      ceiling: Ceiling { weights: weights_of(1, 1, 1), most: -Int(ceiling.least) },
      targets: targets.map(target => target.widened()),
    }

    match problem.decide() {
      :dose(setting) => expect allowed.has(setting) and targets.all(each => each.allows(setting))
      :out_of_reach(lines) => expect not alone.is_empty() and lines.map(line => Int(line)) == alone
      :in_conflict(named) => {
        conflicts += 1
        lines = named.map(line => Int(line))
        expect alone.is_empty() and not can_reach(allowed, targets, lines)
        for line in lines {
          expect can_reach(allowed, targets, lines.filter(it => it != line))
        }
      }
    }
  }

  expect conflicts > 10
}

fn can_reach(allowed: [Setting], targets: [SmallRule], lines: [Int]) -> Bool {
  allowed.any(setting => lines.all(line => targets[line].allows(setting)))
}
