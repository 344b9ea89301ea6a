import random
import ./plant { Amine, Concentration, Flow, Layout, Line, Pump, StepSize }
import ./samples { small_plant }

// Eight pumps with the same step, and lines that are all alike.
fn plant_with(step_mg: Int, ceiling: Int, line_count: Int, grams: Int) -> Plant {
  sample = small_plant()
  pump = Pump { step_g_per_h: StepSize.units(step_mg), max_steps: 100_000 }
  line = Line { ..sample.lines[1], condensate_kg_per_h: Flow.units(grams) }
  Plant.of(Layout {
    boiler: sample.boiler,
    ceiling_mg_per_kg: Concentration.units(ceiling),
    amines: List.filled_by(max_amines, at => Amine { ..sample.amines[0], name: "{at}", pump }),
    lines: List.filled_by(line_count, at => Line { ..line, name: "{at}" }),
  })
}

fn Ceiling.allows(self, setting: Setting) -> Bool { weigh(@weights, setting) <= @most }

test "a setting from which nothing returns may use all of the ceiling, and no more" {
  plant = plant_with(1, 3, 1, 7_000_000)
  rule = Ceiling.with_returns(plant, Blend.of([0.0, 1.0e-9]))
  expect rule.allows([21, 0, 0, 0, 0, 0, 0, 0])
  expect not rule.allows([22, 0, 0, 0, 0, 0, 0, 0]) and not rule.allows([20, 1, 0, 0, 0, 0, 0, 0])
}

test "what returns can use the fraction of a milligram that no feed could" {
  rule = Ceiling.with_returns(plant_with(1, 1500, 1, 1000), Blend.of([0.49, 0.51]))
  expect rule.allows([1, 0, 0, 0, 0, 0, 0, 0]) and not rule.allows([0, 1, 0, 0, 0, 0, 0, 0])
}

test "if one step is over the ceiling, only a setting of none is allowed" {
  plant =
    plant_with(each(1, 10_000_000), each(0, 1, 1_000_000), each(1, 20_000), each(1, 10_000_000_000))
  rule = Ceiling.with_returns(plant, Blend.uniform(1.0e107))
  expect rule.allows([0; 8])
  expect not rule.allows([1, 0, 0, 0, 0, 0, 0, 0]) and not rule.allows([100_000; 8])
}

// A whole number from 1 to `most`, as likely to have few digits as many.
fn any_size(edit rng: random.Rng, most: Int) -> Int {
  F64(most).pow(rng.float()).to_int(1, most) else panic("it's in range")
}

test "at any size, nothing over the ceiling is allowed, and all that's a millionth under it is" {
  var rng = random.new(1), tried = 0
  for round in 0..3000 {
    step_mg = any_size(edit rng, 10_000_000)
    plant = if round % 100 == 0 {
      plant_with(step_mg, 1_000_000, 1000 + rng.below(9000), 10_000_000_000)
    } else {
      plant_with(step_mg, any_size(edit rng, 1_000_000), 3, any_size(edit rng, 10_000_000_000))
    }

    steps = if round % 3 == 0 { 100_000 } else { any_size(edit rng, 100_000) }
    room = F64(plant.ceiling_mg_per_kg.units) * F64(plant.steam_g_per_h()) / 8.0e6 / F64(steps)
    under = room * (1.0 - 1.0e-6) - F64(step_mg)
    over = room * (1.0 + 1.0e-14) - F64(step_mg)
    if under < 0.0 { continue }

    tried += 1
    expect Ceiling.with_returns(plant, Blend.uniform(under)).allows([steps; 8])
    expect not Ceiling.with_returns(plant, Blend.uniform(over)).allows([steps; 8])
  }

  expect tried > 200
}
