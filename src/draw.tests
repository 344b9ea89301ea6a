// Draws plants and their ratios, for the tests that compare the advice with the model.
import random
import ./blend { Blend }
import ./percent { Percent }
import ./plant {
  Amine, Boiler, Concentration, Flow, Layout, Line, Ph, Plant, Price, Pump, StepSize,
}
import ./pumps { max_amines }
import ./samples { distribution, returning }
import ./steam { Distribution }

pub fn one_of<T: Copy>(edit rng: random.Rng, choices: [T]) -> T { choices[rng.below(choices.size)] }

// Beyond three pumps, each has fewer steps, so that the model can still try every setting.
pub fn ordinary_plant(edit rng: random.Rng, amine_count: Int) -> Plant {
  amines = List.filled_by(amine_count, at => Amine {
    name: "amine {at}",
    g_per_mol: 50.0 + rng.float() * 70.0,
    pka: 8.5 + rng.float() * 2.2,
    price_per_kg: Price.units(100 + rng.below(900)),
    pump: Pump {
      step_g_per_h: StepSize.units(1000 + rng.below(9000)),
      min_steps: rng.below(4) / 3,
      max_steps: if amine_count <= 3 { 3 + rng.below(5) } else { 1 + rng.below(24 / amine_count) },
    },
  })

  lines = List.filled_by(2 + rng.below(3), at => Line {
    name: "{at + 1}",
    upstream: "{rng.below(at + 1)}",
    condensate_kg_per_h: Flow.units(2_000_000 + rng.below(3_000_000)),
    co2_mg_per_kg: Concentration.units(rng.below(2000)),
    target_ph: Ph.units(600 + rng.below(300)),
  })

  boiler = Boiler { name: "0", blowdown_kg_per_h: Flow.units(rng.below(600_000)) }

  // A ceiling that's below the pumps' lowest settings isn't a valid layout.
  lowest_mg = amines.sum(amine => amine.pump.min_steps * amine.pump.step_g_per_h.units)
  lowest = (lowest_mg * 1_000_000).ceil_div(lines.sum(line => line.condensate_kg_per_h.units))
  ceiling_mg_per_kg = Concentration.units(max(4000 + rng.below(4000), lowest))
  Plant.of(Layout { boiler, ceiling_mg_per_kg, amines, lines: lines.reversed() })
}

// Some lines return nothing, some all of their condensate, and some anything between.
pub fn with_returns(edit rng: random.Rng, plant: Plant) -> Plant {
  lines = plant.lines.map(line => {
    ends = List.filled_by(2, _ => one_of(edit rng, [0, 9000, 10_000, rng.below(10_001)])).sorted()
    Line { ..line, returned_percent: returning(ends[0], ends[1]) }
  })

  amines = plant.amines.map(amine => {
    basis_points = one_of(edit rng, [0, 1000, 10_000, rng.below(10_001)])
    Amine { ..amine, deaerator_loss_percent: Percent { basis_points } }
  })

  Plant.of(Layout {
    boiler: plant.boiler,
    ceiling_mg_per_kg: plant.ceiling_mg_per_kg,
    amines,
    lines,
  })
}

// Each number is at an end of its range, or is an ordinary one.
pub fn extreme_plant(edit rng: random.Rng) -> Plant {
  amines = List.filled_by(2, at => Amine {
    name: "amine {at}",
    g_per_mol: one_of(edit rng, [1.0, 90.0, 10_000.0]),
    pka: one_of(edit rng, [0.0, 9.5, 14.0]),
    price_per_kg: Price.units(one_of(edit rng, [1, 400, 1_000_000])),
    pump: Pump {
      step_g_per_h: StepSize.units(one_of(edit rng, [1, 2000, 10_000_000])),
      max_steps: one_of(edit rng, [0, 100, 100_000]),
    },
  })

  lines = List.filled_by(1 + rng.below(3), at => Line {
    name: "{at + 1}",
    upstream: "{rng.below(at + 1)}",
    condensate_kg_per_h: Flow.units(one_of(edit rng, [1, 5_000_000, 10_000_000_000])),
    co2_mg_per_kg: Concentration.units(one_of(edit rng, [0, 2000, 1_000_000])),
    target_ph: Ph.units(one_of(edit rng, [0, 700, 850, 1400])),
  })

  blowdown_kg_per_h = Flow.units(one_of(edit rng, [0, 500_000, 10_000_000_000]))
  boiler = Boiler { name: "0", blowdown_kg_per_h }
  Plant.of(Layout { boiler, ceiling_mg_per_kg: 1000, amines, lines })
}

pub fn ordinary_ratios(edit rng: random.Rng, plant: Plant) -> Distribution {
  ratios_by(plant, _ => F64(10).pow(rng.float() * 2.0 - 1.0))
}

pub fn extreme_ratios(edit rng: random.Rng, plant: Plant) -> Distribution {
  ratios_by(plant, amine => {
    if amine < plant.amines.size { one_of(edit rng, [1.0e-6, 2.0, 1.0e6]) } else { 1.0 }
  })
}

// Asks for each amine's ratio in the boiler, and then in each line.
fn ratios_by(plant: Plant, ratio: fn(Int) -> F64) -> Distribution {
  blends = List.filled_by(
    1 + plant.lines.size,
    _ => Blend.of(List.filled_by(max_amines, amine => ratio(amine))),
  )

  distribution(plant, blends[0], blends[1..])
}
