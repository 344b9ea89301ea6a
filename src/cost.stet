// What the amines cost. A cost is a whole number of hundred-millionths of the currency for each
// hour, which is what a price in hundredths a kilogram times a feed in mg/h comes to.

import ./plant { MinSaving, Plant }
import ./pumps { Setting, max_amines }
import ./rules { Weights, total, weigh }

const cents_per_whole = 100
const units_per_cent = 1_000_000
const hours_per_day = 24

pub spec fn at_prices(plant: Plant, setting: Setting) -> Int {
  range_list(0, plant.amines.size).sum(at => {
    plant.amines[at].price_per_kg.units * plant.amines[at].pump.step_g_per_h.units * setting[at]
  })
}

pub fn per_step(plant: Plant) -> Weights {
  claim every setting: Setting { total(result, setting) == at_prices(plant, setting) }

  var costs: Weights = [0; max_amines]
  for at, amine in plant.amines {
    costs[at] = amine.price_per_kg.units * amine.pump.step_mg_per_h()
  }

  prove every setting: Setting { total(costs, setting) == at_prices(plant, setting) } by {
    costs_add_up(plant, costs, setting, max_amines)
  }

  costs
}

pub fn of(plant: Plant, setting: Setting) -> Int { weigh(per_step(plant), setting) }

// In the currency itself, for printing.
pub fn per_day(cost: Int) -> F64 {
  F64(cost) * F64(hours_per_day) / F64(units_per_cent * cents_per_whole)
}

// Compares exactly, with no rounding to cents.
pub fn is_at_least(cost: Int, a_day: MinSaving) -> Bool {
  i128(cost) * hours_per_day >= a_day.cents * units_per_cent
}

proof fn costs_add_up(plant: Plant, costs: Weights, setting: Setting, count: Int) {
  require 0 <= count <= max_amines
  require every at in 0..max_amines {
    costs[at]
      == if at < plant.amines.size {
        plant.amines[at].price_per_kg.units * plant.amines[at].pump.step_g_per_h.units
      } else {
        0
      }
  }

  claim range_list(0, count).sum(at => costs[at] * setting[at])
    == range_list(0, min(count, plant.amines.size)).sum(
      at => plant.amines[at].price_per_kg.units * plant.amines[at].pump.step_g_per_h.units
        * setting[at]
    )

  if count > 0 { costs_add_up(plant, costs, setting, count - 1) }
}
