import json
import random
import ./blend { Blend }
import ./draw
import ./model
import ./plant { Amine, Concentration, Layout, Line, Pump }
import ./samples { layout_json }
import ./forecast

fn checked_advice(plant: Plant, ratios: Distribution) -> Verdict {
  least = model.least_gains(plant, ratios)
  most = model.most_gains(plant, ratios)
  allowed = model.allowed(plant, most)
  expect is_lowest_over_ceiling(plant, ratios) == allowed.is_empty()
  good = allowed.filter(x => plant.lines.all(line => model.reaches(plant, ratios, least, line, x)))
  verdict = advise(plant, ratios)
  match verdict {
    :dose(setting) => {
      expect good.has(setting)
      expect good.all(other => model.cost(plant, setting) <= model.cost(plant, other))
      for at, ph in forecast.ph(plant, ratios, setting, :least) {
        expect (ph - model.ph(plant, ratios, least, plant.lines[at], setting)).abs() < 1.0e-6
      }

      for at, ph in forecast.ph(plant, ratios, setting, :most) {
        expect (ph - model.ph(plant, ratios, most, plant.lines[at], setting)).abs() < 1.0e-6
      }
    }
    :out_of_reach(lines) => for at, line in plant.lines {
      expect lines.has(at) == not allowed.any(x => model.reaches(plant, ratios, least, line, x))
    }
    :in_conflict(lines) => {
      expect good.is_empty()
      expect not allowed.any(
        x => lines.all(at => model.reaches(plant, ratios, least, plant.lines[at], x))
      )
      expect plant.lines.all(line => allowed.any(x => model.reaches(plant, ratios, least, line, x)))
    }
  }

  verdict
}

test "the advice agrees with a model that tries every setting" {
  var rng = random.new(3), doses = 0
  for _ in 0..500 {
    plant = draw.ordinary_plant(edit rng, 3)
    ratios = draw.ordinary_ratios(edit rng, plant)
    if checked_advice(plant, ratios) is :dose(_) { doses += 1 }
  }

  expect 50 < doses < 450  // Both doses and refusals were tried.
}

test "the advice agrees with the model for any number of amines" {
  amine_count = each(1, 2, 4, 5, 6, 7, 8)
  var rng = random.new(amine_count), raised = Set<Int>(), refusals = 0
  for _ in 0..60 {
    plant = draw.ordinary_plant(edit rng, amine_count)
    ratios = draw.ordinary_ratios(edit rng, plant)
    :dose(setting) = checked_advice(plant, ratios) else {
      refusals += 1
      continue
    }

    for at, amine in plant.amines {
      if setting[at] > amine.pump.min_steps { _ = raised.add(at) }
    }
  }

  // Every pump's place in the blend had a part in some dose.
  expect raised.size == amine_count and refusals > 0
}

test "with returns, the advice agrees with the model for any number of amines" {
  amine_count = each(1..=8)
  var rng = random.new(amine_count), doses = 0
  for _ in 0..80 {
    once_through = draw.ordinary_plant(edit rng, amine_count)
    plant = draw.with_returns(edit rng, once_through)
    ratios = draw.ordinary_ratios(edit rng, plant)
    if checked_advice(plant, ratios) is :dose(_) { doses += 1 }
  }

  expect 5 < doses < 75
}

test "at any returns within their ranges, a dose reaches each target and is within the ceiling" {
  var rng = random.new(5), doses = 0
  for _ in 0..500 {
    once_through = draw.ordinary_plant(edit rng, 3)
    plant = draw.with_returns(edit rng, once_through)
    ratios = draw.ordinary_ratios(edit rng, plant)
    :dose(setting) = advise(plant, ratios) else continue
    doses += 1
    for _ in 0..20 {
      returns = plant.lines.map(line => {
        least = line.returned_percent.min.basis_points
        most = line.returned_percent.max.basis_points
        draw.one_of(edit rng, [least, most, least + rng.below(most - least + 1)])
      })

      gains = model.gains_at(plant, ratios, returns)
      expect model.is_within_ceiling(plant, gains, setting)
      expect plant.lines.all(line => model.reaches(plant, ratios, gains, line, setting))
    }
  }

  expect doses > 50
}

test "as the ceiling rises, lines that need different amines are reached alone and then together" {
  layout = json.decode<Layout>(layout_json)
  idle = Amine { ..layout.amines[0], name: "idle", pump: Pump { step_g_per_h: 1, max_steps: 0 } }
  lines = layout.lines.map(line => Line { ..line, co2_mg_per_kg: 3 })
  unlike = Blend { parts: [0.1, 30.0, 1.0, 1.0, 1.0, 1.0, 1.0, 1.0] }
  ratios = Distribution { boiler: Blend.uniform(1.0), lines: [none, unlike] }
  var seen = List<Text>()
  for ceiling in 1..10 {
    ceiling_mg_per_kg = Concentration.units(ceiling * 1000)
    plant = Plant.of(Layout { ..layout, ceiling_mg_per_kg, amines: layout.amines + [idle], lines })
    seen.push_unique(match checked_advice(plant, ratios) {
      :dose(_) => "dose"
      :out_of_reach(_) => "out of reach"
      :in_conflict(_) => "in conflict"
    })
  }

  expect seen == ["out of reach", "in conflict", "dose"]
}

test "water that's already at its target needs only the pumps' lowest settings" {
  text = layout_json.replace(`3, "target_ph": 8.8`, `0, "target_ph": 7`).replace("8.5", "5")
  plant = Plant.parse(text.replace(`"min_steps": 1`, `"min_steps": 0`))
  even = Blend.uniform(1.0)
  expect advise(plant, Distribution { boiler: even, lines: [none, even] }) == :dose([0; 8])
}

test "at the ends of every range, a dose still protects each line" {
  var rng = random.new(4), doses = 0
  for _ in 0..3000 {
    plant = draw.extreme_plant(edit rng)
    ratios = draw.extreme_ratios(edit rng, plant)
    :dose(setting) = advise(plant, ratios) else continue
    if setting != [0; 8] { doses += 1 }
    gains = model.least_gains(plant, ratios)
    for at, ph in forecast.ph(plant, ratios, setting, :least) {
      expect model.reaches(plant, ratios, gains, plant.lines[at], setting)
      expect (ph - model.ph(plant, ratios, gains, plant.lines[at], setting)).abs() < 1.0e-6
    }
  }

  expect doses > 100
}
