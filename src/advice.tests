import json
import random
import ./blend { Blend }
import ./draw
import ./model
import ./plant { Amine, Concentration, Layout, Line, MinSaving, Pump }
import ./samples { layout_json }
import ./forecast

fn checked_advice(plant: Plant, ratios: Distribution) -> Verdict {
  least = model.least_gains(plant, ratios)
  most = model.most_gains(plant, ratios)
  allowed = model.allowed(plant, most)
  expect is_lowest_over_ceiling(plant, ratios) == allowed.is_empty()
  good = allowed.filter(x => plant.lines.all(line => model.reaches(plant, ratios, least, line, x)))
  verdict = advise(plant, ratios)
  match verdict {
    :dose(setting) => {
      expect good.has(setting)
      expect good.all(other => model.cost(plant, setting) <= model.cost(plant, other))
      for at, ph in forecast.ph(plant, ratios, setting, :least) {
        expect (ph - model.ph(plant, ratios, least, plant.lines[at], setting)).abs() < 1.0e-6
      }

      for at, ph in forecast.ph(plant, ratios, setting, :most) {
        expect (ph - model.ph(plant, ratios, most, plant.lines[at], setting)).abs() < 1.0e-6
      }
    }
    :out_of_reach(lines) => for at, line in plant.lines {
      expect lines.has(at) == not allowed.any(x => model.reaches(plant, ratios, least, line, x))
    }
    :in_conflict(lines) => {
      expect good.is_empty()
      expect not allowed.any(
        x => lines.all(at => model.reaches(plant, ratios, least, plant.lines[at], x))
      )
      expect plant.lines.all(line => allowed.any(x => model.reaches(plant, ratios, least, line, x)))
    }
  }

  verdict
}

test "the advice agrees with a model that tries every setting" {
  var rng = random.new(3), doses = 0
  for _ in 0..500 {
    plant = draw.ordinary_plant(edit rng, 3)
    ratios = draw.ordinary_ratios(edit rng, plant)
    if checked_advice(plant, ratios) is :dose(_) { doses += 1 }
  }

  expect 50 < doses < 450  // Both doses and refusals were tried.
}

test "the advice agrees with the model for any number of amines" {
  amine_count = each(1, 2, 4, 5, 6, 7, 8)
  var rng = random.new(amine_count), raised = Set<Int>(), refusals = 0
  for _ in 0..60 {
    plant = draw.ordinary_plant(edit rng, amine_count)
    ratios = draw.ordinary_ratios(edit rng, plant)
    :dose(setting) = checked_advice(plant, ratios) else {
      refusals += 1
      continue
    }

    for at, amine in plant.amines {
      if setting[at] > amine.pump.min_steps { _ = raised.add(at) }
    }
  }

  // Every pump's place in the blend had a part in some dose.
  expect raised.size == amine_count and refusals > 0
}

test "with returns, the advice agrees with the model for any number of amines" {
  amine_count = each(1..=8)
  var rng = random.new(amine_count), doses = 0
  for _ in 0..80 {
    once_through = draw.ordinary_plant(edit rng, amine_count)
    plant = draw.with_returns(edit rng, once_through)
    ratios = draw.ordinary_ratios(edit rng, plant)
    if checked_advice(plant, ratios) is :dose(_) { doses += 1 }
  }

  expect 5 < doses < 75
}

test "at any returns within their ranges, a dose reaches each target and is within the ceiling" {
  var rng = random.new(5), doses = 0
  for _ in 0..500 {
    once_through = draw.ordinary_plant(edit rng, 3)
    plant = draw.with_returns(edit rng, once_through)
    ratios = draw.ordinary_ratios(edit rng, plant)
    :dose(setting) = advise(plant, ratios) else continue
    doses += 1
    for _ in 0..20 {
      returns = plant.lines.map(line => {
        least = line.returned_percent.min.basis_points
        most = line.returned_percent.max.basis_points
        draw.one_of(edit rng, [least, most, least + rng.below(most - least + 1)])
      })

      gains = model.gains_at(plant, ratios, returns)
      expect model.is_within_ceiling(plant, gains, setting)
      expect plant.lines.all(line => model.reaches(plant, ratios, gains, line, setting))
    }
  }

  expect doses > 50
}

test "as the ceiling rises, lines that need different amines are reached alone and then together" {
  layout = json.decode<Layout>(layout_json)
  idle = Amine { ..layout.amines[0], name: "idle", pump: Pump { step_g_per_h: 1, max_steps: 0 } }
  lines = layout.lines.map(line => Line { ..line, co2_mg_per_kg: 3 })
  unlike = Blend { parts: [0.1, 30.0, 1.0, 1.0, 1.0, 1.0, 1.0, 1.0] }
  ratios = Distribution { boiler: Blend.uniform(1.0), lines: [unlike, unlike] }
  var seen = List<Text>()
  for ceiling in 1..10 {
    ceiling_mg_per_kg = Concentration.units(ceiling * 1000)
    plant = Plant.of(Layout { ..layout, ceiling_mg_per_kg, amines: layout.amines + [idle], lines })
    seen.push_unique(match checked_advice(plant, ratios) {
      :dose(_) => "dose"
      :out_of_reach(_) => "out of reach"
      :in_conflict(_) => "in conflict"
    })
  }

  expect seen == ["out of reach", "in conflict", "dose"]
}

test "water that's already at its target needs only the pumps' lowest settings" {
  text = layout_json.replace(`3, "target_ph": 8.8`, `0, "target_ph": 7`).replace("8.5", "5")
  plant = Plant.parse(text.replace(`"min_steps": 1`, `"min_steps": 0`))
  even = Blend.uniform(1.0)
  expect advise(plant, Distribution { boiler: even, lines: [even, even] }) == :dose([0; 8])
}

test "at the ends of every range, a dose still protects each line" {
  var rng = random.new(4), doses = 0
  for _ in 0..3000 {
    plant = draw.extreme_plant(edit rng)
    ratios = draw.extreme_ratios(edit rng, plant)
    :dose(setting) = advise(plant, ratios) else continue
    if setting != [0; 8] { doses += 1 }
    gains = model.least_gains(plant, ratios)
    for at, ph in forecast.ph(plant, ratios, setting, :least) {
      expect model.reaches(plant, ratios, gains, plant.lines[at], setting)
      expect (ph - model.ph(plant, ratios, gains, plant.lines[at], setting)).abs() < 1.0e-6
    }
  }

  expect doses > 100
}

// The same plant, with its pumps set this way, and a least saving in hundredths a day.
fn with_pumps_at(plant: Plant, now: Setting, cents: Int) -> Plant {
  var amines = plant.amines
  for at in 0..amines.size { amines[at].pump.now_steps = now[at] }
  Plant.of(Layout {
    boiler: plant.boiler,
    ceiling_mg_per_kg: plant.ceiling_mg_per_kg,
    min_saving_per_day: MinSaving { cents },
    amines,
    lines: plant.lines,
  })
}

fn kinds_of(harms: Harms, plant: Plant, now: Setting) -> List<Text> {
  var kinds = List<Text>()
  for at in harms.out_of_range {
    kinds.push_unique(
      if now[at] < plant.amines[at].pump.min_steps { "below range" } else { "above range" }
    )
  }

  if harms.is_over_ceiling { kinds.push("overdosed") }
  if not harms.under_target.is_empty() { kinds.push("acidic") }
  kinds
}

test "the pumps are left just if they do no harm and moving them saves too little" {
  has_returns = each(false, true)
  var rng = random.new(6), seen = Set<Text>()
  for round in 0..320 {
    var plant = draw.ordinary_plant(edit rng, round % 8 + 1)
    if has_returns { plant = draw.with_returns(edit rng, plant) }
    ratios = draw.ordinary_ratios(edit rng, plant)
    :dose(dose) = advise(plant, ratios) else continue
    for _ in 0..10 {
      var now = copy dose
      for at in 0..plant.amines.size {
        now[at] = max(dose[at] + draw.one_of(edit rng, [-1, 0, 0, 0, 1, 3]), 0)
      }

      // The figure is next to the saving, or far from it.
      saving = model.cost(plant, now) - model.cost(plant, dose)
      cents_saved = F64(saving * 24) / 1.0e6
      near = max(cents_saved.floor().to_int() else panic("it's small"), 0)
      cents = draw.one_of(edit rng, [0, near, near + 1, 1_000_000])
      set = with_pumps_at(plant, now, cents)
      expect advise(set, ratios) == :dose(dose)

      harms = model.harms(plant, ratios, now)
      kinds = kinds_of(harms, plant, now)
      (expected, reason) = if now == dose {
        (Trip.already_set, "already set")
      } else if cents_saved >= F64(cents) {
        (Trip.needed(harms), "worth it")
      } else if kinds.is_empty() {
        (Trip.not_worth_it(saving), "left")
      } else {
        (Trip.needed(harms), kinds.join(" and "))
      }

      expect judge_trip(set, ratios, now, dose) == expected
      _ = seen.add(reason)
    }
  }

  // Each harm was at some time the only reason for a trip.
  for reason in [
    "already set", "worth it", "left", "below range", "above range", "overdosed", "acidic",
  ] {
    expect seen.has(reason)
  }
}

test "the dearest setting that a layout can give is weighed without overflow" {
  sample = json.decode<Layout>(layout_json)
  pump = Pump { step_g_per_h: 10_000, max_steps: 100_000 }
  amine = Amine { ..sample.amines[0], price_per_kg: 10_000, pump }
  line = Line { ..sample.lines[1], condensate_kg_per_h: 10_000_000, target_ph: 0 }
  plant = Plant.of(Layout {
    ..sample,
    ceiling_mg_per_kg: each(0, 1000),
    min_saving_per_day: MinSaving { cents: 1_000_000 },
    amines: List.filled_by(max_amines, at => Amine { ..amine, name: "{at}" }),
    lines: List.filled_by(800, at => Line { ..line, name: "{at}" }),
  })

  even = Blend.uniform(1.0)
  ratios = Distribution { boiler: even, lines: plant.lines.map(_ => even) }
  expect advise(plant, ratios) == :dose([0; 8])
  expect judge_trip(plant, ratios, [100_000; 8], [0; 8]) == :needed(Harms {
    out_of_range: [],
    is_over_ceiling: plant.ceiling_mg_per_kg == 0,
    under_target: [],
  })
}
