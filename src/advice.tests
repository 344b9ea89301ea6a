import json
import random
import ./percent { Percent }
import ./plant { Boiler, Concentration, Flow, Layout, MinSaving, Ph, Price, Pump, StepSize }
import ./samples { layout_json, returning }

// The model shares no code with the advisor. It tries every setting of the pumps, follows each
// amine's mass down the lines, and solves for the hydrogen ions.
fn model_steam_into(plant: Plant, name: Str) -> F64 {
  var total = 0.0
  for line in plant.lines {
    if line.upstream == name {
      total += model_water(line) + model_steam_into(plant, line.name)
    }
  }

  total
}

fn model_water(line: Line) -> F64 { F64(line.condensate_kg_per_h.units) / 1000.0 }

// The share of an amine's feed that leaves the boiler or a line with its steam, or with its water.
fn model_share(plant: Plant, ratios: Distribution, amine: Int, name: Str, in_steam: Bool) -> F64 {
  var arriving = 1.0, ratio = ratios.boiler.parts[amine]
  var liquid = F64(plant.boiler.blowdown_kg_per_h.units) / 1000.0
  vapor = model_steam_into(plant, name)
  if plant.lines.find_where(line => line.name == name) is some(at) {
    feeder = plant.lines[at].upstream else panic("the layout is a tree")
    liquid = model_water(plant.lines[at])
    ratio = ratios.lines[at].parts[amine]
    arriving = model_share(plant, ratios, amine, feeder, true) * (vapor + liquid)
      / model_steam_into(plant, feeder)
  }

  arriving * (if in_steam { ratio * vapor } else { liquid }) / (ratio * vapor + liquid)
}

// How much of each amine enters the boiler for each gram that's fed, if each line returns these
// hundredths of a percent. It sends the feed round the loop until no more of it comes back.
fn model_gains(plant: Plant, ratios: Distribution, returns: [Int]) -> List<F64> {
  List.filled_by(plant.amines.size, amine => {
    var back = 0.0
    for at, line in plant.lines {
      back += model_share(plant, ratios, amine, line.name, false) * F64(returns[at]) / 10_000.0
    }

    back *= 1.0 - F64(plant.amines[amine].deaerator_loss_percent.basis_points) / 10_000.0
    var entering = 0.0, going_round = 1.0
    while going_round > 1.0e-18 {
      entering += going_round
      going_round *= back
    }

    entering
  })
}

fn least_gains(plant: Plant, ratios: Distribution) -> List<F64> {
  model_gains(plant, ratios, plant.lines.map(line => line.returned_percent.min.basis_points))
}

fn most_gains(plant: Plant, ratios: Distribution) -> List<F64> {
  model_gains(plant, ratios, plant.lines.map(line => line.returned_percent.max.basis_points))
}

fn model_ph(plant: Plant, ratios: Distribution, gains: [F64], line: Line, setting: Setting) -> F64 {
  var bases = List<(F64, F64)>()
  for at, amine in plant.amines {
    grams = F64(setting[at] * amine.pump.step_g_per_h.units) / 1000.0 * gains[at]
    mol = grams * model_share(plant, ratios, at, line.name, false) / amine.g_per_mol
    bases.push((mol / model_water(line), F64(10).pow(-amine.pka)))
  }

  carbon = F64(line.co2_mg_per_kg.units) / 44.01e6
  k1 = 4.46683592e-7
  k2 = 4.67735141e-11
  var least = 1.0e-25, most = 10.0
  for _ in 0..40 {
    h = (least * most).sqrt()
    cations = h + bases.sum(((mol, ka)) => mol * h / (h + ka))
    anions = 1.0e-14 / h + carbon * (k1 * h + 2.0 * k1 * k2) / (h * h + k1 * h + k1 * k2)
    if cations > anions { most = h } else { least = h }
  }

  -most.log10()
}

fn model_reaches(
  plant: Plant,
  ratios: Distribution,
  gains: [F64],
  line: Line,
  setting: Setting,
) -> Bool {
  model_ph(plant, ratios, gains, line, setting) >= F64(line.target_ph.units) / 100.0 - 1.0e-8
}

fn model_cost(plant: Plant, setting: Setting) -> Int {
  var cost = 0
  for at, amine in plant.amines {
    cost += setting[at] * amine.pump.step_g_per_h.units * amine.price_per_kg.units
  }

  cost
}

// These plants are small enough for this to be exact where nothing returns.
fn model_is_within_ceiling(plant: Plant, gains: [F64], setting: Setting) -> Bool {
  var mg = 0.0
  for at, amine in plant.amines {
    mg += F64(setting[at] * amine.pump.step_g_per_h.units) * gains[at]
  }

  grams_of_steam = plant.lines.sum(line => line.condensate_kg_per_h.units)
  mg * 1.0e6 <= F64(plant.ceiling_mg_per_kg.units * grams_of_steam)
}

fn model_allowed(plant: Plant, gains: [F64]) -> List<Setting> {
  var settings: List<Setting> = [[0; 8]]
  for at, amine in plant.amines {
    var longer = List<Setting>()
    for setting in settings {
      for steps in amine.pump.min_steps..=amine.pump.max_steps {
        var next = setting
        next[at] = steps
        longer.push(next)
      }
    }

    settings = longer
  }

  settings.filter(setting => model_is_within_ceiling(plant, gains, setting))
}

// Beyond three pumps, each has fewer steps, so that the model can still try every setting.
fn random_plant(edit rng: random.Rng, amine_count: Int) -> Plant {
  amines = List.filled_by(amine_count, at => Amine {
    name: "amine {at}",
    g_per_mol: 50.0 + rng.float() * 70.0,
    pka: 8.5 + rng.float() * 2.2,
    price_per_kg: Price.units(100 + rng.below(900)),
    pump: Pump {
      step_g_per_h: StepSize.units(1000 + rng.below(9000)),
      min_steps: rng.below(4) / 3,
      max_steps: if amine_count <= 3 { 3 + rng.below(5) } else { 1 + rng.below(24 / amine_count) },
    },
  })

  lines = List.filled_by(2 + rng.below(3), at => Line {
    name: "{at + 1}",
    upstream: "{rng.below(at + 1)}",
    condensate_kg_per_h: Flow.units(2_000_000 + rng.below(3_000_000)),
    co2_mg_per_kg: Concentration.units(rng.below(2000)),
    target_ph: Ph.units(600 + rng.below(300)),
  })

  boiler = Boiler { name: "0", blowdown_kg_per_h: Flow.units(rng.below(600_000)) }

  // A ceiling that's below the pumps' lowest settings isn't a valid layout.
  lowest_mg = amines.sum(amine => amine.pump.min_steps * amine.pump.step_g_per_h.units)
  lowest = (lowest_mg * 1_000_000).ceil_div(lines.sum(line => line.condensate_kg_per_h.units))
  ceiling_mg_per_kg = Concentration.units(max(4000 + rng.below(4000), lowest))
  Plant.of(Layout { boiler, ceiling_mg_per_kg, amines, lines: lines.reversed() })
}

fn random_ratios(edit rng: random.Rng) -> Blend {
  Blend.of(List.filled_by(max_amines, _ => F64(10).pow(rng.float() * 2.0 - 1.0)))
}

fn checked_advice(plant: Plant, ratios: Distribution) -> Verdict {
  least = least_gains(plant, ratios)
  most = most_gains(plant, ratios)
  allowed = model_allowed(plant, most)
  expect is_lowest_over_ceiling(plant, ratios) == allowed.is_empty()
  good = allowed.filter(x => plant.lines.all(line => model_reaches(plant, ratios, least, line, x)))
  verdict = advise(plant, ratios)
  match verdict {
    :dose(setting) => {
      expect good.has(setting)
      expect good.all(other => model_cost(plant, setting) <= model_cost(plant, other))
      for at, ph in predict_ph(plant, ratios, setting, :least) {
        expect (ph - model_ph(plant, ratios, least, plant.lines[at], setting)).abs() < 1.0e-6
      }

      for at, ph in predict_ph(plant, ratios, setting, :most) {
        expect (ph - model_ph(plant, ratios, most, plant.lines[at], setting)).abs() < 1.0e-6
      }
    }
    :out_of_reach(lines) => for at, line in plant.lines {
      expect lines.has(at) == not allowed.any(x => model_reaches(plant, ratios, least, line, x))
    }
    :in_conflict(lines) => {
      expect good.is_empty()
      expect not allowed.any(
        x => lines.all(at => model_reaches(plant, ratios, least, plant.lines[at], x))
      )
      expect plant.lines.all(line => allowed.any(x => model_reaches(plant, ratios, least, line, x)))
    }
  }

  verdict
}

test "the advice agrees with a model that tries every setting" {
  var rng = random.new(3), doses = 0
  for _ in 0..500 {
    plant = random_plant(edit rng, 3)
    boiler = random_ratios(edit rng)
    ratios = Distribution { boiler, lines: plant.lines.map(_ => random_ratios(edit rng)) }
    if checked_advice(plant, ratios) is :dose(_) { doses += 1 }
  }

  expect 50 < doses < 450  // Both doses and refusals were tried.
}

test "the advice agrees with the model for any number of amines" {
  amine_count = each(1, 2, 4, 5, 6, 7, 8)
  var rng = random.new(amine_count), raised = Set<Int>(), refusals = 0
  for _ in 0..60 {
    plant = random_plant(edit rng, amine_count)
    boiler = random_ratios(edit rng)
    ratios = Distribution { boiler, lines: plant.lines.map(_ => random_ratios(edit rng)) }
    :dose(setting) = checked_advice(plant, ratios) else {
      refusals += 1
      continue
    }

    for at, amine in plant.amines {
      if setting[at] > amine.pump.min_steps { _ = raised.add(at) }
    }
  }

  // Every pump's place in the blend had a part in some dose.
  expect raised.size == amine_count and refusals > 0
}

// Some lines return nothing, some all of their condensate, and some anything between.
fn with_random_returns(edit rng: random.Rng, plant: Plant) -> Plant {
  lines = plant.lines.map(line => {
    ends = List.filled_by(2, _ => one_of(edit rng, [0, 9000, 10_000, rng.below(10_001)])).sorted()
    Line { ..line, returned_percent: returning(ends[0], ends[1]) }
  })

  amines = plant.amines.map(amine => {
    basis_points = one_of(edit rng, [0, 1000, 10_000, rng.below(10_001)])
    Amine { ..amine, deaerator_loss_percent: Percent { basis_points } }
  })

  Plant.of(Layout {
    boiler: plant.boiler,
    ceiling_mg_per_kg: plant.ceiling_mg_per_kg,
    amines,
    lines,
  })
}

test "with returns, the advice agrees with the model for any number of amines" {
  amine_count = each(1..=8)
  var rng = random.new(amine_count), doses = 0
  for _ in 0..80 {
    once_through = random_plant(edit rng, amine_count)
    plant = with_random_returns(edit rng, once_through)
    boiler = random_ratios(edit rng)
    ratios = Distribution { boiler, lines: plant.lines.map(_ => random_ratios(edit rng)) }
    if checked_advice(plant, ratios) is :dose(_) { doses += 1 }
  }

  expect 5 < doses < 75
}

test "at any returns within their ranges, a dose reaches each target and is within the ceiling" {
  var rng = random.new(5), doses = 0
  for _ in 0..500 {
    once_through = random_plant(edit rng, 3)
    plant = with_random_returns(edit rng, once_through)
    boiler = random_ratios(edit rng)
    ratios = Distribution { boiler, lines: plant.lines.map(_ => random_ratios(edit rng)) }
    :dose(setting) = advise(plant, ratios) else continue
    doses += 1
    for _ in 0..20 {
      returns = plant.lines.map(line => {
        least = line.returned_percent.min.basis_points
        most = line.returned_percent.max.basis_points
        one_of(edit rng, [least, most, least + rng.below(most - least + 1)])
      })

      gains = model_gains(plant, ratios, returns)
      expect model_is_within_ceiling(plant, gains, setting)
      expect plant.lines.all(line => model_reaches(plant, ratios, gains, line, setting))
    }
  }

  expect doses > 50
}

test "as the ceiling rises, lines that need different amines are reached alone and then together" {
  layout = json.decode<Layout>(layout_json)
  idle = Amine { ..layout.amines[0], name: "idle", pump: Pump { step_g_per_h: 1, max_steps: 0 } }
  lines = layout.lines.map(line => Line { ..line, co2_mg_per_kg: 3 })
  unlike = Blend { parts: [0.1, 30.0, 1.0, 1.0, 1.0, 1.0, 1.0, 1.0] }
  ratios = Distribution { boiler: Blend.uniform(1.0), lines: [unlike, unlike] }
  var seen = List<Text>()
  for ceiling in 1..10 {
    ceiling_mg_per_kg = Concentration.units(ceiling * 1000)
    plant = Plant.of(Layout { ..layout, ceiling_mg_per_kg, amines: layout.amines + [idle], lines })
    seen.push_unique(match checked_advice(plant, ratios) {
      :dose(_) => "dose"
      :out_of_reach(_) => "out of reach"
      :in_conflict(_) => "in conflict"
    })
  }

  expect seen == ["out of reach", "in conflict", "dose"]
}

test "water that's already at its target needs only the pumps' lowest settings" {
  text = layout_json.replace(`3, "target_ph": 8.8`, `0, "target_ph": 7`).replace("8.5", "5")
  plant = Plant.parse(text.replace(`"min_steps": 1`, `"min_steps": 0`))
  even = Blend.uniform(1.0)
  expect advise(plant, Distribution { boiler: even, lines: [even, even] }) == :dose([0; 8])
}

fn one_of<T: Copy>(edit rng: random.Rng, choices: [T]) -> T { choices[rng.below(choices.size)] }

// Each number is at an end of its range, or is an ordinary one.
fn extreme_plant(edit rng: random.Rng) -> Plant {
  amines = List.filled_by(2, at => Amine {
    name: "amine {at}",
    g_per_mol: one_of(edit rng, [1.0, 90.0, 10_000.0]),
    pka: one_of(edit rng, [0.0, 9.5, 14.0]),
    price_per_kg: Price.units(one_of(edit rng, [1, 400, 1_000_000])),
    pump: Pump {
      step_g_per_h: StepSize.units(one_of(edit rng, [1, 2000, 10_000_000])),
      max_steps: one_of(edit rng, [0, 100, 100_000]),
    },
  })

  lines = List.filled_by(1 + rng.below(3), at => Line {
    name: "{at + 1}",
    upstream: "{rng.below(at + 1)}",
    condensate_kg_per_h: Flow.units(one_of(edit rng, [1, 5_000_000, 10_000_000_000])),
    co2_mg_per_kg: Concentration.units(one_of(edit rng, [0, 2000, 1_000_000])),
    target_ph: Ph.units(one_of(edit rng, [0, 700, 850, 1400])),
  })

  blowdown_kg_per_h = Flow.units(one_of(edit rng, [0, 500_000, 10_000_000_000]))
  boiler = Boiler { name: "0", blowdown_kg_per_h }
  Plant.of(Layout { boiler, ceiling_mg_per_kg: 1000, amines, lines })
}

fn extreme_ratios(edit rng: random.Rng) -> Blend {
  Blend {
    parts: [
      one_of(edit rng, [1.0e-6, 2.0, 1.0e6]),
      one_of(edit rng, [1.0e-6, 2.0, 1.0e6]),
      1.0,
      1.0,
      1.0,
      1.0,
      1.0,
      1.0,
    ],
  }
}

test "at the ends of every range, a dose still protects each line" {
  var rng = random.new(4), doses = 0
  for _ in 0..3000 {
    plant = extreme_plant(edit rng)
    boiler = extreme_ratios(edit rng)
    ratios = Distribution { boiler, lines: plant.lines.map(_ => extreme_ratios(edit rng)) }
    :dose(setting) = advise(plant, ratios) else continue
    if setting != [0; 8] { doses += 1 }
    gains = least_gains(plant, ratios)
    for at, ph in predict_ph(plant, ratios, setting, :least) {
      expect model_reaches(plant, ratios, gains, plant.lines[at], setting)
      expect (ph - model_ph(plant, ratios, gains, plant.lines[at], setting)).abs() < 1.0e-6
    }
  }

  expect doses > 100
}

// The same plant, with its pumps set this way, and a least saving in hundredths a day.
fn with_pumps_at(plant: Plant, now: Setting, cents: Int) -> Plant {
  var amines = plant.amines
  for at in 0..amines.size { amines[at].pump.now_steps = now[at] }
  Plant.of(Layout {
    boiler: plant.boiler,
    ceiling_mg_per_kg: plant.ceiling_mg_per_kg,
    min_saving_per_day: MinSaving { cents },
    amines,
    lines: plant.lines,
  })
}

// What the model finds wrong with leaving the pumps at this setting.
fn model_harms(plant: Plant, ratios: Distribution, now: Setting) -> Harms {
  var out_of_range = List<Size>(), under_target = List<Size>()
  for at, amine in plant.amines {
    if now[at] < amine.pump.min_steps or now[at] > amine.pump.max_steps { out_of_range.push(at) }
  }

  least = least_gains(plant, ratios)
  for at, line in plant.lines {
    if not model_reaches(plant, ratios, least, line, now) { under_target.push(at) }
  }

  is_over_ceiling = not model_is_within_ceiling(plant, most_gains(plant, ratios), now)
  Harms { out_of_range, is_over_ceiling, under_target }
}

fn kinds_of(harms: Harms, plant: Plant, now: Setting) -> List<Text> {
  var kinds = List<Text>()
  for at in harms.out_of_range {
    kinds.push_unique(
      if now[at] < plant.amines[at].pump.min_steps { "below range" } else { "above range" }
    )
  }

  if harms.is_over_ceiling { kinds.push("overdosed") }
  if not harms.under_target.is_empty() { kinds.push("acidic") }
  kinds
}

test "the pumps are left just if they do no harm and moving them saves too little" {
  has_returns = each(false, true)
  var rng = random.new(6), seen = Set<Text>()
  for round in 0..320 {
    var plant = random_plant(edit rng, round % 8 + 1)
    if has_returns { plant = with_random_returns(edit rng, plant) }
    boiler = random_ratios(edit rng)
    ratios = Distribution { boiler, lines: plant.lines.map(_ => random_ratios(edit rng)) }
    :dose(dose) = advise(plant, ratios) else continue
    for _ in 0..10 {
      var now = copy dose
      for at in 0..plant.amines.size {
        now[at] = max(dose[at] + one_of(edit rng, [-1, 0, 0, 0, 1, 3]), 0)
      }

      // The figure is next to the saving, or far from it.
      saving = model_cost(plant, now) - model_cost(plant, dose)
      cents_saved = F64(saving * 24) / 1.0e6
      near = max(cents_saved.floor().to_int() else panic("it's small"), 0)
      cents = one_of(edit rng, [0, near, near + 1, 1_000_000])
      set = with_pumps_at(plant, now, cents)
      expect advise(set, ratios) == :dose(dose)

      harms = model_harms(plant, ratios, now)
      kinds = kinds_of(harms, plant, now)
      (expected, reason) = if now == dose {
        (Trip.already_set, "already set")
      } else if cents_saved >= F64(cents) {
        (Trip.needed(harms), "worth it")
      } else if kinds.is_empty() {
        (Trip.not_worth_it(saving), "left")
      } else {
        (Trip.needed(harms), kinds.join(" and "))
      }

      expect judge_trip(set, ratios, now, dose) == expected
      _ = seen.add(reason)
    }
  }

  // Each harm was at some time the only reason for a trip.
  for reason in [
    "already set", "worth it", "left", "below range", "above range", "overdosed", "acidic",
  ] {
    expect seen.has(reason)
  }
}

test "the dearest setting that a layout can give is weighed without overflow" {
  sample = json.decode<Layout>(layout_json)
  pump = Pump { step_g_per_h: 10_000, max_steps: 100_000 }
  amine = Amine { ..sample.amines[0], price_per_kg: 10_000, pump }
  line = Line { ..sample.lines[1], condensate_kg_per_h: 10_000_000, target_ph: 0 }
  plant = Plant.of(Layout {
    ..sample,
    ceiling_mg_per_kg: each(0, 1000),
    min_saving_per_day: MinSaving { cents: 1_000_000 },
    amines: List.filled_by(max_amines, at => Amine { ..amine, name: "{at}" }),
    lines: List.filled_by(800, at => Line { ..line, name: "{at}" }),
  })

  even = Blend.uniform(1.0)
  ratios = Distribution { boiler: even, lines: plant.lines.map(_ => even) }
  expect advise(plant, ratios) == :dose([0; 8])
  expect judge_trip(plant, ratios, [100_000; 8], [0; 8]) == :needed(Harms {
    out_of_range: [],
    is_over_ceiling: plant.ceiling_mg_per_kg == 0,
    under_target: [],
  })
}
