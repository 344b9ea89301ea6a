import json
import random
import ./advice { advise }
import ./blend { Blend }
import ./draw
import ./model
import ./plant { Amine, Layout, Line, MinSaving, Pump }
import ./samples { distribution, layout_json }

// The same plant, with its pumps set this way, and a least saving in hundredths a day.
fn with_pumps_at(plant: Plant, now: Setting, cents: Int) -> Plant {
  var amines = plant.amines
  for at in 0..amines.size { amines[at].pump.now_steps = now[at] }
  Plant.of(Layout {
    boiler: plant.boiler,
    ceiling_mg_per_kg: plant.ceiling_mg_per_kg,
    min_saving_per_day: MinSaving { cents },
    amines,
    lines: plant.lines,
  })
}

fn kinds_of(reasons: Reasons, plant: Plant, now: Setting) -> List<Text> {
  var kinds = List<Text>()
  for at in reasons.out_of_range {
    kinds.push_unique(
      if now[at] < plant.amines[at].pump.min_steps { "below range" } else { "above range" }
    )
  }

  if reasons.is_over_ceiling { kinds.push("overdosed") }
  if not reasons.under_target.is_empty() { kinds.push("acidic") }
  kinds
}

test "the pumps are left just if they do no harm and moving them saves too little" {
  has_returns = each(false, true)
  var rng = random.new(6), seen = Set<Text>()
  for round in 0..320 {
    var plant = draw.ordinary_plant(edit rng, round % 8 + 1)
    if has_returns { plant = draw.with_returns(edit rng, plant) }
    ratios = draw.ordinary_ratios(edit rng, plant)
    :dose(dose) = advise(plant, ratios) else continue
    for _ in 0..10 {
      var now = copy dose
      for at in 0..plant.amines.size {
        now[at] = max(dose[at] + draw.one_of(edit rng, [-1, 0, 0, 0, 1, 3]), 0)
      }

      // The figure is next to the saving, or far from it.
      saving = model.cost(plant, now) - model.cost(plant, dose)
      cents_saved = F64(saving * 24) / 1.0e6
      near = max(cents_saved.floor().to_int() else panic("it's small"), 0)
      cents = draw.one_of(edit rng, [0, near, near + 1, 1_000_000])
      set = with_pumps_at(plant, now, cents)
      expect advise(set, ratios) == :dose(dose)

      reasons = model.reasons(plant, ratios, now)
      kinds = kinds_of(reasons, plant, now)
      (expected, label) = if now == dose {
        (Trip.already_set, "already set")
      } else if cents_saved >= F64(cents) {
        (Trip.needed(reasons), "worth it")
      } else if kinds.is_empty() {
        (Trip.not_worth_it(saving), "left")
      } else {
        (Trip.needed(reasons), kinds.join(" and "))
      }

      expect Trip.judge(set, ratios, now, dose) == expected
      _ = seen.add(label)
    }
  }

  // Each kind of reason was at some time the only one for a trip.
  for label in [
    "already set", "worth it", "left", "below range", "above range", "overdosed", "acidic",
  ] {
    expect seen.has(label)
  }
}

test "the dearest setting that a layout can give is weighed without overflow" {
  sample = json.decode<Layout>(layout_json)
  pump = Pump { step_g_per_h: 10_000, max_steps: 100_000 }
  amine = Amine { ..sample.amines[0], price_per_kg: 10_000, pump }
  line = Line { ..sample.lines[1], condensate_kg_per_h: 10_000_000, target_ph: 0 }
  plant = Plant.of(Layout {
    ..sample,
    ceiling_mg_per_kg: each(0, 1000),
    min_saving_per_day: MinSaving { cents: 1_000_000 },
    amines: List.filled_by(max_amines, at => Amine { ..amine, name: "{at}" }),
    lines: List.filled_by(800, at => Line { ..line, name: "{at}" }),
  })

  even = Blend.uniform(1.0)
  ratios = distribution(plant, even, plant.lines.map(_ => even))
  expect advise(plant, ratios) == :dose([0; 8])
  expect Trip.judge(plant, ratios, [100_000; 8], [0; 8]) == :needed(Reasons {
    out_of_range: [],
    is_over_ceiling: plant.ceiling_mg_per_kg == 0,
    under_target: [],
  })
}
