// A slow model of the advice, which shares no code with the advisor. It tries every setting of the
// pumps, follows each amine's mass down the lines, and solves for the hydrogen ions.
import ./plant { Line, Plant }
import ./pumps { Setting }
import ./steam { Distribution }
import ./trip { Reasons }

fn steam_into(plant: Plant, name: Str) -> F64 {
  var total = 0.0
  for line in plant.lines {
    if line.upstream == name { total += water(line) + steam_into(plant, line.name) }
  }

  total
}

fn water(line: Line) -> F64 { F64(line.condensate_kg_per_h.units) / 1000.0 }

// The share of an amine's feed that leaves the boiler or a line with its steam, or with its water.
fn share(plant: Plant, ratios: Distribution, amine: Int, name: Str, in_steam: Bool) -> F64 {
  var arriving = 1.0, ratio = ratios.boiler.parts[amine]
  var liquid = F64(plant.boiler.blowdown_kg_per_h.units) / 1000.0
  vapor = steam_into(plant, name)
  if plant.lines.find_where(line => line.name == name) is some(at) {
    feeder = plant.lines[at].upstream else panic("the layout is a tree")
    liquid = water(plant.lines[at])
    arriving =
      share(plant, ratios, amine, feeder, true) * (vapor + liquid) / steam_into(plant, feeder)
    if vapor == 0.0 {
      return if in_steam { 0.0 } else { arriving }
    }

    ratio = ratios.lines[at]?.parts[amine] else panic("a line that passes on steam has a ratio")
  }

  arriving * (if in_steam { ratio * vapor } else { liquid }) / (ratio * vapor + liquid)
}

// How much of each amine enters the boiler for each gram that's fed, if each line returns these
// hundredths of a percent. It sends the feed round the loop until no more of it comes back.
pub fn gains_at(plant: Plant, ratios: Distribution, returns: [Int]) -> List<F64> {
  List.filled_by(plant.amines.size, amine => {
    var back = 0.0
    for at, line in plant.lines {
      back += share(plant, ratios, amine, line.name, false) * F64(returns[at]) / 10_000.0
    }

    back *= 1.0 - F64(plant.amines[amine].deaerator_loss_percent.basis_points) / 10_000.0
    var entering = 0.0, going_round = 1.0
    while going_round > 1.0e-18 {
      entering += going_round
      going_round *= back
    }

    entering
  })
}

pub fn least_gains(plant: Plant, ratios: Distribution) -> List<F64> {
  gains_at(plant, ratios, plant.lines.map(line => line.returned_percent.min.basis_points))
}

pub fn most_gains(plant: Plant, ratios: Distribution) -> List<F64> {
  gains_at(plant, ratios, plant.lines.map(line => line.returned_percent.max.basis_points))
}

pub fn ph(plant: Plant, ratios: Distribution, gains: [F64], line: Line, setting: Setting) -> F64 {
  var bases = List<(F64, F64)>()
  for at, amine in plant.amines {
    grams = F64(setting[at] * amine.pump.step_g_per_h.units) / 1000.0 * gains[at]
    mol = grams * share(plant, ratios, at, line.name, false) / amine.g_per_mol
    bases.push((mol / water(line), F64(10).pow(-amine.pka)))
  }

  carbon = F64(line.co2_mg_per_kg.units) / 44.01e6
  k1 = 4.46683592e-7
  k2 = 4.67735141e-11
  var least = 1.0e-25, most = 10.0
  for _ in 0..40 {
    h = (least * most).sqrt()
    cations = h + bases.sum(((mol, ka)) => mol * h / (h + ka))
    anions = 1.0e-14 / h + carbon * (k1 * h + 2.0 * k1 * k2) / (h * h + k1 * h + k1 * k2)
    if cations > anions { most = h } else { least = h }
  }

  -most.log10()
}

pub fn reaches(
  plant: Plant,
  ratios: Distribution,
  gains: [F64],
  line: Line,
  setting: Setting,
) -> Bool {
  ph(plant, ratios, gains, line, setting) >= F64(line.target_ph.units) / 100.0 - 1.0e-8
}

pub fn cost(plant: Plant, setting: Setting) -> Int {
  var total = 0
  for at, amine in plant.amines {
    total += setting[at] * amine.pump.step_g_per_h.units * amine.price_per_kg.units
  }

  total
}

// These plants are small enough for this to be exact where nothing returns.
pub fn is_within_ceiling(plant: Plant, gains: [F64], setting: Setting) -> Bool {
  var mg = 0.0
  for at, amine in plant.amines {
    mg += F64(setting[at] * amine.pump.step_g_per_h.units) * gains[at]
  }

  grams_of_steam = plant.lines.sum(line => line.condensate_kg_per_h.units)
  mg * 1.0e6 <= F64(plant.ceiling_mg_per_kg.units * grams_of_steam)
}

pub fn allowed(plant: Plant, gains: [F64]) -> List<Setting> {
  var settings: List<Setting> = [[0; 8]]
  for at, amine in plant.amines {
    var longer = List<Setting>()
    for setting in settings {
      for steps in amine.pump.min_steps..=amine.pump.max_steps {
        var next = setting
        next[at] = steps
        longer.push(next)
      }
    }

    settings = longer
  }

  settings.filter(setting => is_within_ceiling(plant, gains, setting))
}

// What the model finds wrong with leaving the pumps at this setting.
pub fn reasons(plant: Plant, ratios: Distribution, now: Setting) -> Reasons {
  var out_of_range = List<Size>(), under_target = List<Size>()
  for at, amine in plant.amines {
    if now[at] < amine.pump.min_steps or now[at] > amine.pump.max_steps { out_of_range.push(at) }
  }

  least = least_gains(plant, ratios)
  for at, line in plant.lines {
    if not reaches(plant, ratios, least, line, now) { under_target.push(at) }
  }

  is_over_ceiling = not is_within_ceiling(plant, most_gains(plant, ratios), now)
  Reasons { out_of_range, is_over_ceiling, under_target }
}
