// Words the advice for the operator.

import unicode
import ./advice
import ./plant { Plant, Thousandths }
import ./rules { Setting }
import ./steam { Distribution }
import ./verdict { Verdict }

pub fn describe(plant: Plant, ratios: Distribution, verdict: Verdict) -> Text {
  limits =
    "within the pumps' ranges and the dosage ceiling of {plain(plant.ceiling_mg_per_kg)} mg/kg"
  match verdict {
    :dose(setting) =>
      pump_table(plant, setting) + totals(plant, setting) + ph_table(plant, ratios, setting)
    :out_of_reach(lines) => refusal(plant, lines, "No setting {limits} reaches the target of:")
    :in_conflict(lines) =>
      refusal(plant, lines, "No setting {limits} reaches these targets together:")
  }
}

fn refusal(plant: Plant, lines: [Size], reason: Str) -> Text {
  var text = "No dose is recommended.\n{reason}\n"
  for line in lines.sorted() {
    text.add("  {plant.lines[line].name} (pH {plant.lines[line].target_ph})\n")
  }

  text
}

fn pump_table(plant: Plant, setting: Setting) -> Text {
  var rows: List<List<Text>> = [["Pump", "Steps", "Range", "Feed (g/h)"]]
  for at, amine in plant.amines {
    pump = amine.pump
    feed = Thousandths.units(setting[at] * pump.step_mg_per_h())
    rows.push([amine.name, "{setting[at]}", "{pump.min_steps}-{pump.max_steps}", plain(feed)])
  }

  unicode.format_table(rows, [:left, :right, :right, :right])
}

fn totals(plant: Plant, setting: Setting) -> Text {
  var cost = 0, feed_mg_per_h = 0
  for at, amine in plant.amines {
    cost += setting[at] * advice.step_cost(amine)
    feed_mg_per_h += setting[at] * amine.pump.step_mg_per_h()
  }

  dose = Thousandths.from_ratio(feed_mg_per_h * 1000, plant.steam_g_per_h(), :half_even)
    else panic("the dose is within the ceiling")
  "Dose: {plain(dose)} mg per kg of steam, with a ceiling of {plain(plant.ceiling_mg_per_kg)}\n"
    + "Cost: {(F64(cost) * 24.0 / 1.0e8).to_fixed(2)} a day\n\n"
}

fn ph_table(plant: Plant, ratios: Distribution, setting: Setting) -> Text {
  var rows: List<List<Text>> = [["Return line", "Target pH", "Predicted pH"]]
  for at, ph in advice.predict_ph(plant, ratios, setting, :least) {
    rows.push([plant.lines[at].name, "{plant.lines[at].target_ph}", ph.to_fixed(2)])
  }

  unicode.format_table(rows, [:left, :right, :right])
}

fn plain(number: Thousandths) -> Text { number.text().without_trailing_zeros() }
