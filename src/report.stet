// Words the advice for the operator.

import unicode
import ./cost
import ./forecast
import ./plant { Extreme, Plant, Thousandths }
import ./pumps { Setting }
import ./steam { Distribution }
import ./trip { Reasons, Trip }
import ./verdict { Verdict }

pub fn describe(plant: Plant, ratios: Distribution, verdict: Verdict) -> Text {
  limits =
    "within the pumps' ranges and the dosage ceiling of {plain(plant.ceiling_mg_per_kg)} mg/kg"
  match verdict {
    :dose(setting) => pump_table(plant, ratios, setting)
      + totals(plant, ratios, setting)
      + ph_table(plant, ratios, setting)
      + ending(plant, ratios, setting)
    :out_of_reach(lines) => refusal(plant, lines, "No setting {limits} reaches the target of:")
    :in_conflict(lines) =>
      refusal(plant, lines, "No setting {limits} reaches these targets together:")
  }
}

fn refusal(plant: Plant, lines: [Size], reason: Str) -> Text {
  var text = "No dose is recommended.\n{reason}\n"
  for line in lines.sorted() {
    text.add("  {plant.lines[line].name} (pH {plant.lines[line].target_ph})\n")
  }

  if plant.has_varying_returns() {
    text.add("Targets are judged at the least return, and the ceiling at the most.\n")
  }

  text
}

fn pump_table(plant: Plant, ratios: Distribution, setting: Setting) -> Text {
  var rows: List<List<Text>> = [["Pump", "Steps", "Range", "Feed (g/h)"]]
  for at, amine in plant.amines {
    pump = amine.pump
    feed = Thousandths.units(setting[at] * pump.step_mg_per_h())
    rows.push([amine.name, "{setting[at]}", "{pump.min_steps}-{pump.max_steps}", plain(feed)])
  }

  if plant.has_returns() {
    least = forecast.returned_mg_per_h(plant, ratios, setting, :least)
    most = forecast.returned_mg_per_h(plant, ratios, setting, :most)
    rows[0].push("Returned (g/h)")
    for at in 0..plant.amines.size {
      rows[at + 1].push(span(rounded(least.parts[at]), rounded(most.parts[at])))
    }
  }

  unicode.format_table(rows, [:left, :right, :right, :right, :right])
}

fn totals(plant: Plant, ratios: Distribution, setting: Setting) -> Text {
  var feed_mg_per_h = 0
  for at, amine in plant.amines { feed_mg_per_h += setting[at] * amine.pump.step_mg_per_h() }
  dose = Thousandths.from_ratio(feed_mg_per_h * 1000, plant.steam_g_per_h(), :half_even)
    else panic("the dose is within the ceiling")
  var text = "Dose: {plain(dose)} mg per kg of steam"
  if plant.has_returns() {
    levels = span(level(plant, ratios, setting, :least), level(plant, ratios, setting, :most))
    text.add("\nWith what returns: {levels} mg per kg of steam")
  }

  text.add(", with a ceiling of {plain(plant.ceiling_mg_per_kg)}\n")
  text + "Cost: {a_day(cost.of(plant, setting))}\n\n"
}

fn a_day(hourly_cost: Int) -> Text { "{cost.per_day(hourly_cost).to_fixed(2)} a day" }

// All that enters the boiler, in mg for each kilogram of steam.
fn level(plant: Plant, ratios: Distribution, setting: Setting, extreme: Extreme) -> Text {
  mg_per_h = forecast.entering_mg_per_h(plant, ratios, setting, extreme).total()
  rounded(mg_per_h * 1.0e6 / F64(plant.steam_g_per_h()))
}

fn ph_table(plant: Plant, ratios: Distribution, setting: Setting) -> Text {
  var rows: List<List<Text>> = [["Return line", "Target pH", "Predicted pH"]]
  least = forecast.ph(plant, ratios, setting, :least)
  most = if plant.has_varying_returns() {
    forecast.ph(plant, ratios, setting, :most)
  } else {
    copy least
  }

  for at, line in plant.lines {
    rows.push([line.name, "{line.target_ph}", span(least[at].to_fixed(2), most[at].to_fixed(2))])
  }

  unicode.format_table(rows, [:left, :right, :right])
}

// Says whether to move the pumps, if the layout says where they are.
fn ending(plant: Plant, ratios: Distribution, dose: Setting) -> Text {
  now = plant.now else return ""
  match Trip.judge(plant, ratios, now, dose) {
    :already_set => "\nThe pumps are already set this way.\n"
    :not_worth_it(saving) =>
      "\nLeave the pumps as they are: moving them would save only {a_day(saving)}.\n"
    :needed(reasons) => {
      var text = "\n" + reason_lines(plant, ratios, now, reasons)
      for at, amine in plant.amines {
        if now[at] != dose[at] {
          text.add("Move {amine.name} from {now[at]} to {dose[at]}.\n")
        }
      }

      text
    }
  }
}

fn reason_lines(plant: Plant, ratios: Distribution, now: Setting, reasons: Reasons) -> Text {
  var text = ""
  for pump in reasons.out_of_range {
    text.add("As set now, {plant.amines[pump].name} is outside its pump's range.\n")
  }

  if reasons.is_over_ceiling { text.add("As set now, the dose is over the ceiling.\n") }
  if reasons.under_target.is_empty() { return text }

  ph = forecast.ph(plant, ratios, now, :least)
  for line in reasons.under_target {
    name = plant.lines[line].name
    text.add("As set now, {name} is at pH {ph[line].to_fixed(2)}, under its target.\n")
  }

  text
}

fn span(least: Str, most: Str) -> Text {
  if least == most { least } else { "{least}-{most}" }
}

// Rounds a number of thousandths as the dose is rounded, with a tie going to the even one. Round
// figures in a layout often give a tie, which a float can miss by its last few digits.
fn rounded(thousandths: F64) -> Text {
  tie = thousandths.floor() + 0.5
  meant = if (thousandths - tie).abs() <= min(1.0e-13 * tie, 1.0e-3) { tie } else { thousandths }
  plain(Thousandths.units(meant.round_half_even().to_int() else panic("it's within the ceiling")))
}

fn plain(number: Thousandths) -> Text { number.text().without_trailing_zeros() }
