import ./samples { layout_json, returning, small_plant }

fn complaint(from: Str, to: Str) -> Text {
  _ = Plant.parse(layout_json.replace(from, to)) catch e { return "{e}" }
  "accepted"
}

test "the ceiling is for each kilogram of steam" {
  plant = small_plant()
  expect plant.steam_g_per_h() == 10_000_000
  expect plant.ceiling_mg_per_h() == 200_000
  expect plant.tree.upstream == [1, none]
}

test "a layout that isn't a tree is rejected" {
  expect complaint(`"upstream": "boiler"`, `"upstream": "far"`)
    == "line far is in a cycle: far <- main <- far"
  expect complaint(`"upstream": "main", `, "") == "line far is stranded: it has no upstream line"
}

test "a line whose upstream is left blank is stranded" {
  expect complaint(`"upstream": "main"`, each(`"upstream": ""`, `"upstream": " "`))
    == "line far is stranded: it has no upstream line"
}

test "whatever a stranded line's upstream says, the line is named in text that's safe to print" (
  upstream: Text,
) {
  if upstream is "boiler" | "main" | "far" { return }
  message = complaint(`"upstream": "main"`, `"upstream": ` + json.encode(upstream))
  expect message.starts_with("line far is stranded: ")
  expect not message.chars.any(c => c.is_unsafe_to_print())
}

test "a value that's out of range is rejected, with its place" {
  expect complaint(`"target_ph": 8.8`, `"target_ph": 88`).contains("lines[0].target_ph")
  expect complaint("4000", "0").contains("condensate_kg_per_h must be above 0")
  expect complaint(`"min_steps": 1`, `"min_steps": 61`).contains("min_steps is above max_steps")
  expect complaint(`"max_steps": 40`, `"max_steps": 40.5`).contains("amines[0].pump.max_steps")
  expect complaint(`"step_g_per_h": 5`, `"step_g_per_h": 0`).contains("amines[0].pump.step_g_per_h")
  expect complaint("9.5", `"NaN"`).contains("pka")
  expect complaint(`"far"`, `"f\u001bar"`).contains("must be printable")
}

test "a name with a space at either end is rejected, since its row of pressures would be trimmed" {
  expect complaint(`"far"`, each(`"far "`, `" far"`))
    == `"lines[0].name": can't begin or end with a space`
}

test "a misspelled field isn't skipped" {
  expect complaint("min_steps", "minimum")
    == `"amines[1].pump": line 8: the name at column 36 isn't allowed here`
}

test "the pumps have to be able to stay within the ceiling" {
  expect complaint(`"ceiling_mg_per_kg": 20`, `"ceiling_mg_per_kg": 0.25`) == "accepted"
  expect complaint(`"ceiling_mg_per_kg": 20`, `"ceiling_mg_per_kg": 0.249`)
    == "the pumps' lowest settings are already over the dosage ceiling"
}

test "there are lines, and one to eight different amines" {
  layout = json.decode<Layout>(layout_json)
  expect Plant.of(Layout { ..layout, lines: [] }) fails Fault.no_lines
  amines = List.filled_by(each(0, 9), i => Amine { ..layout.amines[0], name: "amine {i}" })
  expect Plant.of(Layout { ..layout, amines }) fails Fault.amine_count
  expect complaint(`"volatile"`, `"mild"`) == "the amine mild is listed twice"
}

fn with_returns(value: Str) -> Text {
  complaint(`"target_ph": 8.8`, `"target_ph": 8.8, "returned_percent": ` + value)
}

fn with_loss(value: Str) -> Text {
  complaint(`"pka": 9.5`, `"pka": 9.5, "deaerator_loss_percent": ` + value)
}

test "a percentage is 0 to 100, with up to two decimal places" {
  good = each("0", "0.01", "99.99", "100", " 7e1 ")
  expect with_loss(good) == "accepted"
  expect with_returns(`{"min": N, "max": N}`.replace("N", good)) == "accepted"

  bad = each("-0.01", "100.01", "70.001", `"70"`, ` "70"`, "null", "true", "[70]")
  expect with_loss(bad).contains("amines[0].deaerator_loss_percent")
  expect with_returns(`{"min": N, "max": 100}`.replace("N", bad)).contains("returned_percent.min")
  expect with_returns(`{"min": 0, "max": N}`.replace("N", bad)).contains("returned_percent.max")
}

test "a line's returns have both ends, in order, and nothing else" {
  expect with_returns(`{"min": 70.01, "max": 70}`)
    == `"lines[0].returned_percent": min is above max`
  bad = each(
    `{"min": 70}`,
    `{"max": 85}`,
    `{}`,
    `{"min": 70, "max": 85, "usual": 80}`,
    "80",
    "[70, 85]",
    "null",
  )

  expect with_returns(bad).contains("lines[0].returned_percent")
}

test "an amine with no way out of the loop is named, after the layout's other faults" {
  sample = json.decode<Layout>(layout_json)
  boiler = Boiler { ..sample.boiler, blowdown_kg_per_h: 0 }
  lines = sample.lines.map(line => Line { ..line, returned_percent: returning(0, 10_000) })
  var layout = Layout { ..sample, boiler, lines }
  expect Plant.of(layout) fails Fault.no_way_out("mild")
  expect Plant.of(Layout { ..layout, ceiling_mg_per_kg: 0 }) fails Fault.lowest_dose_over_ceiling

  layout.amines[0].deaerator_loss_percent.basis_points = 1
  expect Plant.of(layout) fails Fault.no_way_out("volatile")

  // The smallest way out is enough.
  match each("blowdown", "drain", "deaerator") {
    "blowdown" => layout.boiler.blowdown_kg_per_h = 0.001
    "drain" => layout.lines[1].returned_percent.max.basis_points = 9999
    else => layout.amines[1].deaerator_loss_percent.basis_points = 1
  }

  _ = Plant.of(layout)
}

fn with_now_steps(value: Str) -> Text {
  complaint(`"max_steps"`, `"now_steps": ` + value + `, "max_steps"`)
}

test "now_steps is a whole number from 0 to 100,000, whatever the pump's range" {
  expect with_now_steps(each("0", "16", "100000")) == "accepted"

  bad = each("-1", "100001", "16.5", `"16"`, "null", "true", "[16]")
  expect with_now_steps(bad).contains("amines[0].pump.now_steps")
}

fn layout_with_min_saving(value: Str) -> Text {
  layout_json.replace(`"amines"`, `"min_saving_per_day": ` + value + `, "amines"`)
}

test "min_saving_per_day is 0 to 10,000, with up to two decimal places, and 0 if left out" {
  expect small_plant().min_saving_per_day.cents == 0
  (good, cents) = each(("0", 0), ("0.01", 1), ("1.5", 150), ("10000", 1_000_000))
  expect Plant.parse(layout_with_min_saving(good)).min_saving_per_day.cents == cents

  bad = each("-0.01", "10000.01", "0.125", "1e30", `"0.25"`, "null", "true", "[1]")
  expect Plant.parse(layout_with_min_saving(bad)) fails json.Error {
    path: "min_saving_per_day",
    ..,
  }
}

test "the first pump without now_steps is named if another has it, after all other faults" {
  var layout = json.decode<Layout>(layout_json)
  layout.amines.push(Amine { ..layout.amines[0], name: "spare" })
  (given, named) = each((0, "volatile"), (1, "mild"), (2, "mild"))
  layout.amines[given].pump.now_steps = 0
  expect Plant.of(layout) fails Fault.no_now_steps(named)

  boiler = Boiler { ..layout.boiler, blowdown_kg_per_h: 0 }
  lines = layout.lines.map(line => Line { ..line, returned_percent: returning(0, 10_000) })
  expect Plant.of(Layout { ..layout, boiler, lines }) fails Fault.no_way_out("mild")
}

test "the present setting is kept apart from the amines, in their order" {
  expect small_plant().now is none

  var layout = json.decode<Layout>(layout_json)
  layout.amines[0].pump.now_steps = 41
  layout.amines[1].pump.now_steps = 0
  plant = Plant.of(layout)
  expect plant.now == [41, 0, 0, 0, 0, 0, 0, 0]
  expect plant.amines == small_plant().amines
}
