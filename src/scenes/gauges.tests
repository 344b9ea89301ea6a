// Pressures that are ignored, and ones that can't be right.
import tasks
import server/scenarios
import ../main {
  edit_file, edit_layout, example_advice, expect_reading, readings, run_once, start_advisor,
  with_plant,
}

fn too_high(line: Str, kpa: Str, upstream_kpa: Str, upstream: Str) -> Text {
  "No advice: pressures.csv: {line} is at {kpa} kPa, over 10% above the {upstream_kpa} kPa of {upstream}, which feeds it\n"
}

test "a last line's rows may give any pressure, be doubled or be missing" with scenarios {
  with_plant(:example, () => {
    edit_file("pressures.csv", "dryers,620\n", each("dryers,620\n", ""))
    edit_file("pressures.csv", "farm,170", each("farm,99", "farm,9000", "farm,99\ntank farm,BAD"))
    expect_reading(0, example_advice)
  })
}

test "a last line's row still has to be well formed" with scenarios {
  with_plant(:example, () => {
    edit_file("pressures.csv", "farm,170", each("farm", "farm,170,5", `farm,"170`))
    result = run_once()
    expect result.exit_code == 2 and result.stdout.starts_with("No advice: pressures.csv: ")
    expect result.stdout.contains("line 6")
  })
}

test "pressures that don't end with a newline get no advice, even in a last line's row"
    with scenarios {
  with_plant(:example, () => {
    edit_file("pressures.csv", "farm,170\n", "farm,170")
    expect_reading(
      2,
      "No advice: pressures.csv: it doesn't end with a newline, so it may be half written\n",
    )
  })
}

test "a line that's over 10% above what feeds it gets no advice" with scenarios {
  with_plant(:example, () => {
    edit_file("pressures.csv", "310", "3100")
    expect_reading(2, too_high("heating", "3100", "1400", "header"))
    edit_file("pressures.csv", "1480", "148")
    expect_reading(2, too_high("header", "1400", "148", "boiler"))
  })
}

test "a line that's exactly 10% above what feeds it gets its dose" with scenarios {
  with_plant(:example, () => {
    edit_file("pressures.csv", "310", "1540")
    expect_reading(0, """
      Pump             Steps  Range  Feed (g/h)
      morpholine           2  0-100           4
      deae                48  0-100          96
      cyclohexylamine      1  0-100         1.5
      Dose: 5.075 mg per kg of steam, with a ceiling of 15
      Cost: 10.29 a day

      Return line  Target pH  Predicted pH
      header            8.50          8.60
      dryers            8.50          8.89
      heating           8.50          8.51
      tank farm         8.50          8.51

      """)
  })
}

test "of the lines that are too high, the first in the layout is named" with scenarios {
  with_plant(:example, () => {
    edit_layout((edit layout) => { layout.lines.reverse() })
    edit_file("pressures.csv", "1400", "1628.5")
    edit_file("pressures.csv", "310", "9000.5")
    expect_reading(2, too_high("heating", "9000.5", "1628.5", "header"))
  })
}

test "a line that's too high comes after the rows' other faults, and before the tables'"
    with scenarios {
  with_plant(:example, () => {
    advisor = start_advisor()
    _ = tasks.sleep(1m)
    edit_file("ratios/deae.ratios", "450", "oops")
    edit_file("pressures.csv", "1400", "14000")
    _ = tasks.sleep(5m)
    edit_file("pressures.csv", "310", "BAD")
    _ = tasks.sleep(5m)

    expect readings(advisor) == [
      copy example_advice.trim(),
      copy too_high("header", "14000", "1480", "boiler").trim(),
      "No advice: pressures.csv: the pressure for heating isn't a positive number",
    ]

    advisor.signal(:term)
  })
}
