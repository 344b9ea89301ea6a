// Amine that comes back with the condensate.
import tasks
import server/scenarios
import ../main {
  edit_file, edit_layout, expect_reading, readings, returning_advice, run_once, set_ceiling,
  start_advisor, with_plant,
}
import ../percent
import ../plant { StepSize }
import ../samples { returning }

const over_with_returns: Text =
  "No advice: with what returns, the pumps' lowest settings are already over the dosage ceiling"

test "with returns, a tighter ceiling changes the blend, and then leaves no dose" with scenarios {
  with_plant(:returning_example, () => {
    expect_reading(0, returning_advice)

    set_ceiling(6.2)
    expect_reading(0, """
      Pump             Steps  Range  Feed (g/h)  Returned (g/h)
      morpholine           3  0-100           6    8.543-14.173
      deae                13  0-100          26    21.46-29.968
      cyclohexylamine     18  0-100          27   14.052-17.917
      Dose: 2.95 mg per kg of steam
      With what returns: 5.153-6.053 mg per kg of steam, with a ceiling of 6.2
      Cost: 6.73 a day

      Return line  Target pH  Predicted pH
      header            8.50     8.50-8.66
      dryers            8.50     9.00-9.14
      heating           8.50     8.79-8.94
      tank farm         8.50     8.53-8.94

      """)

    set_ceiling(5.9)
    expect_reading(1, """
      No dose is recommended.
      No setting within the pumps' ranges and the dosage ceiling of 5.9 mg/kg reaches these targets together:
        header (pH 8.50)
        tank farm (pH 8.50)
      Targets are judged at the least return, and the ceiling at the most.

      """)
  })
}

test "a pump that's held above zero has its returns counted too" with scenarios {
  with_plant(:returning_example, () => {
    edit_layout((edit layout) => { layout.amines[0].pump.min_steps = 10 })
    expect_reading(0, """
      Pump             Steps   Range  Feed (g/h)  Returned (g/h)
      morpholine          10  10-100          20   28.477-47.243
      deae                 0   0-100           0               0
      cyclohexylamine     28   0-100          42   21.859-27.871
      Dose: 3.1 mg per kg of steam
      With what returns: 5.617-6.856 mg per kg of steam, with a ceiling of 15
      Cost: 7.13 a day

      Return line  Target pH  Predicted pH
      header            8.50     8.68-8.81
      dryers            8.50     8.93-9.07
      heating           8.50     8.73-8.88
      tank farm         8.50     8.54-8.88

      """)
  })
}

test "returns of zero give the plain advice, which may use all of the ceiling" with scenarios {
  with_plant(:returning_example, () => {
    edit_layout((edit layout) => {
      for edit line in layout.lines { line.returned_percent = returning(0, 0) }
    })

    set_ceiling(4.9)
    expect_reading(0, """
      Pump             Steps  Range  Feed (g/h)
      morpholine          16  0-100          32
      deae                 0  0-100           0
      cyclohexylamine     44  0-100          66
      Dose: 4.9 mg per kg of steam, with a ceiling of 4.9
      Cost: 11.25 a day

      Return line  Target pH  Predicted pH
      header            8.50          8.51
      dryers            8.50          8.89
      heating           8.50          8.58
      tank farm         8.50          8.54

      """)
  })
}

test "a closed loop is rejected by the first amine that nothing removes" with scenarios {
  with_plant(:returning_example, () => {
    edit_layout((edit layout) => {
      for edit line in layout.lines { line.returned_percent = returning(9000, 10_000) }
      layout.boiler.blowdown_kg_per_h = 0
      for edit amine in layout.amines[1..] { amine.deaerator_loss_percent = percent.zero }
    })

    expect_reading(2, """
      No advice: layout.json: nothing removes deae from the loop, so it would build up without limit

      """)
  })
}

test "a range runs from the least return to the most, unless its ends are alike" with scenarios {
  with_plant(:one_line, () => {
    expect_reading(0, """
      Pump        Steps  Range  Feed (g/h)  Returned (g/h)
      morpholine      5  0-100          10           15-40
      Dose: 1 mg per kg of steam
      With what returns: 2.5-5 mg per kg of steam, with a ceiling of 15
      Cost: 0.74 a day

      Return line  Target pH  Predicted pH
      main              8.50     8.53-8.85

      """)

    edit_layout((edit layout) => {
      layout.boiler.blowdown_kg_per_h = 800
      layout.amines[0].deaerator_loss_percent = percent.zero
      layout.lines[0].returned_percent = returning(10_000, 10_000)
    })

    expect_reading(0, """
      Pump        Steps  Range  Feed (g/h)  Returned (g/h)
      morpholine      1  0-100           2          29.762
      Dose: 0.2 mg per kg of steam
      With what returns: 3.176 mg per kg of steam, with a ceiling of 15
      Cost: 0.15 a day

      Return line  Target pH  Predicted pH
      main              8.50          8.62

      """)
  })
}

test "a refusal mentions the returns only if they vary" with scenarios {
  with_plant(:one_line, () => {
    refusal = """
      No dose is recommended.
      No setting within the pumps' ranges and the dosage ceiling of 2 mg/kg reaches the target of:
        main (pH 8.50)

      """
    set_ceiling(2)
    expect_reading(
      1,
      refusal + "Targets are judged at the least return, and the ceiling at the most.\n",
    )
    edit_layout((edit layout) => { layout.lines[0].returned_percent = returning(10_000, 10_000) })
    expect_reading(1, refusal)
  })
}

test "if the deaerator loses it all, the feed may use all of the ceiling" with scenarios {
  with_plant(:one_line, () => {
    edit_layout((edit layout) => {
      layout.amines[0].deaerator_loss_percent.basis_points = 10_000
    })

    set_ceiling(2.4)
    expect_reading(0, """
      Pump        Steps  Range  Feed (g/h)  Returned (g/h)
      morpholine     12  0-100          24               0
      Dose: 2.4 mg per kg of steam
      With what returns: 2.4 mg per kg of steam, with a ceiling of 2.4
      Cost: 1.79 a day

      Return line  Target pH  Predicted pH
      main              8.50          8.51

      """)
  })
}

// 1.5 times an odd feed returns, and 2.5 times it enters the boiler, so both figures are ties.
test "a tie in what returns is rounded to the even digit, as the dose is" with scenarios {
  (feed, returned, level): (StepSize, Str, Str) = each(
    (2.001, "3.002", "5.002"),
    (2.003, "3.004", "5.008"),
    (2.005, "3.008", "5.012"),
    (2.007, "3.01", "5.018"),
  )

  with_plant(:one_line, () => {
    edit_layout((edit layout) => {
      layout.amines[0].pump.step_g_per_h = feed
      layout.lines[0].condensate_kg_per_h = 1000
      layout.lines[0].returned_percent = returning(7500, 7500)
    })

    lines = run_once().stdout.lines().map(line => line.words().list().join(" "))
    expect lines[1] == "morpholine 1 0-100 {feed} {returned}"
    expect lines[3] == "With what returns: {level} mg per kg of steam, with a ceiling of 15"
  })
}

test "lowest settings that are over the ceiling reject the layout only by their feed"
    with scenarios {
  with_plant(:one_line, () => {
    edit_layout((edit layout) => { layout.amines[0].pump.min_steps = 14 })
    expect run_once().stdout.contains("With what returns: 7-14 mg")
    edit_layout((edit layout) => { layout.amines[0].pump.min_steps = 16 })
    expect_reading(2, "{over_with_returns}\n")
    edit_layout((edit layout) => { layout.amines[0].pump.min_steps = 75 })
    expect_reading(2, "{over_with_returns}\n")
    edit_layout((edit layout) => { layout.amines[0].pump.min_steps = 76 })
    expect_reading(
      2,
      "No advice: layout.json: the pumps' lowest settings are already over the dosage ceiling\n",
    )
  })
}

test "whether the lowest settings are over with what returns follows each reading's pressures"
    with scenarios {
  with_plant(:one_line, () => {
    edit_layout((edit layout) => {
      layout.boiler.blowdown_kg_per_h = 800
      layout.amines[0].pump.min_steps = 20
    })

    advisor = start_advisor()
    _ = tasks.sleep(1m)

    // At a lower pressure, more of the amine stays in the boiler's water and is blown down.
    edit_file("pressures.csv", "1480", "700")
    _ = tasks.sleep(5m)
    [first, second] = readings(advisor) else panic("there are two readings")
    expect first == over_with_returns
    expect second.contains("morpholine     20")
    advisor.signal(:term)
  })
}
