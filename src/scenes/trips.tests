// Whether the pumps are worth moving.
import tasks
import server/scenarios { write_file }
import ../main {
  contents, edit_layout, example_advice, expect_reading, readings, returning_advice, run_once,
  set_ceiling, set_min_saving, set_pumps, start_advisor, with_plant,
}
import ../plant { Amine, Hundredths }
import ../pumps { Steps }

fn leave(saving: Str) -> Text {
  "Leave the pumps as they are: moving them would save only {saving} a day.\n"
}

fn expect_ending(figure: Hundredths, now: [Steps], ending: Str) {
  set_min_saving(figure)
  set_pumps(now)
  expect_reading(0, "{example_advice}\n{ending}")
}

test "now_steps for only some pumps rejects the layout" with scenarios {
  with_plant(:example, () => {
    set_min_saving(0.25)
    set_pumps([16])
    expect_reading(2, "No advice: layout.json: the pump for deae has no now_steps\n")
  })
}

test "pumps that are at the recommended setting are already set" with scenarios {
  with_plant(:example, () => {
    expect_ending(each(0, 0.25), [16, 0, 44], "The pumps are already set this way.\n")
  })
}

// A step of morpholine costs 0.1488 a day, and five of deae cost just 1.02.
test "the saving is compared exactly, and only then rounded" with scenarios {
  with_plant(:example, () => {
    expect_ending(0.15, [17, 0, 44], leave("0.15"))
    expect_ending(0.14, [17, 0, 44], "Move morpholine from 17 to 16.\n")
    expect_ending(1.02, [16, 5, 44], "Move deae from 5 to 0.\n")
    expect_ending(1.03, [16, 5, 44], leave("1.02"))
  })
}

test "each pump that differs is moved, in the layout's order" with scenarios {
  with_plant(:example, () => {
    set_pumps([30, 10, 50])
    expect_reading(
      0,
      example_advice + """

        Move morpholine from 30 to 16.
        Move deae from 10 to 0.
        Move cyclohexylamine from 50 to 44.

        """,
    )
  })
}

test "with returns, another blend that costs a little more is left" with scenarios {
  with_plant(:returning_example, () => {
    set_min_saving(0.25)
    set_pumps([2, 21, 11])
    expect_reading(0, "{returning_advice}\n{leave("0.09")}")
  })
}

test "a figure alone adds no ending, and a refusal has none" with scenarios {
  with_plant(:example, () => {
    set_min_saving(0.25)
    expect_reading(0, example_advice)

    set_pumps([16, 0, 43])
    set_ceiling(4.899)
    expect_reading(1, """
      No dose is recommended.
      No setting within the pumps' ranges and the dosage ceiling of 4.899 mg/kg reaches these targets together:
        header (pH 8.50)
        tank farm (pH 8.50)

      """)
  })
}

test "a setting that leaves a line short is moved, whatever the figure" with scenarios {
  with_plant(:example, () => {
    expect_ending(each(0.25, 10_000), [16, 0, 43], """
      As set now, tank farm is at pH 8.43, under its target.
      Move cyclohexylamine from 43 to 44.

      """)
    expect_ending(10_000, [18, 0, 43], """
      As set now, tank farm is at pH 8.47, under its target.
      Move morpholine from 18 to 16.
      Move cyclohexylamine from 43 to 44.

      """)
  })
}

test "a line that's short by too little to print is still a reason to move" with scenarios {
  with_plant(:example, () => {
    expect_ending(5, [15, 0, 47], """
      As set now, header is at pH 8.50, under its target.
      Move morpholine from 15 to 16.
      Move cyclohexylamine from 47 to 44.

      """)
  })
}

test "a pump that's out of range is moved whatever the figure, but one at its end may be left"
    with scenarios {
  with_plant(:example, () => {
    expect_ending(each(0, 10_000), [101, 0, 44], """
      As set now, morpholine is outside its pump's range.
      Move morpholine from 101 to 16.

      """)
    expect_ending(10_000, [100, 0, 44], leave("12.50"))
  })
}

test "a setting that's over the ceiling only with the most return is moved" with scenarios {
  with_plant(:one_line, () => {
    set_min_saving(10_000)
    set_pumps([14])
    expect run_once().stdout.ends_with("\n\n{leave("1.34")}")
    set_pumps([16])
    expect run_once().stdout
      .ends_with("\n\nAs set now, the dose is over the ceiling.\nMove morpholine from 16 to 5.\n")
  })
}

test "a move gives every reason, with the ranges first and the targets last" with scenarios {
  with_plant(:returning_example, () => {
    edit_layout((edit layout) => {
      layout.amines[0].pump.max_steps = 40
      layout.amines[1].pump.min_steps = 2
    })

    set_pumps([50, 0, 0])
    set_min_saving(0.25)
    expect_reading(0, """
      Pump             Steps  Range  Feed (g/h)  Returned (g/h)
      morpholine           0   0-40           0               0
      deae                25  2-100          50   41.269-57.631
      cyclohexylamine      8  0-100          12     6.245-7.963
      Dose: 3.1 mg per kg of steam
      With what returns: 5.476-6.38 mg per kg of steam, with a ceiling of 15
      Cost: 6.71 a day

      Return line  Target pH  Predicted pH
      header            8.50     8.53-8.69
      dryers            8.50     9.08-9.22
      heating           8.50     8.99-9.12
      tank farm         8.50     8.55-8.98

      As set now, morpholine is outside its pump's range.
      As set now, deae is outside its pump's range.
      As set now, the dose is over the ceiling.
      As set now, tank farm is at pH 7.46, under its target.
      Move morpholine from 50 to 0.
      Move deae from 0 to 25.
      Move cyclohexylamine from 0 to 8.

      """)
  })
}

test "with a figure of 0, a setting that costs the same as the dose is moved" with scenarios {
  with_plant(:one_line, () => {
    edit_layout((edit layout) => {
      layout.amines.push(Amine { ..layout.amines[0], name: "twin" })
    })

    write_file("ratios/twin.ratios", contents("ratios/morpholine.ratios"))
    set_pumps([2, 3])
    expect run_once().stdout.contains("\n\nMove morpholine from 2 to ")

    set_min_saving(0.01)
    expect run_once().stdout.ends_with("\n\n{leave("0.00")}")
  })
}

test "each reading takes now_steps and the figure from the layout as it then is" with scenarios {
  with_plant(:example, () => {
    set_min_saving(0.25)
    set_pumps([17, 0, 44])
    advisor = start_advisor()
    _ = tasks.sleep(1m)
    set_min_saving(0.1)
    _ = tasks.sleep(5m)
    set_pumps([16, 0, 44])
    _ = tasks.sleep(5m)

    expect readings(advisor) == [
      "{example_advice}\n{leave("0.15").trim()}",
      "{example_advice}\nMove morpholine from 17 to 16.",
      "{example_advice}\nThe pumps are already set this way.",
    ]

    advisor.signal(:term)
  })
}
