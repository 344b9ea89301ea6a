// A dose, a refusal, and a layout that gets neither.
import server/scenarios { write_file }
import ../main {
  contents, edit_layout, expect_reading, run_once, set_ceiling, set_upstream, small_advice,
  with_plant,
}
import ../plant { Amine, Price, Pump, StepSize }

test "the advice gives each pump's steps and each line's pH" with scenarios {
  with_plant(:small, () => expect_reading(0, small_advice))
}

test "a line that's out of reach is named, and no pump is given a setting" with scenarios {
  with_plant(:small, () => {
    set_ceiling(3)
    expect_reading(1, """
      No dose is recommended.
      No setting within the pumps' ranges and the dosage ceiling of 3 mg/kg reaches the target of:
        far (pH 8.80)

      """)
  })
}

test "every line that the pumps are too small for is named" with scenarios {
  with_plant(:example, () => {
    edit_layout((edit layout) => {
      for at, steps in [20, 5, 10] { layout.amines[at].pump.max_steps = steps }
    })

    expect_reading(1, """
      No dose is recommended.
      No setting within the pumps' ranges and the dosage ceiling of 15 mg/kg reaches the target of:
        dryers (pH 8.50)
        heating (pH 8.50)
        tank farm (pH 8.50)

      """)
  })
}

test "lines that can't be reached together are all named" with scenarios {
  with_plant(:small, () => {
    set_ceiling(4.75)
    edit_layout((edit layout) => { layout.lines[1].target_ph = 9.2 })
    expect_reading(1, """
      No dose is recommended.
      No setting within the pumps' ranges and the dosage ceiling of 4.75 mg/kg reaches these targets together:
        far (pH 8.80)
        main (pH 9.20)

      """)
  })
}

test "a layout that isn't a tree is rejected by its line's name" with scenarios {
  with_plant(:small, () => {
    set_upstream("main", "far")
    expect_reading(2, "No advice: layout.json: line far is in a cycle: far <- main <- far\n")
    set_upstream("main", "yard")
    expect_reading(
      2,
      "No advice: layout.json: line main is stranded: its upstream line yard isn't in the layout\n",
    )
  })
}

test "a cycle is named by its first line in the layout, and not by one that it feeds"
    with scenarios {
  with_plant(:example, () => {
    set_upstream("header", "tank farm")
    edit_layout((edit layout) => {
      header = layout.lines.remove(0)
      layout.lines.insert(2, header)
    })

    expect_reading(2, """
      No advice: layout.json: line heating is in a cycle: heating <- header <- tank farm <- heating

      """)
  })
}

test "the pumps' lowest settings count together against the ceiling" with scenarios {
  with_plant(:example, () => {
    edit_layout((edit layout) => {
      for at, steps in [100, 46, 6] { layout.amines[at].pump.min_steps = steps }
    })

    expect_reading(
      2,
      "No advice: layout.json: the pumps' lowest settings are already over the dosage ceiling\n",
    )
  })
}

test "four pumps for one amine get the cheapest dose" with scenarios {
  with_plant(:example, () => {
    edit_layout((edit layout) => {
      deae = copy layout.amines[1]
      layout.amines.clear()
      for (name, cents, mg) in [("a", 420, 33), ("b", 420, 15), ("c", 430, 70), ("d", 421, 62)] {
        pump = Pump { step_g_per_h: StepSize.units(mg), max_steps: 5000 }
        layout.amines.push(Amine { ..deae, name, price_per_kg: Price.units(cents), pump })
        write_file("ratios/{name}.ratios", contents("ratios/deae.ratios"))
      }
    })

    expect run_once().stdout.contains("Cost: 12.28 a day")

    // This leaves just one setting at that cost.
    edit_layout((edit layout) => { layout.amines[0].pump.max_steps = 1420 })
    expect_reading(0, """
      Pump  Steps   Range  Feed (g/h)
      a      1417  0-1420      46.761
      b      4995  0-5000      74.925
      c         0  0-5000           0
      d         2  0-5000       0.124
      Dose: 6.09 mg per kg of steam, with a ceiling of 15
      Cost: 12.28 a day

      Return line  Target pH  Predicted pH
      header            8.50          8.74
      dryers            8.50          9.13
      heating           8.50          9.12
      tank farm         8.50          8.50

      """)
  })
}

test "six different amines on five lines get the cheapest dose" with scenarios {
  with_plant(:six_amines, () => {
    expect_reading(0, """
      Pump  Steps     Range  Feed (g/h)
      a         0    0-1000           0
      b         0      0-10           0
      c     19300  0-100000        38.6
      d       115    0-1000      61.065
      e     45351  0-100000      45.351
      f         0      0-10           0
      Dose: 5 mg per kg of steam, with a ceiling of 5
      Cost: 11.92 a day

      Return line  Target pH  Predicted pH
      p                 8.80          8.80
      q                 8.80          8.80
      r                 8.80          9.68
      s                 8.80          9.67
      t                 8.80          9.16

      """)
  })
}
