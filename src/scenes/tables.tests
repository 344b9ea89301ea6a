// The ratio tables, and a C module that fails.
import sim
import tasks
import server/scenarios { CommandResult, write_file }
import ../main {
  contents, edit_file, edit_layout, expect_reading, readings, run_advisor, run_once, small_advice,
  start_advisor, with_plant,
}
import ../ratios { Bounds, Ratios }
import ../samples { pressures_csv }

const mild = Bounds { low_kpa: 100.0, high_kpa: 1100.0, least_ratio: 0.5, greatest_ratio: 1.5 }

test "a ratio is never guessed" with scenarios {
  with_plant(:small, () => {
    write_file("pressures.csv", pressures_csv.replace("700", "99.5"))
    expect_reading(
      2,
      "No advice: main is at 99.5 kPa, but the table for mild covers only 100 to 1100 kPa\n",
    )
    write_file("pressures.csv", pressures_csv.replace("main,700\n", ""))
    expect_reading(2, "No advice: pressures.csv: there's no pressure for main\n")
    write_file("pressures.csv", pressures_csv)
    edit_layout((edit layout) => { layout.amines[1].name = "new" })
    expect_reading(2, "No advice: there was no new.ratios when the tables were loaded\n")
  })
}

test "an amine whose table is missing gets no advice, even if the dose wouldn't use it"
    with scenarios {
  with_plant(:example, () => {
    scenarios.remove_file("ratios/deae.ratios")
    expect_reading(2, "No advice: there was no deae.ratios when the tables were loaded\n")
  })
}

test "the example's advice follows a table that's corrected or cut off" with scenarios {
  with_plant(:example, () => {
    edit_file("ratios/cyclohexylamine.ratios", "450    9.0", "450    5.0")
    expect run_once() == CommandResult {
      stdout: """
        Pump             Steps  Range  Feed (g/h)
        morpholine           1  0-100           2
        deae                41  0-100          82
        cyclohexylamine     17  0-100        25.5
        Dose: 5.475 mg per kg of steam, with a ceiling of 15
        Cost: 11.94 a day

        Return line  Target pH  Predicted pH
        header            8.50          8.50
        dryers            8.50          9.09
        heating           8.50          9.02
        tank farm         8.50          8.52

        """,
    }

    edit_file("ratios/cyclohexylamine.ratios", "5.0\n1500   16.0\n4200   10.0\n", "9.0\n")
    expect run_once() == CommandResult {
      exit_code: 2,
      stdout: "No advice: boiler is at 1480 kPa, but the table for cyclohexylamine covers only 100 to 450 kPa\n",
    }
  })
}

test "the advisor doesn't start on a damaged table" with scenarios {
  with_plant(:small, () => {
    write_file("ratios/a.ratios", "100 1\n")
    expect run_advisor() == CommandResult {
      exit_code: 2,
      stderr: "amine-advisor: ratios: a.ratios: a table needs at least two rows\n",
    }
  })
}

test "with --once, a damaged table that the layout doesn't use stops the start" with scenarios {
  with_plant(:example, () => {
    write_file("ratios/spare.ratios", "100 1.5\n450 2.0\n450 2.5\n")
    expect run_once() == CommandResult {
      exit_code: 2,
      stderr: "amine-advisor: ratios: spare.ratios: line 3: the pressure must be higher than the row before\n",
    }
  })
}

test "a damaged table is named at each reading until it's mended" with scenarios {
  for _ in 0..2 { Ratios.end_process.answer_next(:timed_out) }
  with_plant(:small, () => {
    path = "ratios/mild.ratios"
    whole = contents(path)
    advisor = start_advisor()
    _ = tasks.sleep(1m)
    write_file(path, "100 1\nhalf written\n")
    _ = tasks.sleep(10m)
    write_file(path, whole)
    _ = tasks.sleep(5m)

    advice = small_advice.trim()
    damage = "No advice: ratios: mild.ratios: line 2: expected a pressure and a ratio"
    expect readings(advisor) == [advice, damage, damage, advice]
    advisor.signal(:term)
  })

  expect Ratios.end_process.calls.size == 2
}

// A test can't outlive the C module's process, so that isn't really ended here. test/crash.sh does.
test "a wrong or late answer is dropped, and the module is ended and asked again" with scenarios {
  sim.allow_panics(1)
  Ratios.ratios.answer_next(each(:ok([1.0, -1.0]), :ok([1.0, 1.6]), :ok([]), :timed_out))
  Ratios.end_process.answer_next(:timed_out)
  with_plant(:small, () => {
    outcome = run_once()
    expect outcome.exit_code == 0 and outcome.stdout == small_advice
  })

  expect Ratios.end_process.calls.size == 1
}

test "the module is asked about each gauge, and not about a last line" with scenarios {
  with_plant(:small, () => expect_reading(0, small_advice))
  expect Ratios.ratios.calls.map(call => call.args.pressures) == [[1100.0, 700.0], [1100.0, 700.0]]
}

test "a module that keeps failing costs one reading, and the next one recovers" with scenarios {
  sim.allow_panics(3)
  for _ in 0..3 {
    Ratios.ratios.answer_next(:ok([0.0, 0.0]))
    Ratios.end_process.answer_next(:timed_out)
  }

  with_plant(:small, () => {
    advisor = start_advisor()
    _ = tasks.sleep(6m)
    expect readings(advisor) == [
      "No advice: the ratio module keeps failing, and standard error may say why",
      copy small_advice.trim(),
    ]

    advisor.signal(:term)
  })
}

test "a first load that keeps failing is left to the first reading" with scenarios {
  for _ in 0..3 {
    Ratios.load.answer_next(:timed_out)
    Ratios.end_process.answer_next(:timed_out)
  }

  with_plant(:small, () => expect_reading(0, small_advice))
  expect Ratios.end_process.calls.size == 3
}

test "a module that's wrong about a table's bounds is ended and asked again" with scenarios {
  wrong: Bounds? = each(
    Bounds { ..mild, low_kpa: 50.0 },
    Bounds { ..mild, high_kpa: 1000.0 },
    Bounds { ..mild, least_ratio: 0.4 },
    Bounds { ..mild, greatest_ratio: F64.infinity() },
    Bounds { ..mild, greatest_ratio: F64.infinity() - F64.infinity() },
    none,
  )

  Ratios.bounds.answer_next(:ok(wrong))
  Ratios.end_process.answer_next(:timed_out)
  with_plant(:small, () => {
    expect run_once() == CommandResult {
      exit_code: 0,
      stdout: small_advice,
      stderr: "the ratio module and the files disagree about the table for mild\n",
    }
  })

  expect Ratios.end_process.calls.size == 1
}

// The module's ratios are within its own bounds here, but not within the file's.
test "a module that always misreads a table gives no advice" with scenarios {
  for _ in 0..3 {
    Ratios.bounds.answer_next(:ok(mild))
    Ratios.end_process.answer_next(:timed_out)
  }

  with_plant(:small, () => {
    write_file("ratios/mild.ratios", "100 0.5\n1100 1\n")
    outcome = run_once()
    expect outcome.exit_code == 2
    expect outcome.stdout
      == "No advice: the ratio module keeps failing, and standard error may say why\n"
  })
}
