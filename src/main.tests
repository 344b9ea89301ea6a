// These tests run the real main on a simulated machine, with the real C module.
import json
import sim
import tasks
import server/scenarios { CommandResult, HostProcess, run_command, start_command, write_file }
import ./percent
import ./plant { Amine, Concentration, Hundredths, Layout, Price, Pump, StepSize, Steps }
import ./ratios { Bounds, Ratios }
import ./samples { layout_json, pressures_csv, returning }

const small_tables = embed "../testdata/ratios/"
const example_files = embed "../example/"
const one_line_files = embed "../testdata/one_line/"
const six_amines_files = embed "../testdata/six_amines/"

type Sample =
  | small              // the plant in samples.tests
  | example            // the one in example/, with deae a little dearer
  | returning_example  // the same, with the layout that has returns
  | one_line           // a loop of one line and one amine, in testdata/one_line
  | six_amines         // a plant that's hard to search, in testdata/six_amines

// Runs the scene on a machine that has the plant's layout.json, pressures.csv and ratios/.
fn with_plant(sample: Sample, scene: fn()) {
  scenarios.run(main, autostart: false, () => {
    match sample {
      :small => {
        write_file("layout.json", layout_json)
        write_file("pressures.csv", pressures_csv)
        for (name, text) in small_tables { write_file("ratios/{name}", text) }
      }
      :example => write_example("layout.json")
      :returning_example => write_example("layout_with_returns.json")
      :one_line => for (path, text) in one_line_files { write_file(path, text) }
      :six_amines => for (path, text) in six_amines_files { write_file(path, text) }
    }

    scene()
  })
}

fn write_example(layout_name: Str) {
  for (path, text) in example_files { write_file(path, text) }
  write_file("layout.json", contents(layout_name))
  edit_layout((edit layout) => { layout.amines[1].price_per_kg = 4.25 })
}

fn contents(path: Str) -> Text { scenarios.read_file(path) else panic("the file is there") }

fn edit_layout(change: fn(edit Layout)) {
  var layout = json.decode<Layout>(contents("layout.json"))
  change(edit layout)
  write_file("layout.json", json.encode(layout))
}

fn set_ceiling(mg_per_kg: Concentration) {
  edit_layout((edit layout) => { layout.ceiling_mg_per_kg = mg_per_kg })
}

fn set_upstream(line: Str, upstream: Text?) {
  edit_layout((edit layout) => {
    at = layout.lines.find_where(other => other.name == line) else panic("the line is there")
    layout.lines[at].upstream = upstream
  })
}

// Gives the first pumps a now_steps each.
fn set_pumps(now: [Steps]) {
  edit_layout((edit layout) => {
    for at, steps in now { layout.amines[at].pump.now_steps = steps }
  })
}

fn set_min_saving(a_day: Hundredths) {
  edit_layout((edit layout) => { layout.min_saving_per_day.cents = a_day.units })
}

// For the pressures and the tables, which a test may have to damage.
fn edit_file(path: Str, from: Str, to: Str) {
  text = contents(path)
  expect text.contains(from)
  write_file(path, text.replace(from, to))
}

fn command_line(options: Str) -> Text {
  "--layout layout.json --pressures pressures.csv --tables ratios {options}"
}

fn run_advisor(options: Str = "") -> CommandResult { run_command(command_line(options)) }

fn run_once(options: Str = "") -> CommandResult { run_advisor("--once {options}") }

fn expect_reading(exit_code: Int, text: Str) {
  expect run_once() == CommandResult { exit_code, stdout: text }
}

fn start_advisor(options: Str = "") -> HostProcess { start_command(command_line(options)) }

// The text below each heading that a running advisor has printed.
fn readings(advisor: HostProcess) -> List<Text> {
  advisor.stdout().split_text(" ==\n").list()[1..].map(part => copy part.cut_text("\n== ").0.trim())
}

fn last_reading(advisor: HostProcess) -> Text? { readings(advisor).last() }

// These figures were checked by hand.
const small_advice: Text = """
  Pump      Steps  Range  Feed (g/h)
  mild         10   0-40          50
  volatile      1   1-60         2.5
  Dose: 5.25 mg per kg of steam, with a ceiling of 20
  Cost: 2.79 a day

  Return line  Target pH  Predicted pH
  far               8.80          8.86
  main              8.50          9.30

  """

test "the advice gives each pump's steps and each line's pH" with scenarios {
  with_plant(:small, () => expect_reading(0, small_advice))
}

test "a line that's out of reach is named, and no pump is given a setting" with scenarios {
  with_plant(:small, () => {
    set_ceiling(3)
    expect_reading(1, """
      No dose is recommended.
      No setting within the pumps' ranges and the dosage ceiling of 3 mg/kg reaches the target of:
        far (pH 8.80)

      """)
  })
}

test "lines that can't be reached together are all named" with scenarios {
  with_plant(:small, () => {
    set_ceiling(4.75)
    edit_layout((edit layout) => { layout.lines[1].target_ph = 9.2 })
    expect_reading(1, """
      No dose is recommended.
      No setting within the pumps' ranges and the dosage ceiling of 4.75 mg/kg reaches these targets together:
        far (pH 8.80)
        main (pH 9.20)

      """)
  })
}

test "a layout that isn't a tree is rejected by its line's name" with scenarios {
  with_plant(:small, () => {
    set_upstream("main", "far")
    expect_reading(2, "No advice: layout.json: line far is in a cycle: far <- main <- far\n")
    set_upstream("main", "yard")
    expect_reading(
      2,
      "No advice: layout.json: line main is stranded: its upstream line yard isn't in the layout\n",
    )
  })
}

test "a ratio is never guessed" with scenarios {
  with_plant(:small, () => {
    write_file("pressures.csv", pressures_csv.replace("700", "99.5"))
    expect_reading(
      2,
      "No advice: main is at 99.5 kPa, but the table for mild covers only 100 to 1100 kPa\n",
    )
    write_file("pressures.csv", pressures_csv.replace("main,700\n", ""))
    expect_reading(2, "No advice: pressures.csv: there's no pressure for main\n")
    write_file("pressures.csv", pressures_csv)
    edit_layout((edit layout) => { layout.amines[1].name = "new" })
    expect_reading(2, "No advice: there was no new.ratios when the tables were loaded\n")
  })
}

test "the advisor doesn't start on a damaged table" with scenarios {
  with_plant(:small, () => {
    write_file("ratios/a.ratios", "100 1\n")
    expect run_advisor() == CommandResult {
      exit_code: 2,
      stderr: "amine-advisor: ratios: a.ratios: a table needs at least two rows\n",
    }
  })
}

test "each reading sees the files as they are then, and a bad one doesn't end the run"
    with scenarios {
  with_plant(:small, () => {
    advisor = start_advisor()
    _ = tasks.sleep(1m)
    set_upstream("main", "main")
    _ = tasks.sleep(5m)
    set_upstream("main", "boiler")
    edit_file("pressures.csv", "700", "100")
    _ = tasks.sleep(5m)

    [first, second, third] = readings(advisor) else panic("there are three readings")
    expect first == small_advice.trim()
    expect second == "No advice: layout.json: line main is in a cycle: main <- main"
    expect third.contains("mild         18")  // At 100 kPa, less of it gets past main.
    expect advisor.stdout().lines().filter(line => line.starts_with("==")) == [
      "== 2027-03-01T09:00:00Z, with pressures written at 2027-03-01T08:59:59Z ==",
      "== 2027-03-01T09:05:00Z, with pressures written at 2027-03-01T08:59:59Z ==",
      "== 2027-03-01T09:10:00Z, with pressures written at 2027-03-01T09:05:59Z ==",
    ]
    expect advisor.exit_code() is none
    advisor.signal(:term)
  })
}

test "the time between readings can be set, but not to nothing" with scenarios {
  with_plant(:small, () => {
    expect run_advisor("--every 0s").exit_code == 2
    advisor = start_advisor("--every 12h --max-age 1000h")
    _ = tasks.sleep(24h * 21 - 1m)
    expect readings(advisor) == List.filled(42, copy small_advice.trim())
    advisor.close_output()
    expect advisor.wait_for_exit(1h) == 3
  })
}

// A test can't outlive the C module's process, so that isn't really ended here. test/crash.sh does.
test "a wrong or late answer is dropped, and the module is ended and asked again" with scenarios {
  sim.allow_panics(1)
  Ratios.ratios.answer_next(each(:ok([1.0, 1.0, -1.0]), :ok([1.0, 1.6, 1.0]), :ok([]), :timed_out))
  Ratios.end_process.answer_next(:timed_out)
  with_plant(:small, () => {
    outcome = run_once()
    expect outcome.exit_code == 0 and outcome.stdout == small_advice
  })

  expect Ratios.end_process.calls.size == 1
}

test "a module that keeps failing costs one reading, and the next one recovers" with scenarios {
  sim.allow_panics(3)
  for _ in 0..3 {
    Ratios.ratios.answer_next(:ok([0.0, 0.0, 0.0]))
    Ratios.end_process.answer_next(:timed_out)
  }

  with_plant(:small, () => {
    advisor = start_advisor()
    _ = tasks.sleep(6m)
    expect readings(advisor) == [
      "No advice: the ratio module keeps failing, and standard error may say why",
      copy small_advice.trim(),
    ]

    advisor.signal(:term)
  })
}

test "a first load that keeps failing is left to the first reading" with scenarios {
  for _ in 0..3 {
    Ratios.load.answer_next(:timed_out)
    Ratios.end_process.answer_next(:timed_out)
  }

  with_plant(:small, () => expect_reading(0, small_advice))
  expect Ratios.end_process.calls.size == 3
}

const mild = Bounds { low_kpa: 100.0, high_kpa: 1100.0, least_ratio: 0.5, greatest_ratio: 1.5 }

test "a module that's wrong about a table's bounds is ended and asked again" with scenarios {
  wrong: Bounds? = each(
    Bounds { ..mild, low_kpa: 50.0 },
    Bounds { ..mild, high_kpa: 1000.0 },
    Bounds { ..mild, least_ratio: 0.4 },
    Bounds { ..mild, greatest_ratio: F64.infinity() },
    Bounds { ..mild, greatest_ratio: F64.infinity() - F64.infinity() },
    none,
  )

  Ratios.bounds.answer_next(:ok(wrong))
  Ratios.end_process.answer_next(:timed_out)
  with_plant(:small, () => {
    expect run_once() == CommandResult {
      exit_code: 0,
      stdout: small_advice,
      stderr: "the ratio module and the files disagree about the table for mild\n",
    }
  })

  expect Ratios.end_process.calls.size == 1
}

// The module's ratios are within its own bounds here, but not within the file's.
test "a module that always misreads a table gives no advice" with scenarios {
  for _ in 0..3 {
    Ratios.bounds.answer_next(:ok(mild))
    Ratios.end_process.answer_next(:timed_out)
  }

  with_plant(:small, () => {
    write_file("ratios/mild.ratios", "100 0.5\n1100 1\n")
    outcome = run_once()
    expect outcome.exit_code == 2
    expect outcome.stdout
      == "No advice: the ratio module keeps failing, and standard error may say why\n"
  })
}

test "a damaged table is named at each reading until it's mended" with scenarios {
  for _ in 0..2 { Ratios.end_process.answer_next(:timed_out) }
  with_plant(:small, () => {
    path = "ratios/mild.ratios"
    whole = contents(path)
    advisor = start_advisor()
    _ = tasks.sleep(1m)
    write_file(path, "100 1\nhalf written\n")
    _ = tasks.sleep(10m)
    write_file(path, whole)
    _ = tasks.sleep(5m)

    advice = small_advice.trim()
    damage = "No advice: ratios: mild.ratios: line 2: expected a pressure and a ratio"
    expect readings(advisor) == [advice, damage, damage, advice]
    advisor.signal(:term)
  })

  expect Ratios.end_process.calls.size == 2
}

// What can hang, and how long a reading may take to give up on it.
table Share | path: Str            | limit: Duration | subject: Str {
  layout    | "layout.json"        | 32s             | "layout.json"
  pressures | "pressures.csv"      | 32s             | "pressures.csv"
  folder    | "ratios"             | 3m              | "ratios"
  one_table | "ratios/mild.ratios" | 3m              | "ratios: mild.ratios"
}

fn Share.complaint(self) -> Text {
  "No advice: {@subject}: it couldn't be read within 30 seconds"
}

type Outage { share: Share, readings: Int } where 1 <= readings <= 4
type Outages = List<Outage> where it.size <= 5

test "whatever hangs, each reading ends in time, and the advice comes back" (outages: Outages)
    with scenarios {
  with_plant(:small, () => {
    advisor = start_advisor()
    _ = tasks.sleep(4m)
    for outage in outages {
      scenarios.set_disk_fault(:stalled(outage.share.path))
      for _ in 0..outage.readings {
        _ = tasks.sleep(1m + outage.share.limit)
        expect last_reading(advisor) == outage.share.complaint()
        _ = tasks.sleep(4m - outage.share.limit)
      }

      scenarios.set_disk_fault(:ok)
      write_file("pressures.csv", pressures_csv)
      _ = tasks.sleep(5m)
      expect last_reading(advisor) == small_advice.trim()
    }

    expect readings(advisor).size == 1 + outages.sum(outage => outage.readings + 1)
    advisor.signal(:term)
  })
}

test "with --once, whatever hangs ends in no advice" with scenarios {
  share = each(Share.all)
  with_plant(:small, () => {
    scenarios.set_disk_fault(:stalled(share.path))
    advisor = start_advisor("--once")
    expect advisor.wait_for_exit(share.limit) == 2
    expect advisor.stdout() == "{share.complaint()}\n"
  })
}

test "an advisor that starts on a share that hangs for a day advises once it's back"
    with scenarios {
  share = each(Share.all)
  with_plant(:small, () => {
    scenarios.set_disk_fault(:stalled(share.path))
    advisor = start_advisor("--max-age 25h")
    _ = tasks.sleep(24h - 1m)
    expect readings(advisor) == List.filled(288, share.complaint())

    scenarios.set_disk_fault(:ok)
    write_file("pressures.csv", pressures_csv)
    _ = tasks.sleep(5m)
    expect last_reading(advisor) == small_advice.trim()
    advisor.signal(:term)
  })
}

const too_old: Text =
  "No advice: pressures.csv: it's older than --max-age allows, so the recorder may have stopped"

test "a running advisor stops advising an hour after the pressures were written" with scenarios {
  with_plant(:small, () => {
    _ = tasks.sleep(1m)
    advisor = start_advisor()
    _ = tasks.sleep(69m)
    write_file("pressures.csv", pressures_csv)
    _ = tasks.sleep(5m)

    advice: Text = small_advice.trim()
    expect readings(advisor) == List.filled(12, advice) + [too_old, too_old, advice]
    advisor.signal(:term)
  })
}

test "the age comes after the layout's faults, and before all others" with scenarios {
  with_plant(:small, () => {
    write_file(
      "pressures.csv",
      each("line,kpa_abs\nboiler,x\n", "boiler,11", "").bytes + each([], [0xff]),
    )
    set_ceiling(each(20, 3))
    expect run_once("--max-age 1us") == CommandResult { exit_code: 2, stdout: "{too_old}\n" }

    set_upstream("main", "main")
    expect run_once("--max-age 1us").stdout
      == "No advice: layout.json: line main is in a cycle: main <- main\n"
  })
}

const example_advice: Text = """
  Pump             Steps  Range  Feed (g/h)
  morpholine          16  0-100          32
  deae                 0  0-100           0
  cyclohexylamine     44  0-100          66
  Dose: 4.9 mg per kg of steam, with a ceiling of 15
  Cost: 11.25 a day

  Return line  Target pH  Predicted pH
  header            8.50          8.51
  dryers            8.50          8.89
  heating           8.50          8.58
  tank farm         8.50          8.54

  """

test "the example gets a dose only while its pressures are within --max-age" with scenarios {
  with_plant(:example, () => {
    expect run_once("--max-age 1h") == CommandResult { stdout: example_advice }

    zero = run_once("--max-age 0s")
    expect zero.exit_code == 2 and zero.stdout == "" and zero.stderr.contains("--max-age")

    refused = CommandResult { exit_code: 2, stdout: "{too_old}\n" }
    expect run_once("--max-age 1us") == refused
    set_ceiling(0)
    expect run_once("--max-age 1us") == refused

    set_upstream("dryers", none)
    expect run_once("--max-age 1us") == CommandResult {
      exit_code: 2,
      stdout: "No advice: layout.json: line dryers is stranded: it has no upstream line\n",
    }
  })
}

test "the example's advice follows a table that's corrected or cut off" with scenarios {
  with_plant(:example, () => {
    edit_file("ratios/cyclohexylamine.ratios", "450    9.0", "450    5.0")
    expect run_once() == CommandResult {
      stdout: """
        Pump             Steps  Range  Feed (g/h)
        morpholine           1  0-100           2
        deae                41  0-100          82
        cyclohexylamine     17  0-100        25.5
        Dose: 5.475 mg per kg of steam, with a ceiling of 15
        Cost: 11.94 a day

        Return line  Target pH  Predicted pH
        header            8.50          8.50
        dryers            8.50          9.09
        heating           8.50          9.02
        tank farm         8.50          8.52

        """,
    }

    edit_file("ratios/cyclohexylamine.ratios", "5.0\n1500   16.0\n4200   10.0\n", "9.0\n")
    expect run_once() == CommandResult {
      exit_code: 2,
      stdout: "No advice: boiler is at 1480 kPa, but the table for cyclohexylamine covers only 100 to 450 kPa\n",
    }
  })
}

// Spans come in steps of ten seconds, and a limit lies between two, so that no case is a near tie.
type Tens = Int where 0 <= it <= 8

// The pressures go on aging while a reading waits for its tables.
test "there's a dose just if the pressures are within the limit when it's given" (
  age: Tens,
  delay: Tens,
  limit: Tens,
  is_once: Bool,
  is_clock_behind: Bool,
) with scenarios {
  with_plant(:small, () => {
    max_age = "--max-age {limit * 10 + 5}s"
    advisor = if is_once { none } else { start_advisor(max_age) }

    // The reading that counts is at five minutes.
    _ = tasks.sleep(5m - 10s * age - 1s)
    write_file("pressures.csv", pressures_csv)
    if is_clock_behind { scenarios.move_clock(-1h) }
    _ = tasks.sleep(10s * age)
    if delay > 0 { scenarios.set_disk_fault(:stalled("ratios"), optional: true) }

    process = advisor else start_advisor("{max_age} --once")
    _ = tasks.sleep(10s * delay + 1s)
    scenarios.set_disk_fault(:ok)
    _ = tasks.sleep(1m)

    said = if is_once { process.stdout() } else { last_reading(process) else "" }
    is_fresh = is_clock_behind or age + delay <= limit
    expect said.trim() == if is_fresh { small_advice.trim() } else { too_old }
    if is_once {
      expect process.exit_code() == if is_fresh { 0 } else { 2 }
    } else {
      process.signal(:term)
    }
  })
}

const returning_advice: Text = """
  Pump             Steps  Range  Feed (g/h)  Returned (g/h)
  morpholine           0  0-100           0               0
  deae                25  0-100          50   41.269-57.631
  cyclohexylamine      8  0-100          12     6.245-7.963
  Dose: 3.1 mg per kg of steam
  With what returns: 5.476-6.38 mg per kg of steam, with a ceiling of 15
  Cost: 6.71 a day

  Return line  Target pH  Predicted pH
  header            8.50     8.53-8.69
  dryers            8.50     9.08-9.22
  heating           8.50     8.99-9.12
  tank farm         8.50     8.55-8.98

  """

test "with returns, a tighter ceiling changes the blend, and then leaves no dose" with scenarios {
  with_plant(:returning_example, () => {
    expect_reading(0, returning_advice)

    set_ceiling(6.2)
    expect_reading(0, """
      Pump             Steps  Range  Feed (g/h)  Returned (g/h)
      morpholine           3  0-100           6    8.543-14.173
      deae                13  0-100          26    21.46-29.968
      cyclohexylamine     18  0-100          27   14.052-17.917
      Dose: 2.95 mg per kg of steam
      With what returns: 5.153-6.053 mg per kg of steam, with a ceiling of 6.2
      Cost: 6.73 a day

      Return line  Target pH  Predicted pH
      header            8.50     8.50-8.66
      dryers            8.50     9.00-9.14
      heating           8.50     8.79-8.94
      tank farm         8.50     8.53-8.94

      """)

    set_ceiling(5.9)
    expect_reading(1, """
      No dose is recommended.
      No setting within the pumps' ranges and the dosage ceiling of 5.9 mg/kg reaches these targets together:
        header (pH 8.50)
        tank farm (pH 8.50)
      Targets are judged at the least return, and the ceiling at the most.

      """)
  })
}

test "returns of zero give the plain advice, which may use all of the ceiling" with scenarios {
  with_plant(:returning_example, () => {
    edit_layout((edit layout) => {
      for edit line in layout.lines { line.returned_percent = returning(0, 0) }
    })

    set_ceiling(4.9)
    expect_reading(0, """
      Pump             Steps  Range  Feed (g/h)
      morpholine          16  0-100          32
      deae                 0  0-100           0
      cyclohexylamine     44  0-100          66
      Dose: 4.9 mg per kg of steam, with a ceiling of 4.9
      Cost: 11.25 a day

      Return line  Target pH  Predicted pH
      header            8.50          8.51
      dryers            8.50          8.89
      heating           8.50          8.58
      tank farm         8.50          8.54

      """)
  })
}

test "a closed loop is rejected by the first amine that nothing removes" with scenarios {
  with_plant(:returning_example, () => {
    edit_layout((edit layout) => {
      for edit line in layout.lines { line.returned_percent = returning(9000, 10_000) }
      layout.boiler.blowdown_kg_per_h = 0
      for edit amine in layout.amines[1..] { amine.deaerator_loss_percent = percent.zero }
    })

    expect_reading(2, """
      No advice: layout.json: nothing removes deae from the loop, so it would build up without limit

      """)
  })
}

test "a range runs from the least return to the most, unless its ends are alike" with scenarios {
  with_plant(:one_line, () => {
    expect_reading(0, """
      Pump        Steps  Range  Feed (g/h)  Returned (g/h)
      morpholine      5  0-100          10           15-40
      Dose: 1 mg per kg of steam
      With what returns: 2.5-5 mg per kg of steam, with a ceiling of 15
      Cost: 0.74 a day

      Return line  Target pH  Predicted pH
      main              8.50     8.53-8.85

      """)

    edit_layout((edit layout) => {
      layout.boiler.blowdown_kg_per_h = 800
      layout.amines[0].deaerator_loss_percent = percent.zero
      layout.lines[0].returned_percent = returning(10_000, 10_000)
    })

    expect_reading(0, """
      Pump        Steps  Range  Feed (g/h)  Returned (g/h)
      morpholine      1  0-100           2          29.762
      Dose: 0.2 mg per kg of steam
      With what returns: 3.176 mg per kg of steam, with a ceiling of 15
      Cost: 0.15 a day

      Return line  Target pH  Predicted pH
      main              8.50          8.62

      """)
  })
}

test "a refusal mentions the returns only if they vary" with scenarios {
  with_plant(:one_line, () => {
    refusal = """
      No dose is recommended.
      No setting within the pumps' ranges and the dosage ceiling of 2 mg/kg reaches the target of:
        main (pH 8.50)

      """
    set_ceiling(2)
    expect_reading(
      1,
      refusal + "Targets are judged at the least return, and the ceiling at the most.\n",
    )
    edit_layout((edit layout) => { layout.lines[0].returned_percent = returning(10_000, 10_000) })
    expect_reading(1, refusal)
  })
}

test "if the deaerator loses it all, the feed may use all of the ceiling" with scenarios {
  with_plant(:one_line, () => {
    edit_layout((edit layout) => {
      layout.amines[0].deaerator_loss_percent.basis_points = 10_000
    })

    set_ceiling(2.4)
    expect_reading(0, """
      Pump        Steps  Range  Feed (g/h)  Returned (g/h)
      morpholine     12  0-100          24               0
      Dose: 2.4 mg per kg of steam
      With what returns: 2.4 mg per kg of steam, with a ceiling of 2.4
      Cost: 1.79 a day

      Return line  Target pH  Predicted pH
      main              8.50          8.51

      """)
  })
}

// 1.5 times an odd feed returns, and 2.5 times it enters the boiler, so both figures are ties.
test "a tie in what returns is rounded to the even digit, as the dose is" with scenarios {
  (feed, returned, level): (StepSize, Str, Str) = each(
    (2.001, "3.002", "5.002"),
    (2.003, "3.004", "5.008"),
    (2.005, "3.008", "5.012"),
    (2.007, "3.01", "5.018"),
  )

  with_plant(:one_line, () => {
    edit_layout((edit layout) => {
      layout.amines[0].pump.step_g_per_h = feed
      layout.lines[0].condensate_kg_per_h = 1000
      layout.lines[0].returned_percent = returning(7500, 7500)
    })

    lines = run_once().stdout.lines().map(line => line.words().list().join(" "))
    expect lines[1] == "morpholine 1 0-100 {feed} {returned}"
    expect lines[3] == "With what returns: {level} mg per kg of steam, with a ceiling of 15"
  })
}

const over_with_returns: Text =
  "No advice: with what returns, the pumps' lowest settings are already over the dosage ceiling"

test "lowest settings that are over the ceiling reject the layout only by their feed"
    with scenarios {
  with_plant(:one_line, () => {
    edit_layout((edit layout) => { layout.amines[0].pump.min_steps = 14 })
    expect run_once().stdout.contains("With what returns: 7-14 mg")
    edit_layout((edit layout) => { layout.amines[0].pump.min_steps = 16 })
    expect_reading(2, "{over_with_returns}\n")
    edit_layout((edit layout) => { layout.amines[0].pump.min_steps = 75 })
    expect_reading(2, "{over_with_returns}\n")
    edit_layout((edit layout) => { layout.amines[0].pump.min_steps = 76 })
    expect_reading(
      2,
      "No advice: layout.json: the pumps' lowest settings are already over the dosage ceiling\n",
    )
  })
}

test "whether the lowest settings are over with what returns follows each reading's pressures"
    with scenarios {
  with_plant(:one_line, () => {
    edit_layout((edit layout) => {
      layout.boiler.blowdown_kg_per_h = 800
      layout.amines[0].pump.min_steps = 20
    })

    advisor = start_advisor()
    _ = tasks.sleep(1m)

    // At a lower pressure, more of the amine stays in the boiler's water and is blown down.
    edit_file("pressures.csv", "1480", "700")
    _ = tasks.sleep(5m)
    [first, second] = readings(advisor) else panic("there are two readings")
    expect first == over_with_returns
    expect second.contains("morpholine     20")
    advisor.signal(:term)
  })
}

test "now_steps for only some pumps rejects the layout" with scenarios {
  with_plant(:example, () => {
    set_min_saving(0.25)
    set_pumps([16])
    expect_reading(2, "No advice: layout.json: the pump for deae has no now_steps\n")
  })
}

fn leave(saving: Str) -> Text {
  "Leave the pumps as they are: moving them would save only {saving} a day.\n"
}

fn expect_ending(figure: Hundredths, now: [Steps], ending: Str) {
  set_min_saving(figure)
  set_pumps(now)
  expect_reading(0, "{example_advice}\n{ending}")
}

test "pumps that are at the recommended setting are already set" with scenarios {
  with_plant(:example, () => {
    expect_ending(each(0, 0.25), [16, 0, 44], "The pumps are already set this way.\n")
  })
}

// A step of morpholine costs 0.1488 a day, and five of deae cost just 1.02.
test "the saving is compared exactly, and only then rounded" with scenarios {
  with_plant(:example, () => {
    expect_ending(0.15, [17, 0, 44], leave("0.15"))
    expect_ending(0.14, [17, 0, 44], "Move morpholine from 17 to 16.\n")
    expect_ending(1.02, [16, 5, 44], "Move deae from 5 to 0.\n")
    expect_ending(1.03, [16, 5, 44], leave("1.02"))
  })
}

test "each pump that differs is moved, in the layout's order" with scenarios {
  with_plant(:example, () => {
    set_pumps([30, 10, 50])
    expect_reading(
      0,
      example_advice + """

        Move morpholine from 30 to 16.
        Move deae from 10 to 0.
        Move cyclohexylamine from 50 to 44.

        """,
    )
  })
}

test "with returns, another blend that costs a little more is left" with scenarios {
  with_plant(:returning_example, () => {
    set_min_saving(0.25)
    set_pumps([2, 21, 11])
    expect_reading(0, "{returning_advice}\n{leave("0.09")}")
  })
}

test "a figure alone adds no ending, and a refusal has none" with scenarios {
  with_plant(:example, () => {
    set_min_saving(0.25)
    expect_reading(0, example_advice)

    set_pumps([16, 0, 43])
    set_ceiling(4.899)
    expect_reading(1, """
      No dose is recommended.
      No setting within the pumps' ranges and the dosage ceiling of 4.899 mg/kg reaches these targets together:
        header (pH 8.50)
        tank farm (pH 8.50)

      """)
  })
}

test "a setting that leaves a line short is moved, whatever the figure" with scenarios {
  with_plant(:example, () => {
    expect_ending(each(0.25, 10_000), [16, 0, 43], """
      As set now, tank farm is at pH 8.43, under its target.
      Move cyclohexylamine from 43 to 44.

      """)
    expect_ending(10_000, [18, 0, 43], """
      As set now, tank farm is at pH 8.47, under its target.
      Move morpholine from 18 to 16.
      Move cyclohexylamine from 43 to 44.

      """)
  })
}

test "a pump that's out of range is moved whatever the figure, but one at its end may be left"
    with scenarios {
  with_plant(:example, () => {
    expect_ending(each(0, 10_000), [101, 0, 44], """
      As set now, morpholine is outside its pump's range.
      Move morpholine from 101 to 16.

      """)
    expect_ending(10_000, [100, 0, 44], leave("12.50"))
  })
}

test "a setting that's over the ceiling only with the most return is moved" with scenarios {
  with_plant(:one_line, () => {
    set_min_saving(10_000)
    set_pumps([14])
    expect run_once().stdout.ends_with("\n\n{leave("1.34")}")
    set_pumps([16])
    expect run_once().stdout
      .ends_with("\n\nAs set now, the dose is over the ceiling.\nMove morpholine from 16 to 5.\n")
  })
}

test "a move gives every reason, with the ranges first and the targets last" with scenarios {
  with_plant(:returning_example, () => {
    edit_layout((edit layout) => {
      layout.amines[0].pump.max_steps = 40
      layout.amines[1].pump.min_steps = 2
    })

    set_pumps([50, 0, 0])
    set_min_saving(0.25)
    expect_reading(0, """
      Pump             Steps  Range  Feed (g/h)  Returned (g/h)
      morpholine           0   0-40           0               0
      deae                25  2-100          50   41.269-57.631
      cyclohexylamine      8  0-100          12     6.245-7.963
      Dose: 3.1 mg per kg of steam
      With what returns: 5.476-6.38 mg per kg of steam, with a ceiling of 15
      Cost: 6.71 a day

      Return line  Target pH  Predicted pH
      header            8.50     8.53-8.69
      dryers            8.50     9.08-9.22
      heating           8.50     8.99-9.12
      tank farm         8.50     8.55-8.98

      As set now, morpholine is outside its pump's range.
      As set now, deae is outside its pump's range.
      As set now, the dose is over the ceiling.
      As set now, tank farm is at pH 7.46, under its target.
      Move morpholine from 50 to 0.
      Move deae from 0 to 25.
      Move cyclohexylamine from 0 to 8.

      """)
  })
}

test "with a figure of 0, a setting that costs the same as the dose is moved" with scenarios {
  with_plant(:one_line, () => {
    edit_layout((edit layout) => {
      layout.amines.push(Amine { ..layout.amines[0], name: "twin" })
    })

    write_file("ratios/twin.ratios", contents("ratios/morpholine.ratios"))
    set_pumps([2, 3])
    expect run_once().stdout.contains("\n\nMove morpholine from 2 to ")

    set_min_saving(0.01)
    expect run_once().stdout.ends_with("\n\n{leave("0.00")}")
  })
}

test "each reading takes now_steps and the figure from the layout as it then is" with scenarios {
  with_plant(:example, () => {
    set_min_saving(0.25)
    set_pumps([17, 0, 44])
    advisor = start_advisor()
    _ = tasks.sleep(1m)
    set_min_saving(0.1)
    _ = tasks.sleep(5m)
    set_pumps([16, 0, 44])
    _ = tasks.sleep(5m)

    expect readings(advisor) == [
      "{example_advice}\n{leave("0.15").trim()}",
      "{example_advice}\nMove morpholine from 17 to 16.",
      "{example_advice}\nThe pumps are already set this way.",
    ]

    advisor.signal(:term)
  })
}

test "a last line's rows may give any pressure, be doubled or be missing" with scenarios {
  with_plant(:example, () => {
    edit_file("pressures.csv", "dryers,620\n", each("dryers,620\n", ""))
    edit_file("pressures.csv", "farm,170", each("farm,99", "farm,9000", "farm,99\ntank farm,BAD"))
    expect_reading(0, example_advice)
  })
}

test "a last line's row still has to be well formed" with scenarios {
  with_plant(:example, () => {
    edit_file("pressures.csv", "farm,170", each("farm", "farm,170,5", `farm,"170`))
    result = run_once()
    expect result.exit_code == 2 and result.stdout.starts_with("No advice: pressures.csv: ")
    expect result.stdout.contains("line 6")
  })
}

fn too_high(line: Str, kpa: Str, upstream_kpa: Str, upstream: Str) -> Text {
  "No advice: pressures.csv: {line} is at {kpa} kPa, over 10% above the {upstream_kpa} kPa of {upstream}, which feeds it\n"
}

test "a line that's over 10% above what feeds it gets no advice" with scenarios {
  with_plant(:example, () => {
    edit_file("pressures.csv", "310", "3100")
    expect_reading(2, too_high("heating", "3100", "1400", "header"))
    edit_file("pressures.csv", "1480", "148")
    expect_reading(2, too_high("header", "1400", "148", "boiler"))
  })
}

test "a line that's exactly 10% above what feeds it gets its dose" with scenarios {
  with_plant(:example, () => {
    edit_file("pressures.csv", "310", "1540")
    expect_reading(0, """
      Pump             Steps  Range  Feed (g/h)
      morpholine           2  0-100           4
      deae                48  0-100          96
      cyclohexylamine      1  0-100         1.5
      Dose: 5.075 mg per kg of steam, with a ceiling of 15
      Cost: 10.29 a day

      Return line  Target pH  Predicted pH
      header            8.50          8.60
      dryers            8.50          8.89
      heating           8.50          8.51
      tank farm         8.50          8.51

      """)
  })
}

test "of the lines that are too high, the first in the layout is named" with scenarios {
  with_plant(:example, () => {
    edit_layout((edit layout) => { layout.lines.reverse() })
    edit_file("pressures.csv", "1400", "1628.5")
    edit_file("pressures.csv", "310", "9000.5")
    expect_reading(2, too_high("heating", "9000.5", "1628.5", "header"))
  })
}

test "a line that's too high comes after the rows' other faults, and before the tables'"
    with scenarios {
  with_plant(:example, () => {
    advisor = start_advisor()
    _ = tasks.sleep(1m)
    edit_file("ratios/deae.ratios", "450", "oops")
    edit_file("pressures.csv", "1400", "14000")
    _ = tasks.sleep(5m)
    edit_file("pressures.csv", "310", "BAD")
    _ = tasks.sleep(5m)

    expect readings(advisor) == [
      copy example_advice.trim(),
      copy too_high("header", "14000", "1480", "boiler").trim(),
      "No advice: pressures.csv: the pressure for heating isn't a positive number",
    ]

    advisor.signal(:term)
  })
}

test "four pumps for one amine get the cheapest dose" with scenarios {
  with_plant(:example, () => {
    edit_layout((edit layout) => {
      deae = copy layout.amines[1]
      layout.amines.clear()
      for (name, cents, mg) in [("a", 420, 33), ("b", 420, 15), ("c", 430, 70), ("d", 421, 62)] {
        pump = Pump { step_g_per_h: StepSize.units(mg), max_steps: 5000 }
        layout.amines.push(Amine { ..deae, name, price_per_kg: Price.units(cents), pump })
        write_file("ratios/{name}.ratios", contents("ratios/deae.ratios"))
      }
    })

    expect run_once().stdout.contains("Cost: 12.28 a day")

    // This leaves just one setting at that cost.
    edit_layout((edit layout) => { layout.amines[0].pump.max_steps = 1420 })
    expect_reading(0, """
      Pump  Steps   Range  Feed (g/h)
      a      1417  0-1420      46.761
      b      4995  0-5000      74.925
      c         0  0-5000           0
      d         2  0-5000       0.124
      Dose: 6.09 mg per kg of steam, with a ceiling of 15
      Cost: 12.28 a day

      Return line  Target pH  Predicted pH
      header            8.50          8.74
      dryers            8.50          9.13
      heating           8.50          9.12
      tank farm         8.50          8.50

      """)
  })
}

test "six different amines on five lines get the cheapest dose" with scenarios {
  with_plant(:six_amines, () => {
    expect_reading(0, """
      Pump  Steps     Range  Feed (g/h)
      a         0    0-1000           0
      b         0      0-10           0
      c     19300  0-100000        38.6
      d       115    0-1000      61.065
      e     45351  0-100000      45.351
      f         0      0-10           0
      Dose: 5 mg per kg of steam, with a ceiling of 5
      Cost: 11.92 a day

      Return line  Target pH  Predicted pH
      p                 8.80          8.80
      q                 8.80          8.80
      r                 8.80          9.68
      s                 8.80          9.67
      t                 8.80          9.16

      """)
  })
}
