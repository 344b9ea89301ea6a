// Pressures that are too old.
import tasks
import server/scenarios { CommandResult, write_file }
import ../main {
  example_advice, last_reading, readings, run_once, set_ceiling, set_upstream, small_advice,
  start_advisor, with_plant,
}
import ../samples { pressures_csv }

const too_old: Text =
  "No advice: pressures.csv: it's older than --max-age allows, so the recorder may have stopped"

// Spans come in steps of ten seconds, and a limit lies between two, so that no case is a near tie.
type Tens = Int where 0 <= it <= 8

test "a running advisor stops advising an hour after the pressures were written" with scenarios {
  with_plant(:small, () => {
    _ = tasks.sleep(1m)
    advisor = start_advisor()
    _ = tasks.sleep(69m)
    write_file("pressures.csv", pressures_csv)
    _ = tasks.sleep(5m)

    advice: Text = small_advice.trim()
    expect readings(advisor) == List.filled(12, advice) + [too_old, too_old, advice]
    advisor.signal(:term)
  })
}

test "the age comes after the layout's faults, and before all others" with scenarios {
  with_plant(:small, () => {
    write_file(
      "pressures.csv",
      each("line,kpa_abs\nboiler,x\n", "boiler,11", "").bytes + each([], [0xff]),
    )
    set_ceiling(each(20, 3))
    expect run_once("--max-age 1us") == CommandResult { exit_code: 2, stdout: "{too_old}\n" }

    set_upstream("main", "main")
    expect run_once("--max-age 1us").stdout
      == "No advice: layout.json: line main is in a cycle: main <- main\n"
  })
}

test "the example gets a dose only while its pressures are within --max-age" with scenarios {
  with_plant(:example, () => {
    expect run_once("--max-age 1h") == CommandResult { stdout: example_advice }

    zero = run_once("--max-age 0s")
    expect zero.exit_code == 2 and zero.stdout == "" and zero.stderr.contains("--max-age")

    refused = CommandResult { exit_code: 2, stdout: "{too_old}\n" }
    expect run_once("--max-age 1us") == refused
    set_ceiling(0)
    expect run_once("--max-age 1us") == refused

    set_upstream("dryers", none)
    expect run_once("--max-age 1us") == CommandResult {
      exit_code: 2,
      stdout: "No advice: layout.json: line dryers is stranded: it has no upstream line\n",
    }
  })
}

// The pressures go on aging while a reading waits for its tables.
test "there's a dose just if the pressures are within the limit when it's given" (
  age: Tens,
  delay: Tens,
  limit: Tens,
  is_once: Bool,
  is_clock_behind: Bool,
) with scenarios {
  with_plant(:small, () => {
    max_age = "--max-age {limit * 10 + 5}s"
    advisor = if is_once { none } else { start_advisor(max_age) }

    // The reading that counts is at five minutes.
    _ = tasks.sleep(5m - 10s * age - 1s)
    write_file("pressures.csv", pressures_csv)
    if is_clock_behind { scenarios.move_clock(-1h) }
    _ = tasks.sleep(10s * age)
    if delay > 0 { scenarios.set_disk_fault(:stalled("ratios"), optional: true) }

    process = advisor else start_advisor("{max_age} --once")
    _ = tasks.sleep(10s * delay + 1s)
    scenarios.set_disk_fault(:ok)
    _ = tasks.sleep(1m)

    said = if is_once { process.stdout() } else { last_reading(process) else "" }
    is_fresh = is_clock_behind or age + delay <= limit
    expect said.trim() == if is_fresh { small_advice.trim() } else { too_old }
    if is_once {
      expect process.exit_code() == if is_fresh { 0 } else { 2 }
    } else {
      process.signal(:term)
    }
  })
}
