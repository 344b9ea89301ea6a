// An advisor that keeps running.
import tasks
import server/scenarios
import ../main {
  edit_file, readings, run_advisor, set_upstream, small_advice, start_advisor, with_plant,
}

test "each reading sees the files as they are then, and a bad one doesn't end the run"
    with scenarios {
  with_plant(:small, () => {
    advisor = start_advisor()
    _ = tasks.sleep(1m)
    set_upstream("main", "main")
    _ = tasks.sleep(5m)
    set_upstream("main", "boiler")
    edit_file("pressures.csv", "700", "100")
    _ = tasks.sleep(5m)

    [first, second, third] = readings(advisor) else panic("there are three readings")
    expect first == small_advice.trim()
    expect second == "No advice: layout.json: line main is in a cycle: main <- main"
    expect third.contains("mild         18")  // At 100 kPa, less of it gets past main.
    expect advisor.stdout().lines().filter(line => line.starts_with("==")) == [
      "== 2027-03-01T09:00:00Z, with pressures written at 2027-03-01T08:59:59Z ==",
      "== 2027-03-01T09:05:00Z, with pressures written at 2027-03-01T08:59:59Z ==",
      "== 2027-03-01T09:10:00Z, with pressures written at 2027-03-01T09:05:59Z ==",
    ]
    expect advisor.exit_code() is none
    advisor.signal(:term)
  })
}

test "the time between readings can be set, but not to nothing" with scenarios {
  with_plant(:small, () => {
    expect run_advisor("--every 0s").exit_code == 2
    advisor = start_advisor("--every 12h --max-age 1000h")
    _ = tasks.sleep(24h * 21 - 1m)
    expect readings(advisor) == List.filled(42, copy small_advice.trim())
    advisor.close_output()
    expect advisor.wait_for_exit(1h) == 3
  })
}
