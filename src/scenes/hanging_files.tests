// Files on a share that hangs.
import tasks
import server/scenarios { write_file }
import ../main { last_reading, readings, small_advice, start_advisor, with_plant }
import ../samples { pressures_csv }

// What can hang, and how long a reading may take to give up on it.
table Share | path: Str            | limit: Duration | subject: Str {
  layout    | "layout.json"        | 32s             | "layout.json"
  pressures | "pressures.csv"      | 32s             | "pressures.csv"
  folder    | "ratios"             | 3m              | "ratios"
  one_table | "ratios/mild.ratios" | 3m              | "ratios: mild.ratios"
}

fn Share.complaint(self) -> Text {
  "No advice: {@subject}: it couldn't be read within 30 seconds"
}

type Outage { share: Share, readings: Int } where 1 <= readings <= 4
type Outages = List<Outage> where it.size <= 5

test "whatever hangs, each reading ends in time, and the advice comes back" (outages: Outages)
    with scenarios {
  with_plant(:small, () => {
    advisor = start_advisor()
    _ = tasks.sleep(4m)
    for outage in outages {
      scenarios.set_disk_fault(:stalled(outage.share.path))
      for _ in 0..outage.readings {
        _ = tasks.sleep(1m + outage.share.limit)
        expect last_reading(advisor) == outage.share.complaint()
        _ = tasks.sleep(4m - outage.share.limit)
      }

      scenarios.set_disk_fault(:ok)
      write_file("pressures.csv", pressures_csv)
      _ = tasks.sleep(5m)
      expect last_reading(advisor) == small_advice.trim()
    }

    expect readings(advisor).size == 1 + outages.sum(outage => outage.readings + 1)
    advisor.signal(:term)
  })
}

test "with --once, whatever hangs ends in no advice" with scenarios {
  share = each(Share.all)
  with_plant(:small, () => {
    scenarios.set_disk_fault(:stalled(share.path))
    advisor = start_advisor("--once")
    expect advisor.wait_for_exit(share.limit) == 2
    expect advisor.stdout() == "{share.complaint()}\n"
  })
}

test "an advisor that starts on a share that hangs for a day advises once it's back"
    with scenarios {
  share = each(Share.all)
  with_plant(:small, () => {
    scenarios.set_disk_fault(:stalled(share.path))
    advisor = start_advisor("--max-age 25h")
    _ = tasks.sleep(24h - 1m)
    expect readings(advisor) == List.filled(288, share.complaint())

    scenarios.set_disk_fault(:ok)
    write_file("pressures.csv", pressures_csv)
    _ = tasks.sleep(5m)
    expect last_reading(advisor) == small_advice.trim()
    advisor.signal(:term)
  })
}
