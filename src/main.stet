import cli
import io
import reopen
import tasks
import time
import ./advice
import ./disk { Snapshot }
import ./lookup
import ./plant { Plant }
import ./pressures { Pressures }
import ./ratios { Tables }
import ./report
import ./table_files { Damage, Stall }

type Interval = Duration where it > 0s, "must be above 0"

// Advises on the amine pumps' settings, so that every return line reaches its pH target.
data Options {
  layout: cli.File,         // the boiler, lines, amines and pumps, as JSON
  pressures: cli.File,      // each line's pressure, as CSV
  tables: cli.File,         // the folder that has an AMINE.ratios file for each amine
  interval: Interval = 5m,  // the time between readings
  max_age: Interval?,       // how old the pressures may be (1h by default, or any age with --once)
  once: Bool,               // take one reading and exit
}

Options is cli.Cli {
  layout as "--layout FILE",
  pressures as "--pressures FILE",
  tables as "--tables FOLDER",
  interval as "--every TIME",
  max_age as "--max-age TIME"
}

fn Options.age_limit(self) -> Duration? {
  if @max_age is none and not @once { 1h } else { @max_age }
}

table Outcome | exit_code: u8 {
  dose        | 0
  no_dose     | 1
  no_advice   | 2
}

// Why there's no advice, in the operator's words.
type Trouble { message: Text }

fn open_tables(folder: Path) -> Tables {
  :ok(tables) = reopen.after_crash(() => Tables.open())
    else fail Trouble { message: "the ratio module didn't answer" }
  lookup.check_tables(tables, table_files.peek(folder)) catch damage {
    fail Trouble { message: damage.message }
  }

  tables
}

fn read_file(file: cli.File) -> Snapshot {
  disk.read(file.path()) catch e { fail Trouble { message: "{file}: {e}" } }
}

fn text_of(file: cli.File, snapshot: Snapshot) -> Text {
  snapshot.contents.utf8() else fail Trouble { message: "{file}: it isn't UTF-8 text" }
}

fn check_age(options: Options, readings: Snapshot) {
  now = Clock.now()
  if options.age_limit() is some(limit) and now - readings.written > limit {
    reason = "it's older than --max-age allows, so the recorder may have stopped"
    fail Trouble { message: "{options.pressures}: {reason}" }
  }
}

fn advise(options: Options, tables: Tables) -> (Outcome, Text) {
  // What's put into words is the advice for this layout, from ratios that have been checked
  // against the tables that this reading found.
  claim before report.describe(plant, ratios, verdict) {
    any Plant.parse(_) returned parsed { identical(parsed, plant) }
      and any lookup.distribution(_, files, asked, _) returned checked {
        identical(asked, plant)
          and identical(checked, ratios)
          and any table_files.read(_) returned found { found == files }
      }
      and verdict == advice.advise(plant, ratios)
  }

  // Ratios are looked up only at pressures that have been checked against this layout.
  claim before lookup.distribution(_, _, plant, pressures) {
    any Pressures.parse(_, asked) returned parsed {
      identical(asked, plant) and identical(parsed, pressures)
    }
  }

  // By the clock once the advice is worded, its pressures are within the limit.
  claim after report.describe(_, _, _) returned _ { fails or Clock.now called }
  claim if succeeds {
    last read_file(file) returned snapshot
      and file == options.pressures
      and last Clock.now() returned now
      and if options.max_age is some(limit) {
        now - snapshot.written <= limit
      } else {
        options.once or now - snapshot.written <= 1h
      }
  }

  layout = text_of(options.layout, read_file(options.layout))
  plant = Plant.parse(layout) catch e { fail Trouble { message: "{options.layout}: {e}" } }

  readings = read_file(options.pressures)
  check_age(options, readings)
  text = text_of(options.pressures, readings)
  pressures = Pressures.parse(text, plant) catch e {
    fail Trouble { message: "{options.pressures}: {e}" }
  }

  files = table_files.read(options.tables.path())
  ratios = lookup.distribution(tables, files, plant, pressures) catch lookup.Fault(e) {
    fail Trouble { message: "{e}" }
  }

  if advice.is_lowest_over_ceiling(plant, ratios) {
    fail Trouble {
      message: "with what returns, the pumps' lowest settings are already over the dosage ceiling",
    }
  }

  verdict = advice.advise(plant, ratios)
  words = report.describe(plant, ratios, verdict)

  // The tables and the search can take minutes.
  check_age(options, readings)
  (if verdict is :dose(_) { :dose } else { :no_dose }, words)
}

fn take_reading(options: Options, tables: Tables) -> Outcome {
  // The search is exponential at worst, and mustn't keep the advisor from its later readings.
  time_limit = max(options.interval, 1m)
  limits = tasks.Limits { cpu: :total(time_limit) }
  (outcome, text) = tasks.isolated(limits, () => advise(options, tables)) catch e {
    reason = match e {
      Trouble(trouble) => trouble.message
      Damage(damage) => "{options.tables}: {damage.message}"
      Stall(stall) => "{options.tables}: {stall.message}"
      tasks.StopReport(stop) if stop.reason is :cpu => "the search took more than {time_limit}"
      tasks.StopReport(stop) => "{stop}"
    }

    (Outcome.no_advice, "No advice: {reason}\n")
  }

  io.write_stdout(text)
  outcome
}

// Gives the pressures' age, since a recorder that has stopped leaves a file that still looks fine.
fn heading(options: Options) -> Text {
  // If the file can't be looked at, the reading goes on to say why, and does the long wait itself.
  stat = tasks.limit_waits(1s, () => disk.stat(options.pressures.path())) catch _ { none }
  written =
    stat.map(file => ", with pressures written at {to_the_second(file.modified.moment())}") else ""
  "== {to_the_second(Clock.now())}{written} ==\n"
}

fn to_the_second(moment: Moment) -> Text { "{time.format(moment)[..19]}Z" }

fn keep_advising(options: Options, tables: Tables) {
  loop {
    next = Clock.monotonic() + options.interval
    io.write_stdout(heading(options))
    _ = take_reading(options, tables)
    io.write_stdout("\n")
    if tasks.sleep(max(next - Clock.monotonic(), 0s)) is not :woke { return }
  }
}

fn main() -> u8 {
  options = cli.read<Options>("amine-advisor") catch e { return cli.report(e) }
  tables = open_tables(options.tables.path()) catch trouble {
    io.print_error("amine-advisor: {options.tables}: {trouble.message}")
    return Outcome.no_advice.exit_code
  }

  {
    // Returning would close `tables`, and a crash of the module then would change the exit code.
    if options.once { tasks.quit(take_reading(options, tables).exit_code) }
    keep_advising(options, tables)
  } catch e {
    return io.report(3, "amine-advisor: the advice was lost: {e}")
  }

  0
}
