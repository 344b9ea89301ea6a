// Asks the C module for the ratios that a plant needs, and asks again if it crashes.

import tasks
import ./blend { Blend }
import ./plant { Plant }
import ./pressures { Gauge, Pressures }
import ./ratios { Bounds, Ratios, TableFile, Tables }
import ./steam { Distribution }
import ./table_files { Damage }

const max_tries = 3

pub type Fault =
  | no_table(amine: Text)
  | off_table(gauge: Gauge, amine: Text, bounds: Bounds)
  | no_answer

pub Fault is Shown {
  fn text(self) -> Text {
    match self {
      :no_table(amine) => "there was no {amine}.ratios when the tables were loaded"
      :off_table(gauge, amine, bounds) => "{gauge.name} is at {gauge.kpa} kPa, but the table for {amine} covers only {bounds.low_kpa} to {bounds.high_kpa} kPa"
      :no_answer => "the ratio module keeps failing, and standard error may say why"
    }
  }
}

// Fails if a table is damaged. If the module crashes at every try, that's left to the readings.
pub fn check_tables(tables: Tables, files: [TableFile]) {
  _ = with_retries(() => load(tables, files))
}

// `tables` has to come from `reopen.after_crash`. Each try loads the files afresh, so the answer
// never depends on what the module held before.
pub fn distribution(
  tables: Tables,
  files: [TableFile],
  plant: Plant,
  pressures: Pressures,
) -> Distribution {
  // However many tries it takes, no ratio is zero or less, outside its table or extrapolated.
  claim if succeeds {
    any table_files.find_bounds(given) returned on_file {
      given == files and is_within(on_file, plant, pressures, result)
    }
  }

  {
    with_retries(() => ask(tables, try load(tables, files), plant, pressures))
      else fail Fault.no_answer
  } catch Damage(damage) {
    // The fault may be in the module's memory, and mustn't outlast this reading.
    end_module()
    fail damage
  }
}

// Rebuilds the module after each try that gives no answer.
fn with_retries<R: Copy + Owned, E: Copy>(attempt: concurrent fn() -> R? fails E) -> R? {
  for _ in 0..max_tries {
    // A crash and a ratio that the port's guard refuses both stop this task.
    answer = tasks.isolated(() => attempt()) catch tasks.StopReport(_) { none }
    if answer is not none { return answer }

    // A module that gave a wrong answer, or none, may still be running with its memory damaged.
    end_module()
  }

  none
}

fn end_module() {
  _ = tasks.isolated(() => { _ = Ratios.end_process() }) catch tasks.StopReport(_) {}
}

// Returns the bounds that the module's tables should now have, or none if it doesn't answer in
// time.
fn load(tables: Tables, files: [TableFile]) -> Map<Text, Bounds>? {
  match tables.load(files) {
    :ok(_) => table_files.find_bounds(files)
    :failed(failure) => fail Damage { message: failure.message }
    :timed_out | :canceled | :malformed => none
  }
}

// Returns none if the module doesn't answer in time, or is wrong about a table's bounds.
fn ask(
  tables: Tables,
  on_file: Map<Text, Bounds>,
  plant: Plant,
  pressures: Pressures,
) -> Distribution? {
  claim if succeeds and result is some(ratios) { is_within(on_file, plant, pressures, ratios) }

  (gauges, positions) = pressures.listed()
  blends = try ratios_at(tables, on_file, plant, gauges)
  lines = positions.map(position => position.map(at => blends[at]))
  Distribution { boiler: blends[0], lines }
}

// Gives a blend of ratios for each gauge, or none as `ask` does.
fn ratios_at(
  tables: Tables,
  on_file: Map<Text, Bounds>,
  plant: Plant,
  gauges: [Gauge],
) -> List<Blend>? {
  claim if succeeds and result is some(blends) {
    blends.size == gauges.size and every place, amine in plant.amines {
      every at, gauge in gauges {
        fits(on_file.get(amine.name), gauge.kpa, blends[at].parts[place])
      }
    }
  }

  // The places past the last amine keep a ratio of 1, so that a blend can always be divided by it.
  var blends = List.filled(gauges.size, Blend.uniform(1.0))
  all_kpa = gauges.map(gauge => gauge.kpa)
  for place, amine in plant.amines {
    :ok(found) = tables.bounds(amine.name) else return none
    if found != on_file.get(amine.name) {
      Log.line("the ratio module and the files disagree about the table for {amine.name}")
      return none
    }

    bounds = found else fail Fault.no_table(amine.name)
    if gauges.first_where(gauge => not bounds.covers(gauge.kpa)) is some(gauge) {
      fail Fault.off_table(gauge, amine.name, bounds)
    }

    :ok(ratios) = tables.ratios(amine.name, all_kpa, bounds) else return none
    for at, ratio in ratios { blends[at].parts[place] = ratio }
  }

  blends
}

// Whether every amine has a ratio that fits its table, in the boiler and in just the lines that
// have a gauge.
spec fn is_within(
  on_file: Map<Text, Bounds>,
  plant: Plant,
  pressures: Pressures,
  ratios: Distribution,
) -> Bool {
  ratios.lines.size == pressures.lines.size and every place, amine in plant.amines {
    fits(on_file.get(amine.name), pressures.boiler.kpa, ratios.boiler.parts[place])
      and every line, reading in pressures.lines {
        match ratios.lines[line] {
          some(blend) =>
            reading is some(gauge) and fits(on_file.get(amine.name), gauge.kpa, blend.parts[place])
          none => reading is none
        }
      }
  }
}

spec fn fits(table: Bounds?, kpa: F64, ratio: F64) -> Bool {
  table is some(bounds)
    and bounds.low_kpa <= kpa <= bounds.high_kpa
    and ratio > 0.0
    and bounds.least_ratio <= ratio <= bounds.greatest_ratio
}
