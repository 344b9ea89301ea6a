// The pressures file: CSV with the columns `line` and `kpa_abs`.

import csv
import decimal { Unbounded }
import ./plant { Plant }

// The absolute pressure in the boiler or in a line.
pub data Gauge { name: Text, kpa: F64 }

// `lines` is in the layout's order. A last line has no gauge, since all the steam that reaches it
// condenses there, whatever its pressure.
pub data Pressures { boiler: Gauge, lines: List<Gauge?> }

pub type Fault =
  | unfinished
  | missing(line: Text)
  | given_twice(line: Text)
  | invalid(line: Text)
  | too_high(line: Gauge, upstream: Gauge)

pub Fault is Shown {
  fn text(self) -> Text {
    match self {
      :unfinished => "it doesn't end with a newline, so it may be half written"
      :missing(line) => "there's no pressure for {line}"
      :given_twice(line) => "there's more than one pressure for {line}"
      :invalid(line) => "the pressure for {line} isn't a positive number"
      :too_high(line, upstream) => "{line.name} is at {line.kpa} kPa, over 10% above the {upstream.kpa} kPa of {upstream.name}, which feeds it"
    }
  }
}

// The pressure stays text until it's needed, so that a broken gauge elsewhere does no harm.
data Row is csv.Csv { line: Text, kpa_abs: Text }

// Every pressure that the file gives for each name.
type Readings = Map<Text, List<Text>>

// Whether every line has a gauge, except the last lines, which have none.
spec fn Pressures.suits(self, plant: Plant) -> Bool {
  @lines.size == plant.lines.size
    and every line, gauge in @lines { (gauge is none) == plant.tree.is_last(line) }
}

// Whether any gauge that this line has is at most 10% above that of the line or boiler that feeds
// it.
spec fn Pressures.is_plausible(self, line: Int, plant: Plant) -> Bool {
  if @lines[line] is some(gauge) {
    match plant.tree.upstream[line] {
      some(feeder) => @lines[feeder] is some(upstream) and not is_too_high(gauge.kpa, upstream.kpa)
      none => not is_too_high(gauge.kpa, @boiler.kpa)
    }
  } else {
    true
  }
}

pub fn Pressures.parse(text: Str, plant: Plant) -> Pressures {
  claim if succeeds { result.suits(plant) }
  claim if succeeds {
    every line in 0..result.lines.size { result.is_plausible(line, plant) }
  }

  pressures = Pressures.pick(read_rows(text), plant)
  pressures.check_rises(plant)
  pressures
}

// Lists the gauges, with the boiler's first, and gives each line's position in that list.
pub fn Pressures.listed(self) -> (List<Gauge>, List<Size?>) {
  claim result.0.size > 0 and identical(result.0[0], @boiler)
  claim result.1.size == @lines.size and every line, position in result.1 {
    match position {
      some(at) =>
        at < result.0.size and @lines[line] is some(gauge) and identical(gauge, result.0[at])
      none => @lines[line] is none
    }
  }

  var gauges: List<Gauge> = [@boiler], positions = List<Size?>()
  for reading in @lines {
    if reading is some(gauge) {
      positions.push(gauges.size)
      gauges.push(gauge)
    } else {
      positions.push(none)
    }
  }

  (gauges, positions)
}

fn read_rows(text: Str) -> Readings {
  // Otherwise 450 kPa could be read as 45 while another program writes the file.
  if not text.ends_with("\n") { fail Fault.unfinished }

  var readings: Readings = Map()
  for row in csv.decode<Row>(text, ',', csv.RecordOptions { trim_cells: true }) {
    readings.get_or_insert(row.line, []).push(row.kpa_abs)
  }

  readings
}

// Takes the readings that the plant needs, and doesn't look at the others.
fn Pressures.pick(readings: Readings, plant: Plant) -> Pressures {
  claim if succeeds { result.suits(plant) }

  boiler = Gauge.read(plant.boiler.name, readings)
  var lines = List<Gauge?>()
  for line, is_last in plant.tree.last_lines() {
    lines.push(if is_last { none } else { Gauge.read(plant.lines[line].name, readings) })
  }

  Pressures { boiler, lines }
}

fn Gauge.read(name: Str, readings: Readings) -> Gauge {
  given = readings.get(name) else fail Fault.missing(name)
  [reading] = given else fail Fault.given_twice(name)
  kpa = reading.to_float() else fail Fault.invalid(name)
  if not (0.0 < kpa < F64.infinity()) { fail Fault.invalid(name) }
  Gauge { name, kpa }
}

// Fails at the first line that's over 10% above what feeds it.
fn Pressures.check_rises(self, plant: Plant) {
  claim if succeeds {
    every line in 0..@lines.size { @is_plausible(line, plant) }
  }

  for line, reading in @lines {
    invariant every done in 0..line { @is_plausible(done, plant) }

    gauge = reading else continue
    upstream = @upstream_of(line, plant)
    if is_too_high(gauge.kpa, upstream.kpa) { fail Fault.too_high(gauge, upstream) }
  }
}

fn Pressures.upstream_of(self, line: Int, plant: Plant) -> read Gauge {
  feeder = plant.tree.upstream[line] else return @boiler
  @lines[feeder] else panic("a line that feeds another has a gauge")
}

// Whether a pressure is over 10% above another. This compares the decimals that they print as,
// since arithmetic in floats can put one that's exactly 10% above on either side.
fn is_too_high(kpa: F64, upstream_kpa: F64) -> Bool {
  if kpa <= upstream_kpa { return false }

  written = "{upstream_kpa}"
  (digits, power) = (decimal.split(written) else panic("a pressure is finite")).significant()
  units = digits.to_int() else panic("a pressure is above 0, and prints with up to 17 digits")
  limit = Unbounded.read("{units * 11}e{power - 1}") else panic("that's a number")
  (Unbounded.of_float(kpa) else panic("a pressure is finite")).compare(limit) > 0
}
