// The pressures file: CSV with the columns `line` and `kpa_abs`.

import csv
import decimal { Unbounded }
import ./plant { Plant }

// Absolute pressures in kPa. `lines` is in the layout's order. A last line has none, since all the
// steam that reaches it condenses there, whatever its pressure.
pub data Pressures { boiler: F64, lines: List<F64?> }

pub type Fault =
  | unfinished
  | missing(line: Text)
  | given_twice(line: Text)
  | invalid(line: Text)
  | too_high(line: Text, kpa: F64, upstream: Text, upstream_kpa: F64)

pub Fault is Shown {
  fn text(self) -> Text {
    match self {
      :unfinished => "it doesn't end with a newline, so it may be half written"
      :missing(line) => "there's no pressure for {line}"
      :given_twice(line) => "there's more than one pressure for {line}"
      :invalid(line) => "the pressure for {line} isn't a positive number"
      :too_high(line, kpa, upstream, upstream_kpa) => "{line} is at {kpa} kPa, over 10% above the {upstream_kpa} kPa of {upstream}, which feeds it"
    }
  }
}

// The pressure stays text until it's needed, so that a broken gauge elsewhere does no harm.
data Row is csv.Csv { line: Text, kpa_abs: Text }

pub fn Pressures.parse(text: Str, plant: Plant) -> Pressures {
  claim if succeeds {
    result.lines.size == plant.lines.size
      and every line, kpa in result.lines { (kpa is none) == plant.tree.is_last(line) }
  }

  // No pressure is over 10% above that of the line or boiler that feeds it.
  claim if succeeds {
    every line, reading in result.lines {
      if reading is some(kpa) {
        match plant.tree.upstream[line] {
          some(feeder) => result.lines[feeder] is some(upstream) and not is_too_high(kpa, upstream)
          none => not is_too_high(kpa, result.boiler)
        }
      }
    }
  }

  // Otherwise 450 kPa could be read as 45 while another program writes the file.
  if not text.ends_with("\n") { fail Fault.unfinished }

  var readings = Map<Text, List<Text>>()
  for row in csv.decode<Row>(text, ',', csv.RecordOptions { trim_cells: true }) {
    readings.get_or_insert(row.line, []).push(row.kpa_abs)
  }

  boiler = pressure_of(plant.boiler.name, readings)
  var lines = List<F64?>()
  for line, is_last in plant.tree.last_lines() {
    lines.push(if is_last { none } else { pressure_of(plant.lines[line].name, readings) })
  }

  pressures = Pressures { boiler, lines }
  for line, reading in pressures.lines {
    invariant every done in 0..line {
      if pressures.lines[done] is some(kpa) {
        pressures.upstream_of(done, plant) is some(upstream) and not is_too_high(kpa, upstream)
      }
    }

    kpa = reading else continue
    upstream_kpa = pressures.upstream_of(line, plant) else panic("what feeds a line isn't last")
    if is_too_high(kpa, upstream_kpa) {
      upstream = plant.lines[line].upstream else panic("the layout is a tree")
      fail Fault.too_high(plant.lines[line].name, kpa, upstream, upstream_kpa)
    }
  }

  pressures
}

fn Pressures.upstream_of(self, line: Int, plant: Plant) -> F64? {
  if plant.tree.upstream[line] is some(feeder) { @lines[feeder] } else { @boiler }
}

fn pressure_of(line: Str, readings: Map<Text, List<Text>>) -> F64 {
  given = readings.get(line) else fail Fault.missing(line)
  [reading] = given else fail Fault.given_twice(line)
  kpa = reading.to_float() else fail Fault.invalid(line)
  if not (0.0 < kpa < F64.infinity()) { fail Fault.invalid(line) }
  kpa
}

// Whether a pressure is over 10% above another. This compares the decimals that they print as,
// since arithmetic in floats can put one that's exactly 10% above on either side.
fn is_too_high(kpa: F64, upstream_kpa: F64) -> Bool {
  if kpa <= upstream_kpa { return false }

  written = "{upstream_kpa}"
  (digits, power) = (decimal.split(written) else panic("a pressure is finite")).significant()
  units = digits.to_int() else panic("a pressure is above 0, and prints with up to 17 digits")
  limit = Unbounded.read("{units * 11}e{power - 1}") else panic("that's a number")
  (Unbounded.of_float(kpa) else panic("a pressure is finite")).compare(limit) > 0
}
