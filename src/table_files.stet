// Finds each table's bounds from its file, without the C module, so that the module isn't the only
// judge of its own answers.

import io
import ./ratios { Bounds }

pub data Damage { message: Text }

pub fn read_bounds(folder: Path) -> Map<Text, Bounds> {
  var by_amine = Map<Text, Bounds>()
  {
    for name in io.list_names(folder) {
      amine = name.strip_suffix(".ratios") else continue
      if name.starts_with(".") { continue }
      by_amine[amine] = bounds_of(io.read("{folder}/{name}"))
        else fail Damage { message: "{name}: it isn't a table of decimal numbers" }
    }
  } catch io.Error(e) {
    fail Damage { message: "{e.unquoted()}" }
  }

  by_amine
}

data Row { kpa: F64, ratio: F64 }

fn bounds_of(table: [u8]) -> Bounds? {
  var rows = List<Row>()
  spaced = table.replace("\u{b}", " ")  // C counts a vertical tab as a space.
  for line in spaced.split('\n') {
    match line.cut('#').0.words().list() {
      [] => {}
      [kpa, ratio] => rows.push(Row { kpa: try kpa.to_float(), ratio: try ratio.to_float() })
      else => return none
    }
  }

  Bounds {
    low_kpa: (try rows.min_by(row => row.kpa)).kpa,
    high_kpa: (try rows.max_by(row => row.kpa)).kpa,
    least_ratio: (try rows.min_by(row => row.ratio)).ratio,
    greatest_ratio: (try rows.max_by(row => row.ratio)).ratio,
  }
}
