// Reads the tables' files, and finds each table's bounds without the C module, so that the module
// isn't the only judge of its own answers.

import io
import ./ratios { Bounds, TableFile }

pub data Damage { message: Text }

// If the folder is swapped meanwhile, as by repointing a link, this starts over, so as not to mix
// the tables of two folders.
pub fn read(folder: Path) -> List<TableFile> {
  loop {
    before = identity(folder)
    files = read_each(folder)
    if identity(folder) == before { return files }
  }
}

fn identity(folder: Path) -> (Int, Int)? {
  stat = io.stat(folder) catch e { fail Damage { message: "{e.reason}" } }
  stat.map(found => (found.device, found.inode))
}

fn read_each(folder: Path) -> List<TableFile> {
  var files = List<TableFile>()
  names = io.list_names(folder) catch e { fail Damage { message: "{e.reason}" } }
  for name in names {
    amine = name.strip_suffix(".ratios") else continue
    if name.starts_with(".") { continue }
    contents = io.read("{folder}/{name}") catch e { fail Damage { message: "{name}: {e.reason}" } }
    files.push(TableFile { amine, contents })
  }

  files
}

pub fn find_bounds(files: [TableFile]) -> Map<Text, Bounds> {
  var by_amine = Map<Text, Bounds>()
  for file in files {
    by_amine[file.amine] = bounds_of(file.contents)
      else fail Damage { message: "{file.amine}.ratios: it isn't a table of decimal numbers" }
  }

  by_amine
}

data Row { kpa: F64, ratio: F64 }

fn bounds_of(table: [u8]) -> Bounds? {
  var rows = List<Row>()
  spaced = table.replace("\u{b}", " ")  // C counts a vertical tab as a space.
  for line in spaced.split('\n') {
    match line.cut('#').0.words().list() {
      [] => {}
      [kpa, ratio] => rows.push(Row { kpa: try kpa.to_float(), ratio: try ratio.to_float() })
      else => return none
    }
  }

  Bounds {
    low_kpa: (try rows.min_by(row => row.kpa)).kpa,
    high_kpa: (try rows.max_by(row => row.kpa)).kpa,
    least_ratio: (try rows.min_by(row => row.ratio)).ratio,
    greatest_ratio: (try rows.max_by(row => row.ratio)).ratio,
  }
}
