// Reads the tables' files, and finds each table's bounds without the C module, so that the module
// isn't the only judge of its own answers.

import tasks
import ./disk
import ./ratios { Bounds, TableFile }

// With the waits for the layout and the pressures, these have to fit in three minutes.
const max_tries = 3

pub data Damage { message: Text }

// The files couldn't be read in time, so nothing is known about them.
pub data Stall { message: Text }

pub fn read(folder: Path) -> List<TableFile> {
  for _ in 1..max_tries {
    return try_to_read(folder, with_pipes: true) catch Stall(_) { continue }
  }

  try_to_read(folder, with_pipes: true)
}

// For the check at the start, which leaves a share that hangs for the readings to report. It leaves
// them any pipe too, since what a pipe delivers can be read only once.
pub fn peek(folder: Path) -> List<TableFile> {
  try_to_read(folder, with_pipes: false) catch Stall(_) { [] }
}

// If the folder is swapped meanwhile, as by repointing a link, this starts over, so as not to mix
// the tables of two folders.
fn try_to_read(folder: Path, with_pipes: Bool) -> List<TableFile> {
  tasks.limit_waits(
    disk.max_wait,
    () => loop {
      before = identity(folder)
      files = read_each(folder, with_pipes)
      if identity(folder) == before { return files }
    },
  ) catch disk.Fault(fault) {
    give_up(fault, "{fault}")
  }
}

fn identity(folder: Path) -> (Int, Int)? {
  disk.stat(folder).map(stat => (stat.device, stat.inode))
}

fn read_each(folder: Path, with_pipes: Bool) -> List<TableFile> {
  var files = List<TableFile>()
  for name in disk.list_names(folder) {
    amine = name.strip_suffix(".ratios") else continue
    if name.starts_with(".") { continue }

    // `any_links` lets a table be a pipe. package.stet still keeps links inside the folder.
    listed: Path = "{folder}/{name}"
    path = listed.any_links()
    {
      if with_pipes or disk.stat(path)?.kind != :pipe {
        files.push(TableFile { amine, contents: disk.read(path).contents })
      }
    } catch fault {
      give_up(fault, "{name}: {fault}")
    }
  }

  files
}

fn give_up(fault: disk.Fault, message: Str) -> never {
  if fault is :stalled { fail Stall { message } }
  fail Damage { message }
}

pub fn find_bounds(files: [TableFile]) -> Map<Text, Bounds> {
  var by_amine = Map<Text, Bounds>()
  for file in files {
    by_amine[file.amine] = bounds_of(file.contents)
      else fail Damage { message: "{file.amine}.ratios: it isn't a table of decimal numbers" }
  }

  by_amine
}

data Row { kpa: F64, ratio: F64 }

fn bounds_of(table: [u8]) -> Bounds? {
  var rows = List<Row>()
  spaced = table.replace("\u{b}", " ")  // C counts a vertical tab as a space.
  for line in spaced.split('\n') {
    match line.cut('#').0.words().list() {
      [] => {}
      [kpa, ratio] => rows.push(Row { kpa: try kpa.to_float(), ratio: try ratio.to_float() })
      else => return none
    }
  }

  Bounds {
    low_kpa: (try rows.min_by(row => row.kpa)).kpa,
    high_kpa: (try rows.max_by(row => row.kpa)).kpa,
    least_ratio: (try rows.min_by(row => row.ratio)).ratio,
    greatest_ratio: (try rows.max_by(row => row.ratio)).ratio,
  }
}
