// Distribution ratios, from the older C module in ratios.c. A ratio is an amine's concentration in
// steam divided by its concentration in the water that the steam touches.

import glue

// Every amine's table, in the C module's memory.
pub foreign type Tables

// The pressures that one table covers, and the extremes of its ratios.
pub data Bounds { low_kpa: F64, high_kpa: F64, least_ratio: F64, greatest_ratio: F64 }

pub fn Bounds.covers(self, kpa: F64) -> Bool { @low_kpa <= kpa <= @high_kpa }

// What AMINE.ratios held when it was read.
pub data TableFile { amine: Text, contents: List<u8> }

pub port Ratios {
  // It has no tables yet. A crash in the call that makes main's handle can't be caught, so that
  // call runs none of the older module.
  Tables.open() readonly within 10s -> Tables

  // Replaces all the tables, and leaves none if one is damaged. The module doesn't open the files
  // itself, since its sandbox would keep it to the folder that was there at the start.
  Tables.load(self, files: [TableFile]) within 30s -> ok(()) | failed(glue.LibraryError)

  // Returns none if the amine has no table. Fails if the module has crashed since it was loaded.
  Tables.bounds(self, amine: Str) readonly within 10s -> ok(Bounds?) | failed(glue.LibraryError)

  // Returns the ratio at each pressure. C ignores `bounds`, which is here to judge its answer by.
  Tables.ratios(self, amine: Str, pressures: [F64], bounds: Bounds) readonly within 10s -> List<F64>
    require pressures.all(kpa => bounds.covers(kpa))
    guarded claim if result is :ok(ratios) {
      ratios.size == pressures.size
        and ratios.all(
          ratio => ratio > 0.0 and bounds.least_ratio <= ratio <= bounds.greatest_ratio
        )
    }

  // Ends the module's process as a crash would, so the call never returns. The next use of a handle
  // from `reopen.after_crash` opens it again in a new process, where it has to be loaded again.
  end_process() within 10s
}
