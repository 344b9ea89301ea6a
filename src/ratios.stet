// Distribution ratios, from the older C module in ratios.c. A ratio is an amine's concentration in
// steam divided by its concentration in the water that the steam touches.

import glue
import grants

// Every amine's table, in the C module's memory.
pub foreign type Tables

// The pressures that one table covers, and the extremes of its ratios.
pub data Bounds { low_kpa: F64, high_kpa: F64, least_ratio: F64, greatest_ratio: F64 }

pub fn Bounds.covers(self, kpa: F64) -> Bool { @low_kpa <= kpa <= @high_kpa }

pub port Ratios {
  // Loads each AMINE.ratios file in the folder.
  Tables.load(folder: grants.Readable) readonly within 30s -> ok(Tables) | failed(glue.LibraryError)

  // Returns none if the amine has no table.
  Tables.bounds(self, amine: Str) readonly within 10s -> Bounds?

  // Returns the ratio at each pressure. C ignores `bounds`, which is here to judge its answer by.
  Tables.ratios(self, amine: Str, pressures: [F64], bounds: Bounds) readonly within 10s -> List<F64>
    require pressures.all(kpa => bounds.covers(kpa))
    guarded claim if result is :ok(ratios) {
      ratios.size == pressures.size
        and ratios.all(
          ratio => ratio > 0.0 and bounds.least_ratio <= ratio <= bounds.greatest_ratio
        )
    }

  // Ends the module's process as a crash would, so the call never returns. The next use of a handle
  // from `reopen.after_crash` loads its files again, in a new process.
  end_process() within 10s
}
