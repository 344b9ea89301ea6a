// Asks the C module for the ratios that a plant needs.

import ./blend { Blend }
import ./plant { Plant }
import ./pressures { Pressures }
import ./ratios { Bounds, Tables }
import ./steam { Distribution }

pub type Fault =
  | no_table(amine: Text)
  | off_table(line: Text, kpa: F64, amine: Text, bounds: Bounds)
  | no_answer

pub Fault is Shown {
  fn text(self) -> Text {
    match self {
      :no_table(amine) => "there was no {amine}.ratios when the tables were loaded"
      :off_table(line, kpa, amine, bounds) => "{line} is at {kpa} kPa, but the table for {amine} covers only {bounds.low_kpa} to {bounds.high_kpa} kPa"
      :no_answer => "the ratio module isn't answering"
    }
  }
}

pub fn distribution(tables: Tables, plant: Plant, pressures: Pressures) -> Distribution {
  names = [plant.boiler.name] + plant.lines.map(line => line.name)
  all_kpa = [pressures.boiler] + pressures.lines

  // The places past the last amine keep a ratio of 1, so that a blend can always be divided by it.
  var blends = List.filled(all_kpa.size, Blend.uniform(1.0))
  for place, amine in plant.amines {
    :ok(found) = tables.bounds(amine.name) else fail Fault.no_answer
    bounds = found else fail Fault.no_table(amine.name)
    if all_kpa.find_where(kpa => not bounds.covers(kpa)) is some(at) {
      fail Fault.off_table(names[at], all_kpa[at], amine.name, bounds)
    }

    :ok(ratios) = tables.ratios(amine.name, all_kpa, bounds) else fail Fault.no_answer
    for at, ratio in ratios { blends[at].parts[place] = ratio }
  }

  Distribution { boiler: blends[0], lines: blends[1..] }
}
