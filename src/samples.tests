// A small plant that several modules' tests share. Its amines have tables in testdata/ratios.
import ./blend { Blend }
import ./percent { Percent }
import ./plant { Plant, Returns }
import ./steam { Distribution }

pub const layout_json: Text = """
  \{
    "boiler": \{"name": "boiler", "blowdown_kg_per_h": 500},
    "ceiling_mg_per_kg": 20,
    "amines": [
      \{"name": "mild", "g_per_mol": 61, "pka": 9.5, "price_per_kg": 2,
       "pump": \{"step_g_per_h": 5, "max_steps": 40}},
      \{"name": "volatile", "g_per_mol": 99, "pka": 10.6, "price_per_kg": 6.5,
       "pump": \{"step_g_per_h": 2.5, "min_steps": 1, "max_steps": 60}}
    ],
    "lines": [
      \{"name": "far", "upstream": "main", "condensate_kg_per_h": 4000,
       "co2_mg_per_kg": 3, "target_ph": 8.8},
      \{"name": "main", "upstream": "boiler", "condensate_kg_per_h": 6000,
       "co2_mg_per_kg": 1, "target_ph": 8.5}
    ]
  }
  """

pub const pressures_csv: Text = "line,kpa_abs\nboiler,1100\nmain,700\nfar,200\n"

pub fn small_plant() -> Plant {
  Plant.parse(layout_json) catch _ { panic("the sample is valid") }
}

// Both ends are in hundredths of a percent.
pub fn returning(least: Int, most: Int) -> Returns {
  Returns { min: Percent { basis_points: least }, max: Percent { basis_points: most } }
}

// `lines` has a blend for every line. As in a real reading, a last line then gets none.
pub fn distribution(plant: Plant, boiler: Blend, lines: [Blend]) -> Distribution {
  is_last = plant.tree.last_lines()
  Distribution {
    boiler,
    lines: List.filled_by(lines.size, at => if is_last[at] { none } else { lines[at] }),
  }
}
