import ./plant { Boiler, Flow, Layout, Line }
import ./samples { small_plant }

fn is_close(a: F64, b: F64) -> Bool { (a - b).abs() <= 1.0e-9 * b.abs() }

test "a volatile amine passes the near line by, and a heavy one never gets to the far line" {
  both = Blend { parts: [0.25, 4.0, 1.0, 1.0, 1.0, 1.0, 1.0, 1.0] }
  ratios = Distribution { boiler: both, lines: [both, both] }

  // These feeds put 7 mg/kg of the one and 2.2 of the other in 10,000 kg/h of steam.
  [far, main] = in_condensate(small_plant(), ratios, Blend.of([84_000.0, 22_275.0]))
    else panic("there are two lines")
  expect is_close(main.parts[0], 10.0) and is_close(far.parts[0], 2.5)
  expect is_close(main.parts[1], 1.0) and is_close(far.parts[1], 4.0)
}

type Branch { feeder: u8, grams: u16, ratio: u8 }

test "all the amine that leaves the boiler ends in some line's condensate" (
  branches: List<Branch>,
) {
  if branches.is_empty() { return }
  lines = List.filled_by(branches.size, at => Line {
    name: "{at + 1}",
    upstream: "{Int(branches[at].feeder) % (at + 1)}",
    condensate_kg_per_h: Flow.units(Int(branches[at].grams) + 1),
    co2_mg_per_kg: 0,
    target_ph: 7,
  })

  plant = Plant.of(Layout {
    boiler: Boiler { name: "0", blowdown_kg_per_h: 0 },
    ceiling_mg_per_kg: 0,
    amines: small_plant().amines[..1],
    lines,
  })

  ratios = Distribution {
    boiler: Blend.uniform(2.0),
    lines: branches.map(branch => Blend.uniform(0.05 + F64(branch.ratio) / 10.0)),
  }

  var returned = Blend.uniform(0.0)
  for at, mg_per_kg in in_condensate(plant, ratios, Blend.of([500.0])) {
    returned += mg_per_kg * (F64(lines[at].condensate_kg_per_h.units) / 1000.0)
  }

  expect is_close(returned.total(), 500.0)
}
