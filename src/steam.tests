import ./percent { BasisPoints, Percent }
import ./plant { Amine, Boiler, Flow, Layout, Line }
import ./samples { distribution, returning, small_plant }

fn is_close(a: F64, b: F64) -> Bool { (a - b).abs() <= 1.0e-9 * b.abs() }

test "a volatile amine passes the near line by, and a heavy one never gets to the far line" {
  both = Blend { parts: [0.25, 4.0, 1.0, 1.0, 1.0, 1.0, 1.0, 1.0] }
  ratios = Distribution { boiler: both, lines: [none, both] }

  // These feeds put 7 mg/kg of the one and 2.2 of the other in 10,000 kg/h of steam.
  [far, main] = in_condensate(small_plant(), ratios, Blend.of([84_000.0, 22_275.0]))
    else panic("there are two lines")
  expect is_close(main.parts[0], 10.0) and is_close(far.parts[0], 2.5)
  expect is_close(main.parts[1], 1.0) and is_close(far.parts[1], 4.0)
}

type Branch { feeder: u8, grams: u16, ratio: u8 }

test "all the amine that leaves the boiler ends in some line's condensate" (
  branches: List<Branch>,
) {
  if branches.is_empty() { return }
  lines = List.filled_by(branches.size, at => Line {
    name: "{at + 1}",
    upstream: "{Int(branches[at].feeder) % (at + 1)}",
    condensate_kg_per_h: Flow.units(Int(branches[at].grams) + 1),
    co2_mg_per_kg: 0,
    target_ph: 7,
  })

  plant = Plant.of(Layout {
    boiler: Boiler { name: "0", blowdown_kg_per_h: 0 },
    ceiling_mg_per_kg: 0,
    amines: small_plant().amines[..1],
    lines,
  })

  ratios = distribution(
    plant,
    Blend.uniform(2.0),
    branches.map(branch => Blend.uniform(0.05 + F64(branch.ratio) / 10.0)),
  )

  var returned = Blend.uniform(0.0)
  for at, mg_per_kg in in_condensate(plant, ratios, Blend.of([500.0])) {
    returned += mg_per_kg * (F64(lines[at].condensate_kg_per_h.units) / 1000.0)
  }

  expect is_close(returned.total(), 500.0)
}

// One amine, and a chain of lines that each condense 10,000 kg/h.
fn chain(blowdown: Flow, loss: BasisPoints, returns: [(Int, Int)]) -> Plant {
  amine = Amine {
    ..small_plant().amines[0],
    deaerator_loss_percent: Percent { basis_points: loss },
  }

  lines = List.filled_by(returns.size, at => Line {
    name: "{at + 1}",
    upstream: "{at}",
    condensate_kg_per_h: 10_000,
    co2_mg_per_kg: 0,
    target_ph: 7,
    returned_percent: returning(returns[at].0, returns[at].1),
  })

  boiler = Boiler { name: "0", blowdown_kg_per_h: blowdown }
  Plant.of(Layout { boiler, ceiling_mg_per_kg: 0, amines: [amine], lines })
}

fn returned_at(plant: Plant, ratio: F64, extreme: Extreme) -> F64 {
  same = Blend.uniform(ratio)
  ratios = distribution(plant, same, plant.lines.map(_ => same))
  returned_per_fed(plant, ratios, extreme).parts[0]
}

test "what returns goes round again, less the deaerator's share" {
  plant = chain(0, 2000, [(7500, 10_000)])
  expect is_close(returned_at(plant, 2.0, :least), 1.5)
  expect is_close(returned_at(plant, 2.0, :most), 4.0)
  expect returned_at(chain(0, 10_000, [(7500, 10_000)]), 2.0, :most) == 0.0
}

test "returning condensate carries its own line's concentration" {
  // The first line takes a fifth of the amine, and the second the rest.
  plant = chain(0, 0, [(10_000, 10_000), (0, 5000)])
  expect is_close(returned_at(plant, 4.0, :least), 0.25)
  expect is_close(returned_at(plant, 4.0, :most), 1.5)
}

test "a loop that's nearly closed loses no precision" {
  closed = (10_000, 10_000)
  expect is_close(returned_at(chain(0.001, 0, [closed]), 1.0e6, :most), 1.0e13)

  // The amine leaves only by the last line, which gets a millionth of a millionth of it.
  plant = chain(0, 0, [closed, closed, (0, 9999)])
  expect is_close(returned_at(plant, 1.0e-6, :most), 1.000002 * 1.000001 / 2.0e-16 - 1.0)
}

test "a way out that's too small for a float still gives a number" {
  plant = chain(0, 0, List.filled(99, (10_000, 10_000)) + [(0, 0)])
  expect 1.0e90 < returned_at(plant, 1.0e-6, :most) < 1.0e110
}
