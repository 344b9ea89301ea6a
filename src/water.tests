import ./plant { Concentration, Pump }

fn ph_with(co2: Concentration, amine: Amine, mg_per_kg: F64) -> Text {
  line = Line {
    name: "a",
    upstream: none,
    condensate_kg_per_h: 1,
    co2_mg_per_kg: co2,
    target_ph: 7,
  }

  ph_of(line, [amine], Blend.of([mg_per_kg])).to_fixed(2)
}

fn base(g_per_mol: F64, pka: F64) -> Amine {
  Amine { name: "a", g_per_mol, pka, price_per_kg: 1, pump: Pump { step_g_per_h: 1, max_steps: 1 } }
}

test "textbook solutions have their known pH" {
  ammonia = base(17.03, 9.25)
  expect ph_with(0, ammonia, 0.0) == "7.00"
  expect ph_with(0.55, ammonia, 0.0) == "5.67"   // rain
  expect ph_with(0, ammonia, 1.0) == "9.39"      // by the quadratic for a weak base
  expect ph_with(0, ammonia, 1703.0) == "11.12"  // 0.1 mol/kg

  // A strong base makes 0.01 mol/kg of bicarbonate, and then of carbonate.
  strong = base(40.0, 14.0)
  expect ph_with(440.1, strong, 400.0) == "8.34"
  expect ph_with(440.1, strong, 800.0) == "11.13"
}
