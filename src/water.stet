// The pH of condensate that holds only amines and carbon dioxide, at 25 °C. It's the pH at which
// the charges of all its ions balance.

import ./blend { Blend }
import ./plant { Amine, Line }

const water_pka = 14.0
const carbonic_pka = 6.35
const bicarbonate_pka = 10.33
const co2_g_per_mol = 44.01

// The positive charge, in mol/kg, that amines have to bring for a line to be at this pH.
pub fn charge_needed(line: Line, ph: F64) -> F64 {
  hydrogen = power_of_ten(-ph)
  hydroxide = power_of_ten(ph - water_pka)

  // These two are relative to the carbon dioxide that stays uncharged.
  bicarbonate = power_of_ten(ph - carbonic_pka)
  carbonate = bicarbonate * power_of_ten(ph - bicarbonate_pka)
  carbon = F64(line.co2_mg_per_kg.units) / 1.0e6 / co2_g_per_mol
  carbon * (bicarbonate + 2.0 * carbonate) / (1.0 + bicarbonate + carbonate) + hydroxide - hydrogen
}

// The positive charge, in mol, that a milligram of each amine carries at this pH.
pub fn charge_per_mg(amines: [Amine], ph: F64) -> Blend {
  Blend.of(amines.map(amine => 0.001 / amine.g_per_mol / (1.0 + power_of_ten(ph - amine.pka))))
}

// As pH rises, the amines carry less charge and more is needed, so the two cross just once.
pub fn ph_of(line: Line, amines: [Amine], mg_per_kg: Blend) -> F64 {
  var low = 0.0, high = 20.0
  while high - low > 1.0e-9 {
    ph = (low + high) / 2.0
    charge = (mg_per_kg * charge_per_mg(amines, ph)).total()
    if charge >= charge_needed(line, ph) { low = ph } else { high = ph }
  }

  high
}

fn power_of_ten(exponent: F64) -> F64 { F64(10).pow(exponent) }
