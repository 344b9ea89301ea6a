// The layout file: the boiler, its lines, and the amines that can be fed to it.

import json { Json }
import ./percent { Percent }
import ./pumps { Setting, Steps, max_amines }
import ./tree { Link, Tree }
import ./two_places

pub type Thousandths = Decimal(3)
pub type Hundredths = Decimal(2)

// The upper limits are far beyond any real plant, and keep costs and doses exact in an Int.
pub type StepSize = Thousandths where 0 < it <= 10_000
pub type Price = Hundredths where 0 < it <= 10_000
pub type Flow = Thousandths where 0 <= it <= 10_000_000
pub type Concentration = Thousandths where 0 <= it <= 1000
pub type Ph = Hundredths where 0 <= it <= 14
pub type SavingCents = Int where 0 <= it <= 1_000_000

// The pressures file's cells are trimmed, so it couldn't give a name with a space at either end.
pub type Name = Text
  where not it.is_blank() and not it.chars.any(c => c.is_unsafe_to_print()),
    "must be printable, and not blank",
    it == it.trim(), "can't begin or end with a space"

pub data Boiler { name: Name, blowdown_kg_per_h: Flow }

// The share of a line's own condensate that goes back to the boiler. It varies within this range.
pub data Returns { min: Percent, max: Percent }
  where min.basis_points <= max.basis_points, "min is above max"

// Every line at its least return, or every line at its most.
pub type Extreme = least | most

pub fn Returns.at(self, extreme: Extreme) -> Percent {
  match extreme {
    :least => @min
    :most => @max
  }
}

pub data Line {
  name: Name,
  upstream: Text?,  // If this names no line, the tree says which line is stranded.
  condensate_kg_per_h: Flow,
  co2_mg_per_kg: Concentration,
  target_ph: Ph,
  returned_percent: Returns = Returns { min: percent.zero, max: percent.zero },
} where condensate_kg_per_h > 0, "condensate_kg_per_h must be above 0"

pub data Pump {
  step_g_per_h: StepSize,
  min_steps: Steps = 0,
  max_steps: Steps,
  now_steps: Steps? = none,  // Where it's set at present, which may be outside its range.
} where min_steps <= max_steps, "min_steps is above max_steps"

pub Pump is Json { null_is_none = false }

pub data Amine {
  name: Name,
  g_per_mol: F64,
  pka: F64,
  price_per_kg: Price,
  pump: Pump,
  // This is of what returns. The pumps feed after it.
  deaerator_loss_percent: Percent = percent.zero,
}
  where 1.0 <= g_per_mol <= 10_000.0, "g_per_mol must be 1 to 10000",
    0.0 <= pka <= 14.0, "pka must be 0 to 14"

// The least saving that's worth a trip to the pumps, in hundredths of the currency.
pub data MinSaving { cents: SavingCents }

pub MinSaving is StandIn {
  rejection = "must be a number from 0 to 10000, with up to two decimal places"

  fn stand_in(self) -> json.RawJson { two_places.to_json(@cents) }

  fn from_stand_in(take raw: json.RawJson) -> MinSaving? {
    MinSaving { cents: try SavingCents.of(try two_places.from_json(raw)) }
  }
}

pub data Layout is Json {
  boiler: Boiler,
  ceiling_mg_per_kg: Concentration,
  min_saving_per_day: MinSaving = MinSaving { cents: 0 },
  amines: List<Amine>,
  lines: List<Line>,
}

pub type Fault =
  | no_lines
  | amine_count
  | amine_twice(name: Text)
  | lowest_dose_over_ceiling
  | no_way_out(amine: Text)
  | no_now_steps(amine: Text)

pub Fault is Shown {
  fn text(self) -> Text {
    match self {
      :no_lines => "there are no lines"
      :amine_count => "there must be 1 to {max_amines} amines"
      :amine_twice(name) => "the amine {name} is listed twice"
      :lowest_dose_over_ceiling => "the pumps' lowest settings are already over the dosage ceiling"
      :no_way_out(amine) =>
        "nothing removes {amine} from the loop, so it would build up without limit"
      :no_now_steps(amine) => "the pump for {amine} has no now_steps"
    }
  }
}

// A layout that has been accepted.
pub type Plant {
  pub readonly boiler: Boiler,
  pub readonly ceiling_mg_per_kg: Concentration,
  pub readonly min_saving_per_day: MinSaving,
  pub readonly amines: List<Amine>,
  pub readonly lines: List<Line>,
  pub readonly tree: Tree,
  // Where the pumps are set at present. It's taken out of `amines`, which the search reads.
  pub readonly now: Setting?,
} where amines.size <= max_amines
  claim @lines.size > 0

  // The tree is that of these lines: each is fed by just what its `upstream` names.
  claim @tree.upstream.size == @lines.size
  claim every at, line in @lines {
    match @tree.upstream[at] {
      some(feeder) => feeder < @lines.size and line.upstream == @lines[feeder].name
      none => line.upstream == @boiler.name
    }
  }

  claim every at, line in @lines {
    line.name != @boiler.name and every earlier in 0..at { @lines[earlier].name != line.name }
  }

pub fn Plant.parse(text: [u8]) -> Plant { Plant.of(json.decode_strict<Layout>(text)) }

pub fn Plant.of(take layout: Layout) -> Plant {
  claim if succeeds {
    result.boiler == (old layout).boiler
      and result.ceiling_mg_per_kg == (old layout).ceiling_mg_per_kg
      and result.min_saving_per_day == (old layout).min_saving_per_day
      and identical(result.amines, (old layout).amines.map(amine => amine.without_now_steps()))
      and result.lines == (old layout).lines
      and result.tree == tree_of(result.boiler, result.lines)
  }

  // Every amine has a way out of the loop, even when the most returns.
  claim if succeeds {
    every amine in result.amines {
      result.boiler.blowdown_kg_per_h > 0
        or amine.deaerator_loss_percent.basis_points > 0
        or any line in result.lines { line.returned_percent.max.basis_points < percent.whole }
    }
  }

  // Either every pump says where it's set, or none does.
  claim if succeeds {
    every at, amine in (old layout).amines {
      amine.pump.now_steps == result.now.map(now => now[at])
    }
  }

  Layout { boiler, ceiling_mg_per_kg, min_saving_per_day, amines, lines } = take layout
  if lines.is_empty() { fail Fault.no_lines }
  if not (1 <= amines.size <= max_amines) { fail Fault.amine_count }
  for at, amine in amines {
    if amines[..at].any(other => other.name == amine.name) { fail Fault.amine_twice(amine.name) }
  }

  tree = tree_of(boiler, lines)
  plant = Plant {
    boiler,
    ceiling_mg_per_kg,
    min_saving_per_day,
    amines: amines.map(amine => amine.without_now_steps()),
    lines,
    tree,
    now: present_setting(amines),
  }

  lowest_feed = plant.amines.sum(amine => amine.pump.min_steps * amine.pump.step_mg_per_h())
  if lowest_feed > plant.ceiling_mg_per_h() { fail Fault.lowest_dose_over_ceiling }
  if plant.can_keep_all_water()
      and plant.amines.first_where(amine => amine.deaerator_loss_percent == percent.zero)
        is some(amine) {
    fail Fault.no_way_out(amine.name)
  }

  if amines.any(amine => amine.pump.now_steps is not none)
      and amines.first_where(amine => amine.pump.now_steps is none) is some(amine) {
    fail Fault.no_now_steps(amine.name)
  }

  plant
}

fn tree_of(boiler: Boiler, lines: [Line]) -> Tree {
  Tree.of(boiler.name, lines.map(line => Link { name: line.name, upstream: line.upstream }))
}

// This is none unless every pump has a now_steps.
fn present_setting(amines: [Amine]) -> Setting? {
  require amines.size <= max_amines

  var now: Setting = [0; max_amines]
  for at, amine in amines { now[at] = try amine.pump.now_steps }
  now
}

pub fn Amine.without_now_steps(self) -> Amine {
  // Nothing else is lost.
  claim result.pump.now_steps is none
    and identical(
      Amine { ..result, pump: Pump { ..result.pump, now_steps: @pump.now_steps } },
      self,
    )

  Amine { ..self, pump: Pump { ..@pump, now_steps: none } }
}

fn Plant.can_keep_all_water(self) -> Bool {
  @boiler.blowdown_kg_per_h == 0
    and @lines.all(line => line.returned_percent.max.basis_points == percent.whole)
}

pub fn Plant.has_returns(self) -> Bool {
  @lines.any(line => line.returned_percent.max != percent.zero)
}

pub fn Plant.has_varying_returns(self) -> Bool {
  @lines.any(line => line.returned_percent.min != line.returned_percent.max)
}

pub fn Pump.step_mg_per_h(self) -> Int { @step_g_per_h.units }

// All the steam that the boiler makes condenses in one line or another.
pub fn Plant.steam_g_per_h(self) -> Int { @lines.sum(line => line.condensate_kg_per_h.units) }

// The most amine that all the pumps together may feed. Feeds are whole milligrams an hour, so
// rounding down rules none out.
pub fn Plant.ceiling_mg_per_h(self) -> Int {
  Int(i128(@ceiling_mg_per_kg.units) * @steam_g_per_h() / 1_000_000)
}
