// Problems with three pumps, which are small enough to solve by trying every setting.
import ./pumps { Setting }
import ./rules { Region, Rule, Weights }

pub type Few = Int where 0 <= it <= 6
pub type Weight = Int where -20 <= it <= 20
pub data SmallRule { weights: [Weight; 3], least: i8 }
pub data SmallRegion { low: [Few; 3], extra: [Few; 3] }

pub fn weights_of(a: Int, b: Int, c: Int = 0) -> Weights { [a, b, c, 0, 0, 0, 0, 0] }
pub fn setting_of(a: Int, b: Int, c: Int = 0) -> Setting { [a, b, c, 0, 0, 0, 0, 0] }

pub fn SmallRule.widened(self) -> Rule {
  Rule { weights: weights_of(@weights[0], @weights[1], @weights[2]), least: @least }
}

pub fn SmallRule.allows(self, setting: Setting) -> Bool {
  @weights[0] * setting[0] + @weights[1] * setting[1] + @weights[2] * setting[2] >= @least
}

pub fn SmallRegion.widened(self) -> Region {
  Region {
    low: setting_of(@low[0], @low[1], @low[2]),
    high: setting_of(@low[0] + @extra[0], @low[1] + @extra[1], @low[2] + @extra[2]),
  }
}

pub fn SmallRegion.settings_that_meet(self, rules: [SmallRule]) -> List<Setting> {
  var settings = List<Setting>()
  for a in 0..=@extra[0] {
    for b in 0..=@extra[1] {
      for c in 0..=@extra[2] {
        settings.push(setting_of(@low[0] + a, @low[1] + b, @low[2] + c))
      }
    }
  }

  settings.filter(setting => rules.all(rule => rule.allows(setting)))
}
