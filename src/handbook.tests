// Pool chemistry as handbooks print it, for the tests to compare with. It shares no code with the
// program.
import ./products { Product }
import ./water { Water }

pub fn index(water: Water) -> F64 {
  a = (F64(water.dissolved_solids).log10() - 1.0) / 10.0
  b = -13.12 * (F64(water.temperature_celsius) + 273.15).log10() + 34.55
  c = F64(water.calcium_hardness).log10() - 0.4
  d = (F64(water.total_alkalinity) - F64(water.cyanuric_acid) / 3.0).log10()
  F64(water.ph) - ((9.3 + a + b) - (c + d))
}

// What's in a liter of water, in millimoles.
pub data Makeup { alkalinity: F64, carbon: F64, calcium: F64 }

// The makeup after `amount` grams or milliliters have dissolved in `liters`, from molar masses.
pub fn dosed(water: Water, product: Product, amount: Int, liters: Int) -> Makeup {
  milligrams = 1000.0 * F64(amount) / F64(liters)
  var makeup = makeup_of(water)
  match product {
    :baking_soda => {
      makeup.alkalinity += milligrams / 84.007
      makeup.carbon += milligrams / 84.007
    }
    :soda_ash => {
      makeup.alkalinity += 2.0 * milligrams / 105.988
      makeup.carbon += milligrams / 105.988
    }
    :muriatic_acid => makeup.alkalinity -= milligrams * 1.16 * 0.3145 / 36.461
    :calcium_chloride => makeup.calcium += milligrams / 147.014
  }

  makeup
}

pub fn makeup_of(water: Water) -> Makeup {
  alkalinity = F64(water.total_alkalinity) / 50.04
  Makeup {
    alkalinity,
    carbon: carbon_in(water, F64(water.ph), alkalinity),
    calcium: F64(water.calcium_hardness) / 100.09,
  }
}

// The carbon that this water would hold at the given pH and alkalinity. The constants are Plummer
// and Busenberg's, where the program's are Harned's.
pub fn carbon_in(water: Water, ph: F64, alkalinity: F64) -> F64 {
  t = F64(water.temperature_celsius) + 273.15
  log_k1 = -356.3094 - 0.06091964 * t + 21834.37 / t + 126.8339 * t.log10() - 1684915.0 / (t * t)
  log_k2 = -107.8871 - 0.03252849 * t + 5151.79 / t + 38.92561 * t.log10() - 563713.9 / (t * t)
  log_kw = -283.971 - 0.05069842 * t + 13323.0 / t + 102.24447 * t.log10() - 1119669.0 / (t * t)
  ionic = 2.5e-5 * F64(water.dissolved_solids)
  log_activity = -0.509 * (ionic.sqrt() / (1.0 + ionic.sqrt()) - 0.3 * ionic)

  // Each of these is a ratio of a base to its acid.
  first = exp10(ph + log_k1 - log_activity)
  second = exp10(ph + log_k2 - 3.0 * log_activity)
  cyanurate = exp10(ph - 6.88 - log_activity)

  from_carbon = alkalinity
    - F64(water.cyanuric_acid) / 129.07 * cyanurate / (1.0 + cyanurate)
    - 1000.0 * (exp10(ph + log_kw) - exp10(-ph))
  bicarbonate = from_carbon / (1.0 + 2.0 * second)
  bicarbonate * (1.0 / first + 1.0 + second)
}

fn exp10(power: F64) -> F64 { F64(10).pow(power) }
