// Pool chemistry as handbooks print it, for the tests to compare with. It shares no code with the
// program.
import ./products { Product }
import ./water { Water }

pub fn index(water: Water) -> F64 { index_of(water, F64(water.ph), makeup_of(water)) }

// The index that this water would have with another pH and makeup.
fn index_of(water: Water, ph: F64, makeup: Makeup) -> F64 {
  a = (makeup.solids.log10() - 1.0) / 10.0
  b = -13.12 * (F64(water.temperature_celsius) + 273.15).log10() + 34.55
  c = (makeup.calcium * 100.09).log10() - 0.4
  d = (makeup.alkalinity * 50.04 - F64(water.cyanuric_acid) / 3.0).log10()
  ph - ((9.3 + a + b) - (c + d))
}

// What's in a liter of water, in millimoles, apart from its solids in mg.
pub data Makeup { alkalinity: F64, carbon: F64, calcium: F64, solids: F64 }

// The makeup after `amount` grams or milliliters have dissolved in `liters`, from molar masses.
pub fn dosed(before: Makeup, product: Product, amount: Int, liters: Int) -> Makeup {
  milligrams = 1000.0 * F64(amount) / F64(liters)
  var makeup = before
  match product {
    :baking_soda => {
      makeup.alkalinity += milligrams / 84.007
      makeup.carbon += milligrams / 84.007
      makeup.solids += milligrams
    }
    :soda_ash => {
      makeup.alkalinity += 2.0 * milligrams / 105.988
      makeup.carbon += milligrams / 105.988
      makeup.solids += milligrams
    }
    :muriatic_acid => {
      millimoles = milligrams * 1.16 * 0.3145 / 36.461
      makeup.alkalinity -= millimoles
      makeup.solids += millimoles * 35.453
    }
    :calcium_chloride => {
      makeup.calcium += milligrams / 147.014
      makeup.solids += milligrams / 147.014 * 110.98
    }
  }

  makeup
}

pub fn makeup_of(water: Water) -> Makeup {
  alkalinity = F64(water.total_alkalinity) / 50.04
  Makeup {
    alkalinity,
    carbon: carbon_in(water, F64(water.ph), alkalinity),
    calcium: F64(water.calcium_hardness) / 100.09,
    solids: F64(water.dissolved_solids),
  }
}

// What this water's calcium and carbonate weigh by themselves, in mg per liter.
pub fn least_solids(water: Water) -> F64 {
  F64(water.calcium_hardness) / 100.09 * 40.078 + F64(water.total_alkalinity) / 100.09 * 60.008
}

// The index once this water has the given makeup, with nothing rounded.
pub fn settled_index(water: Water, makeup: Makeup) -> F64 {
  var low = 0.0, high = 14.0
  for _ in 0..30 {
    ph = (low + high) / 2.0
    if carbon_in(water, ph, makeup.alkalinity) > makeup.carbon { low = ph } else { high = ph }
  }

  index_of(water, low, makeup)
}

// The carbon that this water would hold at the given pH and alkalinity. The constants are Plummer
// and Busenberg's, where the program's are Harned's.
pub fn carbon_in(water: Water, ph: F64, alkalinity: F64) -> F64 {
  t = F64(water.temperature_celsius) + 273.15
  log_k1 = -356.3094 - 0.06091964 * t + 21834.37 / t + 126.8339 * t.log10() - 1684915.0 / (t * t)
  log_k2 = -107.8871 - 0.03252849 * t + 5151.79 / t + 38.92561 * t.log10() - 563713.9 / (t * t)
  log_kw = -283.971 - 0.05069842 * t + 13323.0 / t + 102.24447 * t.log10() - 1119669.0 / (t * t)
  ionic = 2.5e-5 * F64(water.dissolved_solids)
  log_activity = -0.509 * (ionic.sqrt() / (1.0 + ionic.sqrt()) - 0.3 * ionic)

  // Each of these is a ratio of a base to its acid.
  first = exp10(ph + log_k1 - log_activity)
  second = exp10(ph + log_k2 - 3.0 * log_activity)
  cyanurate = exp10(ph - 6.88 - log_activity)

  from_carbon = alkalinity
    - F64(water.cyanuric_acid) / 129.07 * cyanurate / (1.0 + cyanurate)
    - 1000.0 * (exp10(ph + log_kw) - exp10(-ph))
  bicarbonate = from_carbon / (1.0 + 2.0 * second)
  bicarbonate * (1.0 / first + 1.0 + second)
}

fn exp10(power: F64) -> F64 { F64(10).pow(power) }
