// How pH, alkalinity and dissolved carbon depend on each other, in millimoles per liter.
import ./bisect
import ./water { Hundredths, Ph, Water }

pub const ppm_per_alkalinity = 50.043
const ppm_per_cyanuric_acid = 129.07

// The dissociation constants of what holds the pH steady, and how much cyanuric acid there is.
pub type Buffers { carbonic: F64, bicarbonate: F64, cyanuric: F64, water: F64, cyanuric_acid: F64 }

// These are Harned's fits for temperature, with Davies's correction for dissolved solids.
pub fn Buffers.of(water: Water) -> Buffers {
  kelvin = F64(water.temperature_celsius) + 273.15
  ionic_strength = F64(water.dissolved_solids) / 40_000.0
  root = ionic_strength.sqrt()
  shielding = 0.51 * (root / (1.0 + root) - 0.3 * ionic_strength)
  Buffers {
    carbonic: antilog(3404.71 / kelvin + 0.032786 * kelvin - 14.8435 - shielding),
    bicarbonate: antilog(2902.39 / kelvin + 0.02379 * kelvin - 6.498 - 3.0 * shielding),
    cyanuric: antilog(6.88 - shielding),
    water: antilog(4470.99 / kelvin + 0.01706 * kelvin - 6.0875),
    cyanuric_acid: F64(water.cyanuric_acid) / ppm_per_cyanuric_acid,
  }
}

// Turns a pH into a concentration, or a pK into its constant.
fn antilog(p: F64) -> F64 { F64(10).pow(-p) }

// What's left for carbon once the cyanuric acid and the pH have had their share of the alkalinity.
pub fn Buffers.carbon_in(self, water: Water) -> F64 {
  @carbon_at(F64(water.ph), F64(water.total_alkalinity) / ppm_per_alkalinity)
}

// The dissolved inorganic carbon in water of this pH and alkalinity.
fn Buffers.carbon_at(self, ph: F64, alkalinity: F64) -> F64 {
  hydrogen = antilog(ph)
  from_cyanurate = @cyanuric_acid * @cyanuric / (@cyanuric + hydrogen)
  from_water = 1000.0 * (@water / hydrogen - hydrogen)

  // These are for each unit of dissolved carbon dioxide.
  bicarbonate = @carbonic / hydrogen
  carbonate = bicarbonate * @bicarbonate / hydrogen
  alkalinity_per_carbon = (bicarbonate + 2.0 * carbonate) / (1.0 + bicarbonate + carbonate)
  (alkalinity - from_cyanurate - from_water) / alkalinity_per_carbon
}

// The pH to the nearest hundredth. The higher it is, the less carbon the same alkalinity takes.
pub fn Buffers.ph_at(self, carbon: F64, alkalinity: F64) -> Ph? {
  hundredths =
    bisect.last_where(1401, n => @carbon_at((F64(n) - 0.5) / 100.0, alkalinity) >= carbon)
  Ph.of(Hundredths.units(hundredths))
}
