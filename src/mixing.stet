// Predicts what a dose does to the water.
//
// Alkalinity, hardness and solids follow from the product's formula. The pH is the one at which the
// water's carbonate and cyanurate account for its new alkalinity, supposing that no carbon dioxide
// escapes and no scale forms meanwhile. Amounts here are in millimoles per liter.
import ./bisect
import ./products { Dose, Product }
import ./water { Alkalinity, Hardness, Hundredths, Ph, Solids, Tenths, Water }

// What a gram or a milliliter of a product brings, in millimoles, apart from its solids in mg.
data Contents { alkalinity: F64 = 0.0, carbon: F64 = 0.0, calcium: F64 = 0.0, solids: F64 }

// The acid is 31.45%, and the calcium chloride is the dihydrate, which is sold as flakes.
table contents_of(product: Product) -> Contents {
  :baking_soda      => Contents { alkalinity: 11.904, carbon: 11.904, solids: 1000.0 }
  :soda_ash         => Contents { alkalinity: 18.870, carbon: 9.435, solids: 1000.0 }
  :muriatic_acid    => Contents { alkalinity: -10.006, solids: 355.0 }
  :calcium_chloride => Contents { calcium: 6.802, solids: 755.0 }
}

const ppm_per_alkalinity = 50.043
const ppm_per_calcium = 100.087
const ppm_per_cyanuric_acid = 129.07

// Returns none if the water would be outside the ranges of a reading, or if the reading contradicts
// itself: it has too few solids, or its cyanuric acid and pH account for more alkalinity than was
// measured.
pub fn mix(water: Water, dose: Dose) -> Water? {
  if has_too_few_solids(water) { return none }
  contents = contents_of(dose.product)
  strength = F64(dose.amount) / F64(dose.volume)
  buffers = Buffers.of(water)
  old_alkalinity = F64(water.total_alkalinity) / ppm_per_alkalinity
  old_carbon = buffers.carbon_at(F64(water.ph), old_alkalinity)
  if old_carbon <= 0.0 { return none }

  alkalinity = old_alkalinity + contents.alkalinity * strength
  carbon = old_carbon + contents.carbon * strength
  hardness = F64(water.calcium_hardness) + contents.calcium * strength * ppm_per_calcium
  solids = F64(water.dissolved_solids) + contents.solids * strength
  Water {
    ..water,
    ph: try buffers.ph_at(carbon, alkalinity),
    total_alkalinity: try Alkalinity.of(try nearest_tenth(alkalinity * ppm_per_alkalinity)),
    calcium_hardness: try Hardness.of(try nearest_tenth(hardness)),
    dissolved_solids: try Solids.of(try solids.round().to_int()),
  }
}

// Calcium is 40% of calcium carbonate's weight, and carbonate is the rest. Both count as solids.
fn has_too_few_solids(water: Water) -> Bool {
  4 * water.calcium_hardness.units + 6 * water.total_alkalinity.units > 100 * water.dissolved_solids
}

fn nearest_tenth(ppm: F64) -> Tenths? { Tenths.units(try (ppm * 10.0).round().to_int()) }

// The dissociation constants of what holds the pH steady, and how much cyanuric acid there is.
data Buffers { carbonic: F64, bicarbonate: F64, cyanuric: F64, water: F64, cyanuric_acid: F64 }

// These are Harned's fits for temperature, with Davies's correction for dissolved solids.
fn Buffers.of(water: Water) -> Buffers {
  kelvin = F64(water.temperature_celsius) + 273.15
  ionic_strength = F64(water.dissolved_solids) / 40_000.0
  root = ionic_strength.sqrt()
  shielding = 0.51 * (root / (1.0 + root) - 0.3 * ionic_strength)
  Buffers {
    carbonic: antilog(3404.71 / kelvin + 0.032786 * kelvin - 14.8435 - shielding),
    bicarbonate: antilog(2902.39 / kelvin + 0.02379 * kelvin - 6.498 - 3.0 * shielding),
    cyanuric: antilog(6.88 - shielding),
    water: antilog(4470.99 / kelvin + 0.01706 * kelvin - 6.0875),
    cyanuric_acid: F64(water.cyanuric_acid) / ppm_per_cyanuric_acid,
  }
}

// Turns a pH into a concentration, or a pK into its constant.
fn antilog(p: F64) -> F64 { F64(10).pow(-p) }

// The dissolved inorganic carbon in water of this pH and alkalinity.
fn Buffers.carbon_at(self, ph: F64, alkalinity: F64) -> F64 {
  hydrogen = antilog(ph)
  from_cyanurate = @cyanuric_acid * @cyanuric / (@cyanuric + hydrogen)
  from_water = 1000.0 * (@water / hydrogen - hydrogen)

  // These are for each unit of dissolved carbon dioxide.
  bicarbonate = @carbonic / hydrogen
  carbonate = bicarbonate * @bicarbonate / hydrogen
  alkalinity_per_carbon = (bicarbonate + 2.0 * carbonate) / (1.0 + bicarbonate + carbonate)
  (alkalinity - from_cyanurate - from_water) / alkalinity_per_carbon
}

// The pH to the nearest hundredth. The higher it is, the less carbon the same alkalinity takes.
fn Buffers.ph_at(self, carbon: F64, alkalinity: F64) -> Ph? {
  hundredths =
    bisect.last_where(1401, n => @carbon_at((F64(n) - 0.5) / 100.0, alkalinity) >= carbon)
  Ph.of(Hundredths.units(hundredths))
}
