// Predicts what a dose does to the water.
//
// Alkalinity, hardness and solids follow from the product's formula. The pH is the one at which the
// water's carbonate and cyanurate account for its new alkalinity, supposing that no carbon dioxide
// escapes and no scale forms meanwhile. Amounts here are in millimoles per liter.
import ./buffers { Buffers, ppm_per_alkalinity }
import ./products { Dose, Liters, Product }
import ./water { Alkalinity, Hardness, Solids, Tenths, Water }

// What a gram or a milliliter of a product brings, in millimoles, apart from its solids in mg.
data Contents { alkalinity: F64 = 0.0, carbon: F64 = 0.0, calcium: F64 = 0.0, solids: F64 }

// The acid is 31.45%, and the calcium chloride is the dihydrate, which is sold as flakes.
table contents_of(product: Product) -> Contents {
  :baking_soda      => Contents { alkalinity: 11.904, carbon: 11.904, solids: 1000.0 }
  :soda_ash         => Contents { alkalinity: 18.870, carbon: 9.435, solids: 1000.0 }
  :muriatic_acid    => Contents { alkalinity: -10.006, solids: 355.0 }
  :calcium_chloride => Contents { calcium: 6.802, solids: 755.0 }
}

const ppm_per_calcium = 100.087

pub fn mix(water: Water, dose: Dose) -> Water? {
  claim if water.contradiction() is not none { result is none }

  mix_amount(water, dose.product, dose.amount, dose.volume)
}

// The amount needn't be whole scoops, or within the limit. Returns none if the water would be
// outside the ranges of a reading, or if the reading contradicts itself.
pub fn mix_amount(water: Water, product: Product, amount: Int, volume: Liters) -> Water? {
  claim if water.contradiction() is not none { result is none }

  if water.has_too_few_solids() { return none }
  contents = contents_of(product)
  strength = F64(amount) / F64(volume)
  buffers = Buffers.of(water)
  old_carbon = buffers.carbon_in(water)
  if old_carbon <= 0.0 { return none }

  alkalinity = F64(water.total_alkalinity) / ppm_per_alkalinity + contents.alkalinity * strength
  carbon = old_carbon + contents.carbon * strength
  hardness = F64(water.calcium_hardness) + contents.calcium * strength * ppm_per_calcium
  solids = F64(water.dissolved_solids) + contents.solids * strength
  Water {
    ..water,
    ph: try buffers.ph_at(carbon, alkalinity),
    total_alkalinity: try Alkalinity.of(try nearest_tenth(alkalinity * ppm_per_alkalinity)),
    calcium_hardness: try Hardness.of(try nearest_tenth(hardness)),
    dissolved_solids: try Solids.of(try solids.round().to_int()),
  }
}

fn nearest_tenth(ppm: F64) -> Tenths? { Tenths.units(try (ppm * 10.0).round().to_int()) }
