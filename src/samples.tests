// Water for the tests to start from.
import random
import ./water {
  Alkalinity, Celsius, CyanuricAcid, Hardness, Hundredths, Ph, Solids, Tenths, Water,
}

pub fn figures(
  ph: Ph,
  total_alkalinity: Alkalinity,
  calcium_hardness: Hardness,
  cyanuric_acid: CyanuricAcid,
  dissolved_solids: Solids,
  temperature_celsius: Celsius,
) -> Water {
  Water {
    ph,
    total_alkalinity,
    calcium_hardness,
    cyanuric_acid,
    dissolved_solids,
    temperature_celsius,
  }
}

pub const ideal = Water {
  ph: 7.5,
  total_alkalinity: 100,
  calcium_hardness: 300,
  cyanuric_acid: 30,
  dissolved_solids: 1000,
  temperature_celsius: 27,
}

// In 50,000 liters, its plan is 300 ml of acid, 3,025 g of baking soda and 200 ml of acid.
pub const low_alkalinity = Water { ..ideal, ph: 7.9, total_alkalinity: 60, calcium_hardness: 380 }

// In 50,000 liters, its plan is 745 g of soda ash.
pub const corrosive = Water {
  ph: 7.2,
  total_alkalinity: 90,
  calcium_hardness: 250,
  cyanuric_acid: 30,
  dissolved_solids: 3000,
  temperature_celsius: 26,
}

// Generated readings are seldom like a pool's, so tests can draw their own.
pub fn between(edit rng: random.Rng, low: Int, high: Int) -> Int { low + rng.below(high - low + 1) }

// Water that's well kept apart from its pH, which puts the index at about this many hundredths.
pub fn water_with_index(edit rng: random.Rng, hundredths: Int) -> Water {
  kept = Water {
    ph: 7.5,
    total_alkalinity: Tenths(between(edit rng, 60, 130)),
    calcium_hardness: Tenths(between(edit rng, 180, 420)),
    cyanuric_acid: Tenths(between(edit rng, 0, 80)),
    dissolved_solids: between(edit rng, 500, 3_500),
    temperature_celsius: Tenths(between(edit rng, 15, 40)),
  }

  index = kept.index() else panic("it has calcium, carbonate and solids")
  Water { ..kept, ph: Hundredths.units(750 + hundredths - index.units / 10_000) }
}

pub fn neglected_water(edit rng: random.Rng) -> Water {
  Water {
    ph: Hundredths.units(between(edit rng, 660, 860)),
    total_alkalinity: Tenths(between(edit rng, 20, 250)),
    calcium_hardness: Tenths(between(edit rng, 20, 800)),
    cyanuric_acid: Tenths(between(edit rng, 0, 150)),
    dissolved_solids: between(edit rng, 300, 6_000),
    temperature_celsius: Tenths(between(edit rng, 5, 40)),
  }
}
