import ./samples { ideal }

// The formula as handbooks print it.
fn plain_index(water: Water) -> F64 {
  a = (F64(water.dissolved_solids).log10() - 1.0) / 10.0
  b = -13.12 * (F64(water.temperature_celsius) + 273.15).log10() + 34.55
  c = F64(water.calcium_hardness).log10() - 0.4
  d = (F64(water.total_alkalinity) - F64(water.cyanuric_acid) / 3.0).log10()
  F64(water.ph) - ((9.3 + a + b) - (c + d))
}

test "the index agrees with the formula in floating point" (water: Water) {
  if water.index() is some(index) { expect (F64(index) - plain_index(water)).abs() < 0.002 }
}

test "a worked example has an index of -0.73" {
  water = Water {
    ph: 7.5,
    total_alkalinity: 34,
    calcium_hardness: 150,
    cyanuric_acid: 0,
    dissolved_solids: 320,
    temperature_celsius: 25,
  }

  expect water.index()?.round(2, :half_even) == Index.read("-0.73")
}

test "water is corrosive, balanced or scaling by its index" {
  expect Water { ..ideal, ph: 7.21 }.balance() == :corrosive
  expect Water { ..ideal, ph: 7.22 }.balance() == :balanced
  expect Water { ..ideal, ph: 7.81 }.balance() == :balanced
  expect Water { ..ideal, ph: 7.82 }.balance() == :scaling
}

test "water with no calcium, carbonate or solids has no index, and is corrosive" {
  water = each(
    Water { ..ideal, calcium_hardness: 0 },
    Water { ..ideal, total_alkalinity: 40, cyanuric_acid: 120 },
    Water { ..ideal, dissolved_solids: 0 },
  )

  expect water.index() is none and water.balance() == :corrosive
}
