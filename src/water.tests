import ./handbook
import ./samples { ideal }

test "the index agrees with the formula in floating point" (water: Water) {
  if water.index() is some(index) { expect (F64(index) - handbook.index(water)).abs() < 0.002 }
}

test "a worked example has an index of -0.73" {
  water = Water {
    ph: 7.5,
    total_alkalinity: 34,
    calcium_hardness: 150,
    cyanuric_acid: 0,
    dissolved_solids: 320,
    temperature_celsius: 25,
  }

  expect water.index()?.round(2, :half_even) == Index.read("-0.73")
}

test "water is corrosive, balanced or scaling by its index" {
  expect Water { ..ideal, ph: 7.21 }.balance() == :corrosive
  expect Water { ..ideal, ph: 7.22 }.balance() == :balanced
  expect Water { ..ideal, ph: 7.81 }.balance() == :balanced
  expect Water { ..ideal, ph: 7.82 }.balance() == :scaling
}

test "water with no calcium or carbonate has no index, and is corrosive" {
  water = each(
    Water { ..ideal, calcium_hardness: 0 },
    Water { ..ideal, total_alkalinity: 40, cyanuric_acid: 120 },
  )

  expect water.index() is none and water.balance() == :corrosive
}

test "water with no solids has no index, and can't be true whatever else is in it" (water: Water) {
  unmeasured = Water { ..water, dissolved_solids: 0 }
  expect unmeasured.index() is none and unmeasured.balance() == :unknown
}
