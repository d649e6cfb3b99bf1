import ./samples { ideal }

fn first_goal(water: Water) -> Water { goal_for(water, water) }

test "ideal water has no concerns, and is its own goal" {
  expect concerns(ideal).is_empty() and first_goal(ideal) == ideal
}

test "each band includes its ends" {
  expect concerns(Water { ..ideal, ph: 7.2, total_alkalinity: 80, calcium_hardness: 200 }) == []
  expect concerns(Water { ..ideal, ph: 7.8, total_alkalinity: 130, calcium_hardness: 400 }) == []
  expect concerns(Water { ..ideal, ph: 7.19, total_alkalinity: 79.9, calcium_hardness: 199.9 })
    == [:ph_low, :alkalinity_low, :calcium_low]
  expect concerns(Water { ..ideal, ph: 7.81, total_alkalinity: 130.1, calcium_hardness: 400.1 })
    == [:ph_high, :alkalinity_high, :calcium_high]
}

test "low alkalinity and calcium are aimed inside their bands" {
  goal = first_goal(Water { ..ideal, total_alkalinity: 50, calcium_hardness: 100 })
  expect goal == Water { ..ideal, calcium_hardness: 275 }
}

test "a reading that began low is still aimed at its goal inside its band" {
  halfway = Water { ..ideal, calcium_hardness: 210 }
  expect goal_for(halfway, Water { ..ideal, calcium_hardness: 130 }).calcium_hardness == 275
  expect goal_for(halfway, halfway).calcium_hardness == 210
}

test "cold water is aimed at a higher pH, and hard water at a lower one" {
  expect first_goal(Water { ..ideal, temperature_celsius: 5 }).ph == 7.7
  expect first_goal(Water { ..ideal, calcium_hardness: 1_000 }).ph == 7.3
}

test "a pH that's close enough to its goal is within its band" (water: Water) {
  expect 7.2 + ph_tolerance <= first_goal(water).ph <= 7.8 - ph_tolerance
}
