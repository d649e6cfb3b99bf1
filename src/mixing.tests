import random
import ./handbook
import ./samples { between, ideal, neglected_water }

const ten_thousand_gallons = 37_854

fn after(water: Water, product: Product, amount: Size) -> Water {
  mix(water, Dose.measure(product, amount, ten_thousand_gallons)) else panic("it can be predicted")
}

// The amounts are the trade's rules of thumb for 10,000 gallons. The pH values agree with a
// separate calculation from the charge balance.
test "1.4 lb of baking soda adds 10 ppm of alkalinity, and lifts the pH" {
  mixed = after(Water { ..ideal, ph: 7.2 }, :baking_soda, 650)
  expect mixed.total_alkalinity == 110.2 and mixed.ph == 7.24 and mixed.dissolved_solids == 1017
}

test "26 fl oz of acid takes away 10 ppm of alkalinity" {
  mixed = after(ideal, :muriatic_acid, 755)
  expect mixed.total_alkalinity == 90 and mixed.ph == 7.07
}

test "14 oz of soda ash adds 10 ppm of alkalinity" {
  mixed = after(Water { ..ideal, ph: 7.2 }, :soda_ash, 400)
  expect mixed.total_alkalinity == 110 and mixed.ph == 7.43
}

test "1.2 lb of calcium chloride adds 10 ppm of hardness, and leaves the pH" {
  mixed = after(ideal, :calcium_chloride, 550)
  expect mixed == Water { ..ideal, calcium_hardness: 309.9, dissolved_solids: 1011 }
}

test "an amount is mixed in as it is, and isn't cut to whole scoops or to the limit" {
  expect mix_amount(ideal, :baking_soda, 24, 1_000)?.total_alkalinity == 114.3
  expect mix_amount(ideal, :calcium_chloride, 132, 1_000)?.calcium_hardness == 389.9
}

test "acid moves the pH further where there's less to buffer it" {
  usual = after(ideal, :muriatic_acid, 300).ph
  expect after(Water { ..ideal, total_alkalinity: 50 }, :muriatic_acid, 300).ph < usual
  expect after(Water { ..ideal, cyanuric_acid: 0 }, :muriatic_acid, 300).ph < usual
}

test "adding nothing changes nothing" (water: Water, product: Product) {
  if mix(water, Dose.measure(product, 0, 1000)) is some(mixed) { expect mixed == water }
}

test "acid never raises the pH, and baking soda never lowers one under 7.8" (
  water: Water,
  amount: u8,
) {
  if mix(water, Dose.measure(:muriatic_acid, amount, 1000)) is some(mixed) {
    expect mixed.ph <= water.ph
  }

  if water.ph < 7.8 and mix(water, Dose.measure(:baking_soda, amount, 1000)) is some(mixed) {
    expect mixed.ph >= water.ph
  }
}

// Every claim about a plan's safety rests on `mix`, and would share its mistakes.
test "a prediction agrees with the handbook, for any product and size of pool" (seed: u32) {
  var rng = random.new(seed)
  for product in Product.all {
    water = neglected_water(edit rng)
    volume = between(edit rng, 1_000, 10_000) * 10.pow(between(edit rng, 0, 4))
    dose = Dose.measure(product, rng.below(product.limit_for(volume) + 1), volume)
    expected = handbook.dosed(handbook.makeup_of(water), product, dose.amount, volume)

    // Nothing is predicted where carbon, alkalinity or the other solids would be negative. The two
    // sets of constants may disagree about that within 0.01 of zero.
    other_solids = (F64(water.dissolved_solids) - handbook.least_solids(water)) / 100.09
    least = min(min(handbook.makeup_of(water).carbon, expected.alkalinity), other_solids)
    if least.abs() >= 0.01 { expect (mix(water, dose) is none) == (least < 0.0) }

    mixed = mix(water, dose) else continue
    found = handbook.makeup_of(mixed)
    expect (found.alkalinity - expected.alkalinity).abs() < 0.002  // That's 0.1 ppm.
    expect (found.calcium - expected.calcium).abs() < 0.001
    expect (found.solids - expected.solids).abs() < 0.6

    // The pH that leaves the right amount of carbon is within 0.02 of the predicted one.
    expect handbook.carbon_in(mixed, F64(mixed.ph) - 0.02, expected.alkalinity) > expected.carbon
    expect handbook.carbon_in(mixed, F64(mixed.ph) + 0.02, expected.alkalinity) < expected.carbon
    expect mixed.cyanuric_acid == water.cyanuric_acid
    expect mixed.temperature_celsius == water.temperature_celsius
  }
}

test "nothing is predicted for readings that contradict each other" {
  water = Water { ..ideal, ph: 8.2, total_alkalinity: 35, cyanuric_acid: 100 }
  expect mix(water, Dose.measure(:muriatic_acid, 10, 1000)) is none
}

test "300 ppm of hardness and 100 of alkalinity take 180 of solids" {
  acid = Dose.measure(:muriatic_acid, 10, 1000)
  expect mix(Water { ..ideal, dissolved_solids: 179 }, acid) is none
  expect mix(Water { ..ideal, dissolved_solids: 180 }, acid) is not none
}
