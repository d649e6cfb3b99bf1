import random
import ./handbook
import ./samples { between, figures, ideal, low_alkalinity, neglected_water, water_with_index }
import ./water { Hundredths, Tenths }

fn plan_of(water: Water, volume: Liters) -> Plan {
  plan_for(water, volume) else panic("there's a plan")
}

fn additions(water: Water, volume: Liters = 50_000) -> List<(Product, Int)>? {
  (try plan_for(water, volume)).steps.map(step => (step.dose.product, step.dose.amount))
}

fn order(water: Water) -> List<Product> {
  plan_of(water, 50_000).steps.map(step => step.dose.product)
}

// Every dose of this product that's safe to add to the water, from the smallest.
fn safe_steps(water: Water, product: Product, volume: Liters) -> List<plan.Step> {
  scoops = product.limit_for(volume) / product.scoop
  doses = List.filled_by(scoops, i => Dose.measure(product, (i + 1) * product.scoop, volume))
  doses.filter_map(dose => plan.safe_step(water, dose))
}

// Whether the water is corrosive, and every safe first addition leaves it at least this hard.
fn takes_hardness(water: Water, volume: Liters, hardness: Tenths) -> Bool {
  steps = Product.all.flat_map(product => safe_steps(water, product, volume))
  water.balance() is :corrosive and steps.all(step => step.after.calcium_hardness >= hardness)
}

fn expect_no_needless_overshoot(water: Water, volume: Liters) {
  made = plan_for(water, volume) else return
  for step in made.steps {
    (before, dose) = (step.before, step.dose)
    was = before.index() else -1  // Water with no index is corrosive.
    index = step.after.index() else panic("it's in range")

    // A step overshoots if it moves the index away from zero, and leaves it past 0.2. One that
    // comes from further out has only fallen short.
    is_outward = if index > 0 { index > was } else { index < was }
    if not is_outward or index.abs() <= 0.2 { continue }

    // At a pH of 9 or more, baking soda is allowed to take it past -0.2.
    if dose.product is :baking_soda and before.ph >= 9 and index < 0 { continue }

    // Any other has to be bringing the water into range, by the least of its product that does.
    expect not before.is_in_range()
    expect safe_steps(before, dose.product, volume).first() == step
  }
}

// Whether acid follows soda ash, where less soda ash alone would leave nothing more off target.
fn has_needless_acid(water: Water, volume: Liters) -> Bool {
  steps = (plan_for(water, volume) else return false).steps
  for i in 1..steps.size {
    (soda, acid) = (steps[i - 1], steps[i])
    if soda.dose.product is not :soda_ash or acid.dose.product is not :muriatic_acid { continue }
    left = targets.concerns(acid.after)
    for less in safe_steps(soda.before, :soda_ash, volume) {
      if less.dose.amount >= soda.dose.amount { break }
      if targets.concerns(less.after).all(concern => left.has(concern)) { return true }
    }
  }

  false
}

test "ideal water needs nothing" { expect additions(ideal)?.size == 0 }

test "alkalinity comes before pH when the index has room" {
  water = Water { ..ideal, ph: 7.1, total_alkalinity: 70, calcium_hardness: 350 }
  expect order(water) == [:baking_soda, :soda_ash]
}

test "acid comes first when raising alkalinity would scale the water" {
  expect order(low_alkalinity).first_items(2) == [:muriatic_acid, :baking_soda]
}

test "a need that's over the limit is split" {
  water = Water { ..ideal, calcium_hardness: 150, temperature_celsius: 30 }
  expect additions(water) == [(:calcium_chloride, 6_000), (:calcium_chloride, 3_175)]
}

test "water that no single addition can balance gets no plan" {
  expect plan_for(Water { ..ideal, ph: 6.5, total_alkalinity: 40 }, 50_000) is none
  expect plan_for(Water { ..ideal, ph: 8.4, total_alkalinity: 400 }, 50_000) is none
}

test "a reading with fewer solids than its own calcium gets no plan" {
  water = Water {
    ph: 7.69,
    total_alkalinity: 48,
    calcium_hardness: 649,
    cyanuric_acid: 65,
    dissolved_solids: each(0, 3),
    temperature_celsius: 10,
  }

  expect additions(water) is none
}

test "a pool too small for one scoop gets no doses" {
  expect additions(Water { ..ideal, ph: 7.8 }, 100)?.size == 0
  expect additions(Water { ..ideal, ph: 8.2 }, 100) is none
}

test "any reading and volume can be planned for" (water: Water, volume: Liters) {
  if plan_for(water, volume) is some(made) { expect made.steps.size <= 12 }
}

// The plan rounds the water after each step, and the pool doesn't. That may cost 0.02 of the index.
test "following a whole plan keeps a real pool in range, even if its solids were understated" (
  seed: u32,
) {
  var rng = random.new(seed)
  (water, volume) = (neglected_water(edit rng), between(edit rng, 500, 200_000))
  for solids in [water.dissolved_solids, 0, between(edit rng, 1, 300)] {
    made = plan_for(Water { ..water, dissolved_solids: solids }, volume) else continue
    least = handbook.least_solids(water).to_int_clamped(0, 50_000)
    pool = Water { ..water, dissolved_solids: max(solids, least) }
    var makeup = handbook.makeup_of(pool)
    for step in made.steps {
      makeup = handbook.dosed(makeup, step.dose.product, step.dose.amount, volume)
      expect handbook.settled_index(pool, makeup).abs() <= 0.32
    }
  }
}

test "a plan is withheld only if no dose of any product would be safe" (seed: u32) {
  var rng = random.new(seed)
  (water, volume) = (neglected_water(edit rng), between(edit rng, 500, 20_000))
  if plan_for(water, volume) is not none { return }
  for product in Product.all { expect safe_steps(water, product, volume).is_empty() }
}

// Above pH 9, a little baking soda can lower the index. The planner only uses it to raise one.
test "unusual water is refused a plan only if no dose that the planner uses is safe" (seed: u32) {
  var rng = random.new(seed)
  water = Water {
    ph: Hundredths.units(between(edit rng, 500, 1_100)),
    total_alkalinity: Tenths(between(edit rng, 0, 1_500) / between(edit rng, 1, 30)),
    calcium_hardness: Tenths(between(edit rng, 0, 5_000) / between(edit rng, 1, 50)),
    cyanuric_acid: Tenths(between(edit rng, 0, 300) / between(edit rng, 1, 20)),
    dissolved_solids: between(edit rng, 0, 50_000) / between(edit rng, 1, 50),
    temperature_celsius: Tenths(between(edit rng, -5, 60)),
  }

  volume = between(edit rng, 200, 20_000)
  if plan_for(water, volume) is not none { return }
  for product in Product.all {
    if product is :baking_soda and water.ph > 9 and water.balance() is :scaling { continue }
    expect safe_steps(water, product, volume).is_empty()
  }
}

test "a plan never makes water too hard, unless nothing less would balance it" (seed: u32) {
  var rng = random.new(seed)
  water = neglected_water(edit rng)
  for volume in [50_000, between(edit rng, 200, 3_000)] {
    hardness = plan_for(water, volume)?.end().calcium_hardness else continue
    expect hardness <= max(water.calcium_hardness, 400) or takes_hardness(water, volume, hardness)
  }
}

test "corrosive water gets no more calcium than it takes" {
  water = Water {
    ph: 8.2,
    total_alkalinity: 21,
    calcium_hardness: 358,
    cyanuric_acid: 29,
    dissolved_solids: 339,
    temperature_celsius: 14,
  }

  expect plan_for(water, 50_000)?.end().calcium_hardness == 401.2
  expect takes_hardness(water, 50_000, 401.2)
}

test "a spa that has enough calcium gets none, if another product would balance it" {
  (water, volume) = each<(Water, Liters)>(
    (figures(7.5, 70, 320, 0, 3_500, 18), 1_200),
    (figures(7.3, 90, 200, 80, 2_500, 38), 500),
    (figures(7.42, 79, 376, 22, 2_204, 18), 930),
  )

  made = plan_of(water, volume)
  expect made.steps.all(step => step.dose.product is not :calcium_chloride)
  expect targets.concerns(made.end()) == []
}

// The choice is hardest in a spa, where one scoop goes a long way.
test "water that has enough calcium gets more only if nothing else would balance it" (seed: u32) {
  var rng = random.new(seed)
  for _ in 0..10 {
    index = between(edit rng, -45, -25)
    for water in [water_with_index(edit rng, index), neglected_water(edit rng)] {
      volume = between(edit rng, 200, 2_000)
      made = plan_for(water, volume) else continue
      if water.calcium_hardness < 200 { continue }
      if made.steps.all(step => step.dose.product is not :calcium_chloride) { continue }
      expect water.balance() == :corrosive
      for product in Product.all.filter(other => other is not :calcium_chloride) {
        expect safe_steps(water, product, volume).is_empty()
      }
    }
  }
}

test "a summer pool's plan leaves nothing off target that chemicals can mend" (seed: u32) {
  var rng = random.new(seed)
  water = Water {
    ph: Hundredths.units(between(edit rng, 720, 820)),
    total_alkalinity: Tenths(between(edit rng, 60, 130)),
    calcium_hardness: Tenths(between(edit rng, 150, 400)),
    cyanuric_acid: Tenths(between(edit rng, 0, 60)),
    dissolved_solids: between(edit rng, 500, 3_500),
    temperature_celsius: Tenths(between(edit rng, 22, 30)),
  }

  made = plan_for(water, between(edit rng, 20_000, 2_000_000)) else panic("there's a plan")
  expect targets.concerns(made.end()).all(concern => concern is :alkalinity_high)
}

test "soda ash doesn't give water with nothing wrong too much alkalinity" {
  (water, volume, most) = each<(Water, Liters, Tenths)>(
    (figures(7.3, 130, 270, 50, 3_500, 30), 50_000, 136.7),
    (figures(7.2, 140, 300, 70, 800, 28), 20_000, 143.3),
  )

  expect water.balance() == :balanced and targets.concerns(water) == []
  end = plan_of(water, volume).end()
  expect targets.concerns(end) == [] and end.total_alkalinity <= most
}

test "acid doesn't leave water with nothing wrong short of alkalinity, even for a step" {
  water = figures(7.8, 82, 300, 30, 1_000, 27)
  made = plan_of(water, 50_000)
  expect order(water) == [:muriatic_acid] and made.end().total_alkalinity == 80
}

test "a spa gets no more acid than brings it into range, if more would overshoot" {
  (water, volume, ml) = each<(Water, Liters, Int)>(
    (figures(7.8, 80, 390, 0, 2_500, 27), 900, 5),
    (figures(7.8, 70, 290, 0, 900, 35), 1_000, 5),
    (figures(8.4, 80, 400, 20, 2_500, 29), 800, 10),
  )

  made = plan_of(water, volume)
  first = made.steps[0]
  expect first.dose.product == :muriatic_acid and first.dose.amount == ml
  expect first.after.index() is some(index) and -0.06 <= index <= -0.04
  expect targets.concerns(made.end()) == []
  if volume == 900 { expect made.steps.size == 1 }
}

test "a dose overshoots past 0.2 only if no smaller one gets into range" (seed: u32) {
  var rng = random.new(seed)
  for _ in 0..10 {
    index = between(edit rng, -60, 110)
    for water in [water_with_index(edit rng, index), neglected_water(edit rng)] {
      expect_no_needless_overshoot(water, between(edit rng, 200, 1_500))
    }
  }
}

test "baking soda lowers the index past -0.2 only at a pH of 9 or more" {
  expect_no_needless_overshoot(figures(8.95, 51.5, 15.2, 2, 12_753, 28), 426)
  expect_no_needless_overshoot(figures(8.99, 78.1, 11.8, 64, 3_804, 23), 50_000)

  first = plan_of(figures(9.6, 40, 40, 100, 3_900, 14), 20_000).steps[0]
  expect first.dose.product == :baking_soda and first.dose.amount == 1_600
  expect first.after.index() is some(index) and index < -0.28
}

test "a pool gets less soda ash, and not acid to undo it" {
  (water, too_much) = each(
    (figures(7.1, 80, 200, 30, 1_000, 28), 1_070),
    (figures(7.2, 100, 210, 80, 500, 27), 1_125),
  )

  made = plan_of(water, 50_000)
  expect order(water) == [:soda_ash] and made.steps[0].dose.amount < too_much
  expect targets.concerns(made.end()) == []
}

test "acid follows soda ash only if less soda ash would be unsafe or leave more off target" (
  seed: u32,
) {
  var rng = random.new(seed)
  for _ in 0..10 {
    index = between(edit rng, -90, -45)
    for water in [water_with_index(edit rng, index), neglected_water(edit rng)] {
      for volume in [50_000, between(edit rng, 500, 3_000)] {
        expect not has_needless_acid(water, volume)
      }
    }
  }
}

test "a spa gets less soda ash, even if the scoops don't land on the pH that acid would leave" {
  spa = figures(7.2, 82.2, 191.1, 31, 1_177, 14)
  expect additions(spa, 1_680) == [(:soda_ash, 35), (:calcium_chloride, 200)]
}

test "the acid stays if one scoop less leaves the pH high, and two leave the water corrosive" {
  spa = figures(7.36, 83.9, 182.8, 18, 2_495, 16)
  expect additions(spa, 2_165)?.first_items(2) == [(:soda_ash, 30), (:muriatic_acid, 5)]
  expect not has_needless_acid(spa, 2_165)
}
