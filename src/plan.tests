import ./products { Product }
import ./samples { ideal, low_alkalinity }

fn dose(product: Product, amount: Size) -> Dose { Dose.measure(product, amount, 50_000) }

test "baking soda that would scale the water is only safe after the acid" {
  (soda, acid) = (dose(:baking_soda, 3_500), dose(:muriatic_acid, 250))
  expect low_alkalinity.balance() == :balanced and Plan.starting_with(low_alkalinity, soda) is none
  expect Plan.starting_with(low_alkalinity, acid)?.followed_by(soda)?.steps.size == 2
}

test "a later dose that would leave the water corrosive is refused" {
  plan = Plan.empty(ideal, 50_000) else panic("it's balanced")
  expect plan.followed_by(dose(:muriatic_acid, 300)) is not none
  expect plan.followed_by(dose(:muriatic_acid, 1_000)) is none
}

test "unbalanced water has no plan until a dose balances it" {
  water = Water { ..ideal, ph: 8.2 }
  expect Plan.empty(water, 50_000) is none
  expect Plan.starting_with(water, dose(:muriatic_acid, 50)) is none
  expect Plan.starting_with(water, dose(:muriatic_acid, 400)) is not none
}

test "a dose that balances the index at a harsh pH is refused" {
  hard = Water { ..ideal, ph: 7.2, calcium_hardness: 2_000 }
  acid = dose(:muriatic_acid, 1_000)
  expect mixing.mix(hard, acid)?.balance() == :balanced and Plan.starting_with(hard, acid) is none

  soft = Water { ..ideal, ph: 8.0, calcium_hardness: 30 }
  soda = dose(:soda_ash, 500)
  expect mixing.mix(soft, soda)?.balance() == :balanced and Plan.starting_with(soft, soda) is none
}

test "a step isn't refused because rounding leaves its prediction short of solids" {
  water = Water { ..ideal, dissolved_solids: 180 }
  after = Plan.starting_with(water, dose(:calcium_chloride, 25))?.end()
  expect after == Water { ..water, calcium_hardness: 300.3 }
  expect after?.contradiction() == :too_few_solids
}
