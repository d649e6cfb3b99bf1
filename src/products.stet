// The chemicals that a plan uses, and how much of each may be added at once.
import json { Json }

pub type Liters = Int where 1 <= it <= 100_000_000
pub type Unit = g | ml

// `scoop` is the measuring unit, and `limit` is the most for one addition to 1,000 liters. Both are
// in `unit`. `wait` is how long the water has to circulate before anything else is added.
pub table Product  | unit: Unit | scoop: Int | limit: Int | wait: Duration {
  baking_soda      | :g         | 25         | 80         | 6h
  soda_ash         | :g         | 5          | 24         | 6h
  muriatic_acid    | :ml        | 5          | 25         | 4h
  calcium_chloride | :g         | 25         | 120        | 12h
}

pub Product is Json
pub Unit is Json

// The most that may be added at once to a pool of this volume.
pub fn Product.limit_for(self, volume: Liters) -> Size { @limit * volume / 1000 }

// One addition to a pool of a given volume.
pub type Dose {
  pub readonly product: Product,
  pub readonly amount: Int,
  pub readonly volume: Liters,
}
  claim @amount >= 0
  claim @amount * 1000 <= @product.limit * @volume
  claim @amount % @product.scoop == 0

// Returns the whole scoops that `wanted` holds, up to the product's limit.
pub fn Dose.measure(product: Product, wanted: Size, volume: Liters) -> Dose {
  claim result.product == product and result.volume == volume
  claim result.amount <= wanted

  // One more scoop would be too much.
  spec one_more = result.amount + product.scoop
  claim one_more > wanted or one_more * 1000 > product.limit * volume

  allowed = min(wanted, product.limit_for(volume))
  Dose { product, amount: allowed - allowed % product.scoop, volume }
}

test "a dose is rounded down, and stops at the limit" {
  expect Dose.measure(:baking_soda, 1_049, 50_000).amount == 1_025
  expect Dose.measure(:baking_soda, 1_050, 50_000).amount == 1_050
  expect Dose.measure(:baking_soda, 24, 50_000).amount == 0
  expect Dose.measure(:muriatic_acid, 9_000, 50_000).amount == 1_250
  expect Dose.measure(:muriatic_acid, 9_000, 1_399).amount == 30  // The limit is 34.975 ml.
  expect Dose.measure(:soda_ash, 9_000, 50_000).amount == 1_200
  expect Dose.measure(:calcium_chloride, 9_000, 50_000).amount == 6_000
}
