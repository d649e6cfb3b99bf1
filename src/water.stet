// What a test kit measures, and the saturation index that follows from it.
import json { Json }
import ./buffers { Buffers }
import ./logarithm { log10 }

pub type Hundredths = Decimal(2)
pub type Tenths = Decimal(1)

// These ranges are wider than any test kit's. Alkalinity and hardness are in ppm of calcium
// carbonate.
pub type Ph = Hundredths where 0 <= it <= 14
pub type Alkalinity = Tenths where 0 <= it <= 1_500
pub type Hardness = Tenths where 0 <= it <= 5_000
pub type CyanuricAcid = Tenths where 0 <= it <= 1_000
pub type Solids = Int where 0 <= it <= 50_000
pub type Celsius = Tenths where -5 <= it <= 60

pub data Water {
  ph: Ph,
  total_alkalinity: Alkalinity,
  calcium_hardness: Hardness,
  cyanuric_acid: CyanuricAcid,
  dissolved_solids: Solids,
  temperature_celsius: Celsius,
}

pub Water is Json

// The ways in which a reading can't be true.
pub type Contradiction = too_few_solids | too_little_alkalinity

// Solids come first, since the test of the alkalinity depends on them.
pub fn Water.contradiction(self) -> Contradiction? {
  claim (result is some(:too_few_solids))
    == (@dissolved_solids == 0
      or Tenths(10 * @dissolved_solids) < 4 * @calcium_hardness + 6 * @total_alkalinity)

  if @has_too_few_solids() { return :too_few_solids }
  if Buffers.of(self).carbon_in(self) <= 0.0 { return :too_little_alkalinity }
  none
}

// Calcium is 40% of calcium carbonate's weight, and carbonate is the rest. Both count as solids.
pub fn Water.has_too_few_solids(self) -> Bool {
  if @dissolved_solids == 0 { return true }
  4 * @calcium_hardness.units + 6 * @total_alkalinity.units > 100 * @dissolved_solids
}

// Six places are enough for the smallest rise in any reading to show.
pub type Index = Decimal(6)

const lowest_allowed: Index = -0.3
const highest_allowed: Index = 0.3

pub type Balance = corrosive | balanced | scaling | unknown
pub Balance is Json

// The Langelier index. It's none for water that lacks calcium, carbonate alkalinity or dissolved
// solids altogether, since it takes their logarithms.
pub fn Water.index(self) -> Index? {
  claim (result is not none)
    == (@calcium_hardness > 0 and @total_alkalinity * 3 > @cyanuric_acid and @dissolved_solids > 0)

  // A third of the cyanuric acid counts as alkalinity that isn't carbonate. The true share grows
  // with pH, but following it would let the index fall as pH rises in heavily stabilized water.
  carbonate_thirtieths = 3 * @total_alkalinity.units - @cyanuric_acid.units
  if @calcium_hardness == 0 or carbonate_thirtieths <= 0 or @dissolved_solids == 0 { return none }

  // The terms are in millionths. Subtracting a logarithm converts a reading to whole units.
  kelvin_tenths = @temperature_celsius.units + 2732
  solids = (log10(@dissolved_solids) - 1_000_000) / 10
  temperature = 34_550_000 - (log10(kelvin_tenths) - log10(10)) * 1312 / 100
  calcium = log10(@calcium_hardness.units) - log10(10) - 400_000
  carbonate = log10(carbonate_thirtieths) - log10(30)
  saturation_ph = 9_300_000 + solids + temperature - calcium - carbonate
  Index.units(@ph.units * 10_000 - saturation_ph)
}

// The verdict on a reading.
pub fn Water.balance(self) -> Balance {
  // Each verdict is given to just the believable readings that deserve it.
  spec is_believable = @contradiction() is none
  claim (result is :balanced)
    == (is_believable and @index() is some(index) and -0.3 <= index <= 0.3)
  claim (result is :scaling) == (is_believable and @index() is some(index) and index > 0.3)
  claim (result is :corrosive)
    == (is_believable and not (@index() is some(index) and index >= -0.3))

  if @contradiction() is not none { return :unknown }
  if @is_in_range() { return :balanced }
  if @is_under_range() { :corrosive } else { :scaling }
}

// These two go by the index alone, for predicted water. Rounding its figures can make them
// contradict each other, though the reading that they came from is sound.
pub fn Water.is_in_range(self) -> Bool {
  @index() is some(index) and lowest_allowed <= index <= highest_allowed
}

pub fn Water.is_under_range(self) -> Bool {
  index = @index() else return true
  index < lowest_allowed
}

// Raising pH, alkalinity or calcium, or several of them, raises the index.
pub proof fn index_rises(before: Water, after: Water) {
  require before != after
  require before.ph <= after.ph
  require before.total_alkalinity <= after.total_alkalinity
  require before.calcium_hardness <= after.calcium_hardness
  require before.cyanuric_acid == after.cyanuric_acid
  require before.dissolved_solids == after.dissolved_solids
  require before.temperature_celsius == after.temperature_celsius

  claim if before.index() is some(low) { after.index() is some(high) and low < high }

  if before.index() is none { return }
  if before.calcium_hardness < after.calcium_hardness {
    logarithm.log10_rises(before.calcium_hardness.units, after.calcium_hardness.units)
  }

  if before.total_alkalinity < after.total_alkalinity {
    logarithm.log10_rises(
      3 * before.total_alkalinity.units - before.cyanuric_acid.units,
      3 * after.total_alkalinity.units - after.cyanuric_acid.units,
    )
  }
}
