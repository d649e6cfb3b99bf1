// The water that a plan works toward. A reading is left alone while it's within its band, and is
// otherwise aimed well inside it, so that the next visit doesn't find it just outside again.
import json { Json }
import ./water { Alkalinity, Hundredths, Tenths, Water }

pub type Concern = ph_low | ph_high | alkalinity_low | alkalinity_high | calcium_low | calcium_high

pub Concern is Json

// The bands for alkalinity apply to the part of it that's carbonate.
pub table applies(concern: Concern, water: Water) -> Bool {
  :ph_low          | _ => water.ph < 7.2
  :ph_high         | _ => water.ph > 7.8
  :alkalinity_low  | _ => water.total_alkalinity < with_cyanurate(70, water)
  :alkalinity_high | _ => water.total_alkalinity > with_cyanurate(120, water)
  :calcium_low     | _ => water.calcium_hardness < 200
  :calcium_high    | _ => water.calcium_hardness > 400
}

pub fn concerns(water: Water) -> List<Concern> {
  Concern.all.filter(concern => applies(concern, water))
}

pub fn are_met(water: Water) -> Bool { concerns(water).is_empty() }

fn with_cyanurate(carbonate: Alkalinity, water: Water) -> Tenths {
  carbonate + water.cyanuric_acid.div(3, :half_even)
}

// How far a reading may be from its goal before it's adjusted.
pub const ph_tolerance: Hundredths = 0.1
pub const alkalinity_tolerance: Tenths = 10
pub const calcium_tolerance: Tenths = 25

// The goal for `water`, partway through a plan that began at `start`. A reading that began low is
// still aimed at its goal once it's inside its band. High alkalinity and calcium stay as they are,
// since it takes aeration or fresh water to lower them.
pub fn goal_for(water: Water, start: Water) -> Water {
  var goal = Water { ..water, ph: 7.5 }
  if applies(:alkalinity_low, start) or applies(:alkalinity_low, water) {
    goal.total_alkalinity = max(water.total_alkalinity, with_cyanurate(90, water))
  }

  if applies(:calcium_low, start) { goal.calcium_hardness = max(water.calcium_hardness, 275) }

  // The index moves one for one with pH, so cold or hard water is offset by a different pH.
  index = goal.index() else return goal
  excess = (index - index.clamp(-0.1, 0.1)).clamp(-0.2, 0.2)
  goal.ph -= Hundredths.from_decimal(excess, :half_even) else panic("it's at most 0.2")
  goal
}
