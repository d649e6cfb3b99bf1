// Works out how much of a product to add, once planner.stet has chosen the product. All that keeps
// a dose to the margin is here.
import ./bisect
import ./mixing
import ./plan { Stage, Step }
import ./products { Dose, Product }
import ./water { Index, Ph, Water }

// Doses stop here, short of the allowed range's ends, since test kits aren't exact.
const margin: Index = 0.2

// At this pH or more, baking soda may lower the index past the margin.
const caustic_ph: Ph = 9

// The indexes at which a dose can be stopped, in the order that it comes to them.
pub table Stop | rising: Index | falling: Index {
  near_margin  | -margin       | margin
  zero         | 0             | 0
  far_margin   | margin        | -margin
  far_end      | 0.3           | -0.3
}

type Direction = rising | falling

// The step that adds as much as `accepts` allows, but stops at the margin.
pub fn up_to_margin(stage: Stage, product: Product, accepts: fn(Water) -> Bool) -> Step? {
  claim if result is some(step) {
    step.dose.volume == stage.volume and stage.allowed_step(step.dose) is not none
  }

  step = try up_to(:far_margin, stage, product, accepts)

  // That stops the index only in the product's usual direction. Baking soda can also lower it, by
  // pulling a high pH down, and a dose that overshoots that way is only for caustic water.
  if overshoots(step) and stage.water.ph < caustic_ph { none } else { step }
}

// A dose that brings unbalanced water into range, and goes no further than `stop`. It overshoots
// the margin only if no smaller one gets into range.
pub fn into_range(stop: Stop, stage: Stage, product: Product, accepts: fn(Water) -> Bool) -> Dose? {
  claim if result is some(dose) { dose.volume == stage.volume }

  step = try up_to(stop, stage, product, accepts)
  if not overshoots(step) { return step.dose }
  stage.allowed_step(fewest_scoops(stage, product))?.dose else step.dose
}

// Whether the index has moved past the margin, or further past it, in whichever direction it went.
fn overshoots(step: Step) -> Bool {
  index = step.after.index() else return true
  was = step.before.index() else return has_passed(:far_margin, :rising, index)
  index != was and has_passed(:far_margin, if index > was { :rising } else { :falling }, index)
}

// The largest step that `accepts` and the plan allow, without the index passing `stop`.
fn up_to(stop: Stop, stage: Stage, product: Product, accepts: fn(Water) -> Bool) -> Step? {
  claim if result is some(step) {
    step.dose.volume == stage.volume and stage.allowed_step(step.dose) is not none
  }

  direction: Direction = if product is :muriatic_acid { :falling } else { :rising }
  stage.allowed_step(largest_dose(stage, product, after => {
    accepts(after)
      and not plan.is_harsher(stage.water, after)
      and not has_passed(stop, direction, after.index())
      and not stage.is_spoiled(after)
  }))
}

// Water that has no index is corrosive, and so is below every stop.
fn has_passed(stop: Stop, direction: Direction, index: Index?) -> Bool {
  known = index else return direction is :falling
  match direction {
    :rising => known > stop.rising
    :falling => known < stop.falling
  }
}

// The smallest dose that takes unbalanced water as far as the range, or else the largest there is.
pub fn fewest_scoops(stage: Stage, product: Product) -> Dose {
  claim result.volume == stage.volume

  too_little = largest_dose(stage, product, after => {
    not after.is_in_range() and after.is_under_range() == stage.water.is_under_range()
  })

  Dose.measure(product, too_little.amount + product.scoop, stage.volume)
}

// Finds the most that leaves the water acceptable, and measures that out.
pub fn largest_dose(stage: Stage, product: Product, accepts: fn(Water) -> Bool) -> Dose {
  claim result.volume == stage.volume

  volume = stage.volume
  wanted = bisect.last_where(product.limit_for(volume), amount => {
    mixing.mix(stage.water, Dose.measure(product, amount, volume)) is some(after) and accepts(after)
  })

  Dose.measure(product, wanted, volume)
}
