// Chooses the doses and their order. A Plan accepts only safe steps, so a poor choice here can make
// a plan less useful, but not unsafe.
import ./bisect
import ./mixing
import ./plan { Plan, Stage }
import ./products { Dose, Liters, Product }
import ./targets { Concern }
import ./water { Index, Ph, Water }

// A prediction this far from the reading isn't worth following, so the pool is tested again.
pub const max_steps = 12

// Doses stop here, short of the allowed range's ends, since test kits aren't exact.
const margin: Index = 0.2

// At this pH or more, baking soda may lower the index past the margin.
const caustic_ph: Ph = 9

// A dose that's cut short has to move the index this much to be worth a step and its wait.
const least_progress: Index = 0.03

// Returns none if the reading contradicts itself, or if the water is out of range and no single
// addition brings it in.
pub fn plan_for(water: Water, volume: Liters) -> Plan? {
  claim if result is some(made) { made.start == water and made.volume == volume }
  claim if result is some(made) { made.steps.size <= 12 }
  claim if water.balance() is :balanced { result is not none }

  var made = try (Plan.empty(water, volume) else rescue(water, volume))
  for turn in made.steps.size..max_steps {
    // Without this, the prover has to assume that planning returns.
    invariant made.start == water and made.volume == volume and made.steps.size <= turn

    dose = next_dose(made.next_stage()) else break
    made = with_less_soda_ash(made, dose)
      else made.followed_by(dose)
      else panic("next_dose offers only allowed doses")
  }

  made
}

// Soda ash raises the alkalinity, which lowers the pH's goal, so acid may come next just to take
// part of it back. This is the plan with less soda ash in place of that acid, if it leaves nothing
// more off target.
fn with_less_soda_ash(made: Plan, next: Dose) -> Plan? {
  claim if result is some(plan) { plan.start == made.start and plan.volume == made.volume }
  claim if result is some(plan) { plan.steps.size == made.steps.size }

  last = try made.steps.last()
  soda_ash = Product.soda_ash
  if last.dose.product != soda_ash or next.product is not :muriatic_acid { return none }
  undone = try mixing.mix(last.after, next)

  // Aim for the pH that the acid would leave. That's with a little less alkalinity, so if it falls
  // short of the range or the target, go on until one more scoop reaches them.
  aimed = largest_dose(try made.last_stage(), soda_ash, after => {
    after.ph <= undone.ph or after.is_under_range() or is_new(:alkalinity_low, after, undone)
  })

  for amount in [aimed.amount, aimed.amount + soda_ash.scoop] {
    if amount >= last.dose.amount { break }
    lighter = made.ending_with(Dose.measure(soda_ash, amount, made.volume)) else continue
    if not Concern.all.any(concern => is_new(concern, lighter.end(), undone)) { return lighter }
  }

  none
}

fn is_new(concern: Concern, water: Water, compared_to: Water) -> Bool {
  targets.applies(concern, water) and not targets.applies(concern, compared_to)
}

// Brings unbalanced water into range, if possible by a dose that it needs anyway.
fn rescue(water: Water, volume: Liters) -> Plan? {
  claim if result is some(made) { made.start == water and made.volume == volume }
  claim if result is some(made) { made.steps.size == 1 }

  stage = Stage.first(water, volume)
  if next_dose(stage) is some(dose) { return Plan.starting_with(water, dose) }

  // The pH comes first, because it's the easiest to put back. Only fresh water takes calcium out,
  // so water that has enough gets more only if nothing else will do.
  others: List<Product> = [:muriatic_acid, :soda_ash, :baking_soda]
  calcium = Product.calcium_chloride
  if not targets.applies(:calcium_low, water)
      and rescue_by(others, water, volume) is some(started) {
    return started
  }

  if rescue_by(others + [calcium], water, volume) is some(started) { return started }

  // An excess of calcium is the last resort, by the fewest scoops.
  Plan.starting_with(water, fewest_scoops(stage, calcium))
}

// Aims just inside the range, and further in if whole scoops of each product fall short of that.
fn rescue_by(products: [Product], water: Water, volume: Liters) -> Plan? {
  claim if result is some(made) { made.start == water and made.volume == volume }
  claim if result is some(made) { made.steps.size == 1 }

  stage = Stage.first(water, volume)
  for bound in [-margin, 0, 0.3] {
    for product in products {
      dose = largest_dose(stage, product, after => {
        is_within(bound, product, water, after) and not is_overhardened(water, after)
      })

      started = Plan.starting_with(water, dose) else continue
      if not overshoots(water, started.end()) { return started }
      return Plan.starting_with(water, fewest_scoops(stage, product)) else started
    }
  }

  none
}

// The smallest dose that takes unbalanced water as far as the range, or else the largest there is.
fn fewest_scoops(stage: Stage, product: Product) -> Dose {
  claim result.volume == stage.volume

  too_little = largest_dose(stage, product, after => {
    not after.is_in_range() and after.is_under_range() == stage.water.is_under_range()
  })

  Dose.measure(product, too_little.amount + product.scoop, stage.volume)
}

// Whether the index has moved outward, and is now past the margin.
fn overshoots(before: Water, after: Water) -> Bool {
  index = after.index() else return true
  was = before.index() else return index > margin
  index > max(was, margin) or index < min(was, -margin)
}

fn is_overhardened(before: Water, after: Water) -> Bool {
  after.calcium_hardness > before.calcium_hardness and targets.applies(:calcium_high, after)
}

// The usual order is alkalinity, pH and then calcium. But a product waits its turn if the index
// has no room for its whole dose and has room for a larger share of another's.
fn next_dose(stage: Stage) -> Dose? {
  claim if result is some(dose) {
    dose.volume == stage.volume and stage.allowed_step(dose) is not none
  }

  goal = targets.goal_for(water: stage.water, start: stage.start)
  options = Product.all.filter_map(product => option_for(stage, product, goal))
  options.min_by(option => -option.percent_of_need)?.dose
}

data Option { dose: Dose, percent_of_need: Int }

// As much of the needed dose as there's room for, or none if that isn't allowed or worthwhile.
fn option_for(stage: Stage, product: Product, goal: Water) -> Option? {
  water = stage.water
  if not is_needed(product, water, goal) { return none }
  needed = largest_dose(stage, product, after => stops_by(goal, product, after))
  dose = largest_dose(stage, product, after => {
    stops_by(goal, product, after)
      and is_within(margin, product, water, after)
      and not stage.is_spoiled(after)
  })

  step = try stage.allowed_step(dose)

  // Baking soda pulls a high pH down, and the index with it, which `is_within` doesn't stop.
  if water.ph < caustic_ph and overshoots(water, step.after) { return none }
  if dose.amount >= needed.amount { return Option { dose, percent_of_need: 100 } }
  if water.is_in_range() {
    progress = (try step.after.index()) - (try water.index())
    if progress.abs() < least_progress { return none }
  }

  Option { dose, percent_of_need: dose.amount * 100 / needed.amount }
}

fn is_needed(product: Product, water: Water, goal: Water) -> Bool {
  match product {
    :baking_soda => water.total_alkalinity < goal.total_alkalinity - targets.alkalinity_tolerance
    :soda_ash => water.ph < goal.ph - targets.ph_tolerance
    :muriatic_acid => water.ph > goal.ph + targets.ph_tolerance
    :calcium_chloride => water.calcium_hardness < goal.calcium_hardness - targets.calcium_tolerance
  }
}

// Whether the reading that the product is for hasn't passed its goal.
fn stops_by(goal: Water, product: Product, after: Water) -> Bool {
  match product {
    :baking_soda => after.total_alkalinity <= goal.total_alkalinity
    :soda_ash => after.ph <= goal.ph
    :muriatic_acid => after.ph >= goal.ph
    :calcium_chloride => after.calcium_hardness <= goal.calcium_hardness
  }
}

// Whether the index hasn't gone more than `bound` past zero, in the direction that the product
// moves it, and the pH hasn't turned harsh.
fn is_within(bound: Index, product: Product, before: Water, after: Water) -> Bool {
  if plan.is_harsher(before, after) { return false }
  lowers_index = product is :muriatic_acid
  index = after.index() else return not lowers_index
  if lowers_index { -index <= bound } else { index <= bound }
}

// Finds the most that leaves the water acceptable, and measures that out.
fn largest_dose(stage: Stage, product: Product, accepts: fn(Water) -> Bool) -> Dose {
  claim result.volume == stage.volume

  volume = stage.volume
  wanted = bisect.last_where(product.limit_for(volume), amount => {
    mixing.mix(stage.water, Dose.measure(product, amount, volume)) is some(after) and accepts(after)
  })

  Dose.measure(product, wanted, volume)
}
