// Chooses the products and their order, and asks sizing.stet how much of each to add. A Plan
// accepts only safe steps, so a poor choice here can make a plan less useful, but not unsafe.
import ./mixing
import ./plan { Plan, Stage }
import ./products { Dose, Liters, Product }
import ./sizing
import ./targets { Concern }
import ./water { Index, Water }

// A prediction this far from the reading isn't worth following, so the pool is tested again.
pub const max_steps = 12

// A dose that's cut short has to move the index this much to be worth a step and its wait.
const least_progress: Index = 0.03

// Returns none if the reading contradicts itself, or if the water is out of range and no single
// addition brings it in.
pub fn plan_for(water: Water, volume: Liters) -> Plan? {
  claim if result is some(made) { made.start == water and made.volume == volume }
  claim if result is some(made) { made.steps.size <= 12 }
  claim if water.balance() is :balanced { result is not none }

  var made = try (Plan.empty(water, volume) else rescue(water, volume))
  for turn in made.steps.size..max_steps {
    // Without this, the prover has to assume that planning returns.
    invariant made.start == water and made.volume == volume and made.steps.size <= turn

    dose = next_dose(made.next_stage()) else break
    made = with_less_soda_ash(made, dose)
      else made.followed_by(dose)
      else panic("next_dose offers only allowed doses")
  }

  made
}

// Soda ash raises the alkalinity, which lowers the pH's goal, so acid may come next just to take
// part of it back. This is the plan with less soda ash in place of that acid, if it leaves nothing
// more off target.
fn with_less_soda_ash(made: Plan, next: Dose) -> Plan? {
  claim if result is some(plan) { plan.start == made.start and plan.volume == made.volume }
  claim if result is some(plan) { plan.steps.size == made.steps.size }

  last = try made.steps.last()
  soda_ash = Product.soda_ash
  if last.dose.product != soda_ash or next.product is not :muriatic_acid { return none }
  undone = try mixing.mix(last.after, next)

  // Aim for the pH that the acid would leave. That's with a little less alkalinity, so if it falls
  // short of the range or the target, go on until one more scoop reaches them.
  aimed = sizing.largest_dose(try made.last_stage(), soda_ash, after => {
    after.ph <= undone.ph or after.is_under_range() or is_new(:alkalinity_low, after, undone)
  })

  for amount in [aimed.amount, aimed.amount + soda_ash.scoop] {
    if amount >= last.dose.amount { break }
    lighter = made.ending_with(Dose.measure(soda_ash, amount, made.volume)) else continue
    if not Concern.all.any(concern => is_new(concern, lighter.end(), undone)) { return lighter }
  }

  none
}

fn is_new(concern: Concern, water: Water, compared_to: Water) -> Bool {
  targets.applies(concern, water) and not targets.applies(concern, compared_to)
}

// Brings unbalanced water into range, if possible by a dose that it needs anyway.
fn rescue(water: Water, volume: Liters) -> Plan? {
  claim if result is some(made) { made.start == water and made.volume == volume }
  claim if result is some(made) { made.steps.size == 1 }

  stage = Stage.first(water, volume)
  Plan.starting_with(water, next_dose(stage) else rescue_dose(stage))
}

// The pH comes first, because it's the easiest to put back. Only fresh water takes calcium out, so
// water that has enough gets more only if nothing else will do. The last resort is to make it too
// hard, by the fewest scoops.
fn rescue_dose(stage: Stage) -> Dose {
  claim result.volume == stage.volume

  others: List<Product> = [:muriatic_acid, :soda_ash, :baking_soda]
  calcium = Product.calcium_chloride
  dose = if targets.applies(:calcium_low, stage.water) {
    rescue_by(others + [calcium], stage)
  } else {
    rescue_by(others, stage) else rescue_by([calcium], stage)
  }

  dose else sizing.fewest_scoops(stage, calcium)
}

// Stops at the margin that the index comes to first, and goes further only if whole scoops of each
// product fall short of the range. None of these doses makes the water too hard.
fn rescue_by(products: [Product], stage: Stage) -> Dose? {
  claim if result is some(dose) { dose.volume == stage.volume }

  for stop in [sizing.Stop.near_margin, :zero, :far_end] {
    for product in products {
      dose =
        sizing.into_range(stop, stage, product, after => not is_overhardened(stage.water, after))
      if dose is not none { return dose }
    }
  }

  none
}

fn is_overhardened(before: Water, after: Water) -> Bool {
  after.calcium_hardness > before.calcium_hardness and targets.applies(:calcium_high, after)
}

// The usual order is alkalinity, pH and then calcium. But a product waits its turn if the index
// has no room for its whole dose and has room for a larger share of another's.
fn next_dose(stage: Stage) -> Dose? {
  claim if result is some(dose) {
    dose.volume == stage.volume and stage.allowed_step(dose) is not none
  }

  goal = targets.goal_for(water: stage.water, start: stage.start)
  options = Product.all.filter_map(product => option_for(stage, product, goal))
  options.min_by(option => -option.percent_of_need)?.dose
}

data Option { dose: Dose, percent_of_need: Int }

// As much of the needed dose as there's room for, or none if that isn't allowed or worthwhile.
fn option_for(stage: Stage, product: Product, goal: Water) -> Option? {
  water = stage.water
  if not is_needed(product, water, goal) { return none }
  step = try sizing.up_to_margin(stage, product, after => stops_by(goal, product, after))
  dose = step.dose
  needed = sizing.largest_dose(stage, product, after => stops_by(goal, product, after))
  if dose.amount >= needed.amount { return Option { dose, percent_of_need: 100 } }
  if water.is_in_range() {
    progress = (try step.after.index()) - (try water.index())
    if progress.abs() < least_progress { return none }
  }

  Option { dose, percent_of_need: dose.amount * 100 / needed.amount }
}

fn is_needed(product: Product, water: Water, goal: Water) -> Bool {
  match product {
    :baking_soda => water.total_alkalinity < goal.total_alkalinity - targets.alkalinity_tolerance
    :soda_ash => water.ph < goal.ph - targets.ph_tolerance
    :muriatic_acid => water.ph > goal.ph + targets.ph_tolerance
    :calcium_chloride => water.calcium_hardness < goal.calcium_hardness - targets.calcium_tolerance
  }
}

// Whether the reading that the product is for hasn't passed its goal.
fn stops_by(goal: Water, product: Product, after: Water) -> Bool {
  match product {
    :baking_soda => after.total_alkalinity <= goal.total_alkalinity
    :soda_ash => after.ph <= goal.ph
    :muriatic_acid => after.ph >= goal.ph
    :calcium_chloride => after.calcium_hardness <= goal.calcium_hardness
  }
}
