// The index and the plan for a reading, as they're sent to clients and kept in the cache.
import json { Json }
import server/cached
import ./mixing
import ./plan { Plan, Step }
import ./planner
import ./products { Dose, Liters, Product, Unit }
import ./targets { Concern }
import ./water { Balance, Index, Water }

// It has either a plan or the reason why there's none.
pub data Advice {
  saturation_index: Index?,
  balance: Balance,
  off_target: List<Concern>,
  plan: PlanView?,
  no_plan_reason: NoPlanReason?,
}

pub Advice is Json { writes_null = true }

pub type NoPlanReason = check_solids | check_alkalinity | test_again | no_safe_addition

// `steps` are those that are left. The cache has the whole plan, and progress.stet shortens it.
pub data PlanView { steps: List<StepView>, steps_done: Int, still_off_target: List<Concern> }

// The wait comes after the addition, and the last one is before the pool is tested again.
pub data StepView {
  product: Product,
  amount: Size,
  unit: Unit,
  wait_minutes: Int,
  expected_water: Water,
  expected_index: Index,
}

// This has all that the answer depends on, so an entry can't be out of date. A newer reading or a
// corrected volume asks another question. The id keeps one pool's entries from serving another.
pub data Question { pool_id: Text, volume: Liters, water: Water }
pub Question is Json

pub data Adviser {}

pub Adviser is cached.Source {
  name = "advice"
  ttl = 720h

  fn answer(self, question: Question) -> Advice {
    claim succeeds and is_sound(result, question.water, question.volume)

    advise(question.water, question.volume)
  }
}

pub type Cache = cached.Cache<Adviser>

// The cache keeps JSON. Since that loses nothing, two questions can't share an entry, and an answer
// comes out as it went in.
pub proof fn cache_loses_nothing(question: Question, advice: Advice) {
  claim json.try_decode<Question>(json.encode(question)) == question
  claim json.try_decode<Advice>(json.encode(advice)) == advice
}

fn advise(water: Water, volume: Liters) -> Advice {
  // The figures that are sent keep the rules, and not just the Plan that they're copied from.
  claim is_sound(result, water, volume)

  // Water that's called balanced always has a plan, and a reading that isn't judged never has.
  claim if result.balance is :balanced { result.plan is not none }
  claim if result.balance is :unknown { result.plan is none }

  // If nothing is wrong with the water, nothing is off target after any step, or at the end.
  claim if result.balance is :balanced and result.off_target.is_empty() {
    result.plan is some(offered)
      and offered.still_off_target.is_empty()
      and every step in offered.steps { targets.concerns(step.expected_water).is_empty() }
  }

  // No step is left out, even where the rest would be safe without it.
  claim result.plan?.steps.size == planner.plan_for(water, volume)?.steps.size
  claim (result.plan?.steps.size else 0) <= 12

  // Otherwise a reading could be saved whose plan can never be opened.
  claim never panics
  claim terminates

  offered = planner.plan_for(water, volume).map(made => view_of_plan(made))
  Advice {
    saturation_index: water.index(),
    balance: water.balance(),
    off_target: targets.concerns(water),
    plan: offered,
    no_plan_reason: if offered is none { why_no_plan(water) } else { none },
  }
}

fn why_no_plan(water: Water) -> NoPlanReason {
  match water.contradiction() {
    some(:too_few_solids) => :check_solids
    some(:too_little_alkalinity) => :check_alkalinity
    none => :no_safe_addition
  }
}

fn view_of_plan(made: Plan) -> PlanView {
  PlanView {
    steps: made.steps.map(step => view_of_step(step)),
    steps_done: 0,
    still_off_target: targets.concerns(made.end()),
  }
}

fn view_of_step(step: Step) -> StepView {
  product = step.dose.product
  StepView {
    product,
    amount: step.dose.amount,
    unit: product.unit,
    wait_minutes: product.wait.seconds() / 60,
    expected_water: step.after,
    expected_index: step.after.index() else panic("a step leaves the index in range"),
  }
}

// All that a reader relies on, in the advice for a reading of `water` in a pool of `volume`.
pub spec fn is_sound(advice: Advice, water: Water, volume: Liters) -> Bool {
  contradiction = water.contradiction()
  describes(advice, water) and match (advice.plan, advice.no_plan_reason) {
    (some(offered), none) => contradiction is none
      and offered.steps_done == 0
      and offered.steps.size <= 12
      and is_safe_to_follow(offered, water, volume)
    (none, some(:check_solids)) => contradiction is some(:too_few_solids)
    (none, some(:check_alkalinity)) => contradiction is some(:too_little_alkalinity)
    (none, some(:no_safe_addition)) => contradiction is none and not is_in_range(water.index())
    else => false
  }
}

spec fn describes(advice: Advice, water: Water) -> Bool {
  advice.saturation_index == water.index()
    and advice.balance == water.balance()
    and advice.off_target == targets.concerns(water)
}

pub spec fn is_safe_to_follow(offered: PlanView, start: Water, volume: Liters) -> Bool {
  steps = offered.steps
  end = steps.last()?.expected_water else start
  is_in_range(end.index())
    and offered.still_off_target == targets.concerns(end)
    and every i, step in steps {
      is_safe_after(if i == 0 { start } else { steps[i - 1].expected_water }, step, volume)
    }
}

// Adding just this amount to `before` gives the expected water, which is in range and no harsher.
pub spec fn is_safe_after(before: Water, step: StepView, volume: Liters) -> Bool {
  after = step.expected_water
  follows_label(step, volume)
    and mixing.mix(before, Dose.measure(step.product, step.amount, volume)) == after
    and after.index() == step.expected_index
    and is_in_range(step.expected_index)
    and min(before.ph, 7.0) <= after.ph <= max(before.ph, 8.2)
}

// These are the figures in NOTES.md. They repeat Product's on purpose, so that a slip there shows.
pub spec fn follows_label(step: StepView, volume: Liters) -> Bool {
  (unit, scoop, most_per_1000_liters, wait_hours) = match step.product {
    :baking_soda => (Unit.g, 25, 80, 6)
    :soda_ash => (Unit.g, 5, 24, 6)
    :muriatic_acid => (Unit.ml, 5, 25, 4)
    :calcium_chloride => (Unit.g, 25, 120, 12)
  }

  step.unit == unit
    and step.wait_minutes == wait_hours * 60
    and step.amount % scoop == 0
    and 0 < step.amount * 1000 <= most_per_1000_liters * volume
}

spec fn is_in_range(index: Index?) -> Bool { index is some(known) and -0.3 <= known <= 0.3 }
