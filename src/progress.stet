// What's left of a reading's plan, given the additions that the reading doesn't show. Only this
// module gives the reason `test_again`.
import ./addition_store { SavedAddition }
import ./advice { Advice, PlanView, StepView }
import ./mixing
import ./plan
import ./products { Dose, Liters }
import ./reading_store { SavedReading }
import ./state { Addition }
import ./targets
import ./water { Water }

// `whole` is the advice for the water of the `latest` reading. `counted` has the additions that
// hadn't mixed in when it was taken, in the order that they do.
pub fn advice_after(
  whole: Advice,
  latest: SavedReading,
  volume: Liters,
  counted: [SavedAddition],
) -> Advice {
  // Only the plan and the reason change.
  claim result == Advice { ..whole, plan: result.plan, no_plan_reason: result.no_plan_reason }

  // A mistimed reading never has a plan.
  claim if latest.reading.is_mistimed {
    result.plan is none
      and if whole.no_plan_reason is some(:check_solids | :check_alkalinity) {
        result.no_plan_reason == whole.no_plan_reason
      } else {
        result.no_plan_reason is some(:test_again)
      }
  }

  // Any other's advice changes only if something counts.
  claim if not latest.reading.is_mistimed {
    if counted.is_empty() or whole.no_plan_reason is some(:check_solids | :check_alkalinity) {
      result == whole
    } else if whole.plan is some(made)
        and are_first_steps(counted, made.steps, latest.taken_at)
        and water_after(latest.reading.water, volume, counted) is some(dosed)
        and rest_of(made, counted.size, dosed, volume) is some(left) {
      result.no_plan_reason == whole.no_plan_reason and result.plan == left
    } else {
      result.plan is none and result.no_plan_reason is some(:test_again)
    }
  }

  // The saved times can't say which additions a mistimed reading shows.
  if not latest.reading.is_mistimed {
    if counted.is_empty() or has_contradiction(whole) { return whole }
    if whole.plan is some(made)
        and follows(counted, made.steps, latest.taken_at)
        and mix_in(counted, latest.reading.water, volume) is some(dosed)
        and rest_of(made, counted.size, dosed, volume) is some(left) {
      return Advice { ..whole, plan: left }
    }
  }

  reason = if has_contradiction(whole) { whole.no_plan_reason } else { :test_again }
  Advice { ..whole, plan: none, no_plan_reason: reason }
}

fn has_contradiction(whole: Advice) -> Bool {
  whole.no_plan_reason is some(:check_solids | :check_alkalinity)
}

// Additions that keep their waits mix in in the order that they were added, so there's no need to
// sort them again.
fn follows(counted: [SavedAddition], steps: [StepView], taken_at: Moment) -> Bool {
  claim result == are_first_steps(counted, steps, taken_at)

  if counted.size > steps.size { return false }
  for i, done in counted {
    ready_at = if i == 0 { taken_at } else { counted[i - 1].mixed_at }
    if not matches(done.addition, steps[i]) or done.addition.added_at < ready_at { return false }
  }

  true
}

fn matches(addition: Addition, step: StepView) -> Bool {
  addition.product == step.product and (addition.amount - step.amount).abs() <= step.amount / 10
}

fn mix_in(added: [SavedAddition], start: Water, volume: Liters) -> Water? {
  claim result == water_after(start, volume, added)

  var water = start
  for done in added {
    water = try mixing.mix_amount(water, done.addition.product, done.addition.amount, volume)
  }

  water
}

// The steps after the first `steps_done`, predicted from the water that those really left. They
// were chosen for exact amounts, so this is none if they aren't safe to follow from there.
fn rest_of(made: PlanView, steps_done: Size, dosed: Water, volume: Liters) -> PlanView? {
  require steps_done <= made.steps.size

  claim if result is some(left) { is_rest(left, made, steps_done) }
  claim if result is some(left)
      and every step in made.steps { advice.follows_label(step, volume) } {
    advice.is_safe_to_follow(left, dosed, volume)
  }

  // They're never withheld if they're safe.
  claim every left: PlanView {
    if is_rest(left, made, steps_done) and advice.is_safe_to_follow(left, dosed, volume) {
      result == left
    }
  }

  var water = dosed, steps = List<StepView>()
  for at, step in made.steps[steps_done..] {
    invariant steps.size == at and water == (steps.last()?.expected_water else dosed)
    invariant every i, kept in steps { is_same_dose(kept, made.steps[steps_done + i]) }
    invariant every i, kept in steps {
      if advice.follows_label(made.steps[steps_done + i], volume) {
        advice.is_safe_after(if i == 0 { dosed } else { steps[i - 1].expected_water }, kept, volume)
      }
    }

    invariant every left: PlanView {
      if is_rest(left, made, steps_done) and advice.is_safe_to_follow(left, dosed, volume) {
        steps == left.steps[..at]
      }
    }

    water = (try plan.safe_step(water, Dose.measure(step.product, step.amount, volume))).after
    expected_index = water.index() else panic("a step leaves the index in range")
    steps.push(StepView { ..step, expected_water: water, expected_index })
  }

  // With no steps left, nothing has checked where the plan ends.
  if not water.is_in_range() { return none }
  PlanView { steps, steps_done, still_off_target: targets.concerns(water) }
}

// It has just the steps after those that are done, so none is repeated and nothing is topped up.
spec fn is_rest(left: PlanView, made: PlanView, steps_done: Int) -> Bool {
  left.steps_done == steps_done
    and 0 <= steps_done
    and steps_done + left.steps.size == made.steps.size
    and every i, step in left.steps { is_same_dose(step, made.steps[steps_done + i]) }
}

spec fn is_same_dose(a: StepView, b: StepView) -> Bool {
  a.product == b.product
    and a.amount == b.amount
    and a.unit == b.unit
    and a.wait_minutes == b.wait_minutes
}

// None came before the reading, each is within 10% of the next step, and each waited for the one
// before.
spec fn are_first_steps(counted: [SavedAddition], steps: [StepView], taken_at: Moment) -> Bool {
  counted.size <= steps.size
    and (counted.first()?.addition.added_at else taken_at) >= taken_at
    and every i, done in counted {
      done.addition.product == steps[i].product
        and 90 * steps[i].amount <= 100 * done.addition.amount <= 110 * steps[i].amount
    }
    and every i in 1..counted.size { counted[i].addition.added_at >= counted[i - 1].mixed_at }
}

// The harm that must never happen is a dose for other water than the pool now has. So whatever was
// added, if a plan is offered, it's safe to follow from the water that those additions have left.
pub proof fn suits_dosed_water(
  whole: Advice,
  latest: SavedReading,
  volume: Liters,
  counted: [SavedAddition],
) {
  require advice.is_sound(whole, latest.reading.water, volume)

  claim if advice_after(whole, latest, volume, counted).plan is some(left) {
    counted.size <= 12
      and left.steps_done == counted.size
      and water_after(latest.reading.water, volume, counted) is some(dosed)
      and advice.is_safe_to_follow(left, dosed, volume)
  }
}

// Additions of just the planned amounts leave the rest of the plan as it was.
pub proof fn exact_amounts_change_nothing(
  whole: Advice,
  made: PlanView,
  latest: SavedReading,
  volume: Liters,
  counted: [SavedAddition],
) {
  require advice.is_sound(whole, latest.reading.water, volume), whole.plan == made
  require not latest.reading.is_mistimed, are_first_steps(counted, made.steps, latest.taken_at)
  require every i, done in counted { done.addition.amount == made.steps[i].amount }

  spec rest = PlanView { ..made, steps: made.steps[counted.size..], steps_done: counted.size }
  claim advice_after(whole, latest, volume, counted) == Advice { ..whole, plan: rest }

  water = latest.reading.water
  exact_amounts_mix_as_planned(made, water, volume, counted)
  dosed = if counted.size == 0 { water } else { made.steps[counted.size - 1].expected_water }
  prove is_rest(rest, made, counted.size)
  prove advice.is_safe_to_follow(rest, dosed, volume)
}

proof fn exact_amounts_mix_as_planned(
  made: PlanView,
  water: Water,
  volume: Liters,
  added: [SavedAddition],
) {
  require advice.is_safe_to_follow(made, water, volume), added.size <= made.steps.size
  require every i, done in added {
    done.addition.product == made.steps[i].product and done.addition.amount == made.steps[i].amount
  }

  claim water_after(water, volume, added)
    == if added.size == 0 { water } else { made.steps[added.size - 1].expected_water }

  if added.size > 0 {
    exact_amounts_mix_as_planned(made, water, volume, added[..added.size - 1])
  }
}

// This is none if an addition's effect can't be predicted.
spec fn water_after(start: Water, volume: Liters, added: [SavedAddition]) -> Water? {
  last = added.last()?.addition else return start
  before = try water_after(start, volume, added[..added.size - 1])
  mixing.mix_amount(before, last.product, last.amount, volume)
}
