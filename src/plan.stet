// A sequence of additions that's safe to follow. Only this module can make or extend one, so its
// claims hold however the doses were chosen.
import ./mixing
import ./products { Dose, Liters }
import ./targets
import ./water { Water }

pub data Step { before: Water, dose: Dose, after: Water }

pub type Plan {
  pub readonly volume: Liters,
  pub readonly start: Water,
  pub readonly steps: List<Step>,
}
  // There's no plan for a reading that can't be true, not even one that adds nothing.
  claim @start.contradiction() is none

  // Each step starts from the water that the last one left, and ends as predicted for this pool.
  claim every i, step in @steps {
    step.before == if i == 0 { @start } else { @steps[i - 1].after }
  }
  claim every step in @steps { mixing.mix(step.before, step.dose) == step.after }
  claim every step in @steps { step.dose.volume == @volume and step.dose.amount > 0 }

  // The index is in range after every addition, or from the start if there are none.
  claim every step in @steps { is_in_range(step.after) }
  claim @steps.size > 0 or is_in_range(@start)

  // No addition takes the pH outside 7.0 to 8.2, or further outside than it was.
  claim every step in @steps { step.after.ph >= 7.0 or step.after.ph >= step.before.ph }
  claim every step in @steps { step.after.ph <= 8.2 or step.after.ph <= step.before.ph }

  // Water that's balanced and on target stays on target, after every addition.
  claim if is_in_range(@start) and targets.concerns(@start).is_empty() {
    every step in @steps { targets.concerns(step.after).is_empty() }
  }

spec fn is_in_range(water: Water) -> Bool { water.index() is some(index) and -0.3 <= index <= 0.3 }

// The plan that adds nothing, which is only safe for water that's balanced already.
pub fn Plan.empty(start: Water, volume: Liters) -> Plan? {
  claim (result is not none) == (is_in_range(start) and start.contradiction() is none)
  claim if result is some(plan) {
    plan.start == start and plan.volume == volume and plan.steps.size == 0
  }

  if start.balance() is :balanced { Plan { volume, start, steps: [] } } else { none }
}

// The plan that adds one dose, if that's allowed. The water needn't be balanced before it.
pub fn Plan.starting_with(start: Water, dose: Dose) -> Plan? {
  claim if result is some(plan) { plan.start == start and plan.volume == dose.volume }
  claim if result is some(plan) { plan.steps.size == 1 }

  Plan {
    volume: dose.volume,
    start,
    steps: [try Stage.first(start, dose.volume).allowed_step(dose)],
  }
}

// This plan followed by one more dose, if that's allowed.
pub fn Plan.followed_by(take self, dose: Dose) -> Plan? {
  require dose.volume == @volume

  claim if result is some(plan) { plan.start == @start and plan.volume == @volume }
  claim if result is some(plan) { plan.steps.size == @steps.size + 1 }
  claim (result is not none) == (@next_stage().allowed_step(dose) is not none)

  step = try @next_stage().allowed_step(dose)
  Plan { ..self, steps: @steps + [step] }
}

// This plan with another dose in place of its last, if that's allowed.
pub fn Plan.ending_with(self, dose: Dose) -> Plan? {
  require dose.volume == @volume

  claim if result is some(plan) { plan.start == @start and plan.volume == @volume }
  claim if result is some(plan) { plan.steps.size == @steps.size }

  step = try (try @last_stage()).allowed_step(dose)
  Plan { ..self, steps: @steps[..@steps.size - 1] + [step] }
}

// The water once the whole plan has been followed.
pub fn Plan.end(self) -> Water {
  claim is_in_range(result)

  @steps.last()?.after else @start
}

// A point in a plan at which a dose may be added. `start` is the water as it was tested, and
// `water` is what the steps so far have left. Only this module pairs them, so they can't be
// swapped.
pub type Stage { pub readonly volume: Liters, pub readonly start: Water, pub readonly water: Water }

pub fn Stage.first(start: Water, volume: Liters) -> Stage { Stage { volume, start, water: start } }

// Where another step would be added.
pub fn Plan.next_stage(self) -> Stage { Stage { volume: @volume, start: @start, water: @end() } }

// Where the last step was added.
pub fn Plan.last_stage(self) -> Stage? {
  Stage { volume: @volume, start: @start, water: (try @steps.last()).before }
}

// A step that the plan may have here. The targets aren't part of being safe, since amounts that
// were poured roughly may miss them.
pub fn Stage.allowed_step(self, dose: Dose) -> Step? {
  step = try safe_step(@water, dose)
  if @is_spoiled(step.after) { none } else { step }
}

// Whether water that had nothing wrong with it would now be off target.
pub fn Stage.is_spoiled(self, after: Water) -> Bool {
  targets.are_met(@start) and @start.is_in_range() and not targets.are_met(after)
}

pub fn safe_step(before: Water, dose: Dose) -> Step? {
  if dose.amount == 0 { return none }
  after = try mixing.mix(before, dose)
  if not after.is_in_range() or is_harsher(before, after) { return none }
  Step { before, dose, after }
}

// The index alone would allow acidic water with a lot of calcium, or caustic water with little.
pub fn is_harsher(before: Water, after: Water) -> Bool {
  after.ph < min(before.ph, 7.0) or after.ph > max(before.ph, 8.2)
}
