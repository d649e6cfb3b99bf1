// What's left of a reading's plan, given the additions that the reading doesn't show.
import ./advice { Advice, PlanView, StepView }
import ./dosing { Recorded }

// `whole` is the advice for a reading that was taken at `taken_at`. `counted` has the additions
// that hadn't mixed in by then, in the order that they do.
pub fn advice_after(take whole: Advice, taken_at: Moment, counted: [Recorded]) -> Advice {
  if counted.is_empty() or whole.no_plan_reason is some(:check_solids | :check_alkalinity) {
    return whole
  }

  if whole.plan is some(made) and follows(counted, made.steps, taken_at) {
    left = PlanView { ..made, steps: made.steps[counted.size..], steps_done: counted.size }
    return Advice { ..whole, plan: left }
  }

  Advice { ..whole, plan: none, no_plan_reason: :test_again }
}

// Additions that keep their waits mix in in the order that they were added, so there's no need to
// sort them again.
fn follows(counted: [Recorded], steps: [StepView], taken_at: Moment) -> Bool {
  if counted.size > steps.size { return false }
  for i, done in counted {
    ready_at = if i == 0 { taken_at } else { counted[i - 1].mixed_at }
    is_step = done.addition.product == steps[i].product and done.addition.amount == steps[i].amount
    if not is_step or done.addition.added_at < ready_at { return false }
  }

  true
}
