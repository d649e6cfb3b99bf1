// Helpers that read what a pool's plan offers.
import server/scenarios { Reply, TestClient }
import ./scenes { time_at }

// How many steps are done and the amounts that are left, or else why there's no plan.
pub type Offer = steps(Int, List<Int>) | no_plan(Text)

pub fn offer(shown: Reply) -> Offer {
  if shown.json_at("plan") == "null" { return :no_plan(shown.text_at("no_plan_reason")) }
  expect shown.json_at("no_plan_reason") == "null"
  left = List.filled_by(shown.int_at("plan.steps.size"), i => shown.int_at("plan.steps.{i}.amount"))
  :steps(shown.int_at("plan.steps_done"), left)
}

pub fn expect_plan(client: TestClient, pool: Str, expected: Offer, wait_until: Moment?) {
  shown = client.get("{pool}/plan")
  expect offer(shown) == expected
  expect time_at(shown, "wait_until") == wait_until
}
