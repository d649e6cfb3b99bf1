// Helpers that read what a pool's plan offers, and how long to wait.
import server/scenarios { Reply, TestClient, kill, start }
import ./scenes { time_at }

// How many steps are done and the amounts that are left, or else why there's no plan.
pub type Offer = steps(Int, List<Int>) | no_plan(Text)

pub fn offer(shown: Reply) -> Offer {
  if shown.json_at("plan") == "null" { return :no_plan(shown.text_at("no_plan_reason")) }
  expect shown.json_at("no_plan_reason") == "null"
  left = List.filled_by(shown.int_at("plan.steps.size"), i => shown.int_at("plan.steps.{i}.amount"))
  :steps(shown.int_at("plan.steps_done"), left)
}

pub fn expect_plan(client: TestClient, pool: Str, expected: Offer, wait_until: Moment?) {
  shown = client.get("{pool}/plan")
  expect offer(shown) == expected
  expect time_at(shown, "wait_until") == wait_until
}

// Opens the plan, and expects a restart to leave it the same.
pub fn plan_across_restart(client: TestClient, pool: Str) -> Reply {
  shown = client.get("{pool}/plan")
  kill()
  start([])
  expect client.get("{pool}/plan").body == shown.body
  shown
}

pub fn last_mixed_at(client: TestClient, pool: Str) -> Moment {
  time_at(client.get("{pool}/additions"), "additions.0.mixed_at") else panic("it has a time")
}
