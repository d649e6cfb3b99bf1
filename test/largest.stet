// Runs the built server at its largest sizes, on real sockets and files.
import exec
import json { Json }
import settings
import tasks
import web

data Joined is Json { token: Text }
data Saved is Json { id: Text }
data NewKey is Json { key: Text }
data Step is Json { product: Text, amount: Int, wait_minutes: Int }
data Steps is Json { steps: List<Step> }
data Basis is Json { reading_id: Text }
data CurrentPlan is Json { based_on: Basis, plan: Steps }
data Added is Json { id: Text, mixed_at: Moment }
data Additions is Json { additions: List<Added> }
data NoPlan is Json { no_plan_reason: Text, wait_until: Moment }

const most_pools = 1_000
const reading_count = 3_000
const addition_count = 3_000

// This takes nine additions or more to put right.
const neglected = """
  \{"ph": 8.4, "total_alkalinity": 60, "calcium_hardness": 50, "cyanuric_acid": 100,
   "dissolved_solids": 1000, "temperature_celsius": 27}
  """

// Starts the server, and waits until it says that it's ready.
fn start() -> exec.Child {
  program = settings.program("PROGRAM") else panic("PROGRAM isn't set")
  options = exec.Start { output: :pipe, overrides: exec.any_environment() }
  :started(server) = exec.start(program, options) else panic("the server didn't start")
  if Exec.stream(server, :output)?.next() is none { panic("the server didn't start") }
  server
}

fn addition(product: Str, amount: Int, added_at: Moment) -> Text {
  json.object().put("product", product).put("amount", amount).put("added_at", added_at).finish()
}

fn largest_addition(added_at: Moment) -> Text {
  addition("calcium_chloride", 100_000_000, added_at)
}

// Records each step 1% short, in a pool whose reading is old enough for all of their waits.
fn follow_plan(api: web.Client, id: Str) {
  var time = Clock.now() - 240h
  dated: Text = "{neglected.trim_suffix("}")}, \"taken_at\": \"{time}\"}"
  _ = api.post_json<Saved>("/pools/{id}/readings", dated)
  whole = api.get_json<CurrentPlan>("/pools/{id}/plan").plan.steps
  for i, step in whole {
    short = addition(step.product, step.amount - step.amount / 100, time)
    _ = api.post_json<Added>("/pools/{id}/additions", short)
    time += 1m * step.wait_minutes
    left = api.get_json<CurrentPlan>("/pools/{id}/plan").plan.steps
    if left != whole[i + 1..] { panic("a step that's 1% short isn't done") }
  }
}

fn main() {
  url = settings.url("URL") else panic("URL isn't set")
  var api = web.Client { site: web.site(url) }, server = start()
  token = api.post_json<Joined>("/join", `{"name": "ann", "password": "a long password"}`).token
  api.auth = web.bearer_from_secret(copy token, url)

  details = json.object().put("name", "é".repeat(200)).put("volume_liters", 100_000_000).finish()
  pools = tasks.map_index(most_pools, _ => api.post_json<Saved>("/pools", details), max_tasks: 16)
  id = pools[0].id
  _ = tasks.map_index(
    reading_count,
    _ => api.post_json<Saved>("/pools/{id}/readings", neglected),
    max_tasks: 16,
  )

  // One a day for eight years, which have all mixed in.
  today = Clock.now()
  _ = tasks.map_index(
    addition_count,
    i => api.post_json<Added>("/pools/{id}/additions", largest_addition(today - 24h * (i + 1))),
    max_tasks: 16,
  )

  key = api.post_json<NewKey>("/pools/{id}/keys", `{"label": "Deep end"}`).key
  strip = web.Client { site: web.site(url), auth: web.bearer_from_secret(copy key, url) }
  latest = strip.post_json<Saved>("/strip/readings", neglected)
  offered = api.get_json<CurrentPlan>("/pools/{id}/plan")
  if offered.based_on.reading_id != latest.id { panic("the plan isn't for the latest reading") }
  if offered.plan.steps.size < 9 { panic("the plan is cut short") }

  _ = exec.stop(server, :kill, 0s)
  server = start()
  if api.get_json<CurrentPlan>("/pools/{id}/plan") != offered { panic("a crash changed the plan") }

  last = api.post_json<Added>("/pools/{id}/additions", largest_addition(today))
  withheld = api.get_json<NoPlan>("/pools/{id}/plan")
  if withheld != (NoPlan { no_plan_reason: "test_again", wait_until: last.mixed_at }) {
    panic("the plan ignores an addition")
  }

  page = api.get_json<Additions>("/pools/{id}/additions?limit=200").additions
  if page.size != 200 or page[0] != last { panic("the list doesn't start from the latest") }

  follow_plan(api, pools[1].id)
  _ = api.request("/pools/{id}", web.Request { method: "DELETE" })
  if exec.stop(server, :term, 10s) is not :exited(0) { panic("the server didn't stop cleanly") }
}
