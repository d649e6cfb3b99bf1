// Steps that the tests of the routes share. They run the real server on a simulated network, disk
// and clock.
import json
import server/scenarios { Reply, TestClient, anonymous, as_user, checkpoint }
import ./main
import ./products { Liters, Product }
import ./water { Water }

pub fn with_server(scene: fn()) { scenarios.run(main.main, scene) }

pub fn sign_up(name: Str) -> TestClient {
  as_user(name).with_login(anonymous().post("/join", "name={name}&password={name}+password", :form))
}

pub fn log_in(name: Str) -> TestClient {
  as_user(name)
    .with_login(anonymous().post("/login", "name={name}&password={name}+password", :form))
}

// Adds a pool, and returns its path.
pub fn add_pool(manager: TestClient, volume: Liters = 50_000) -> Text {
  details = json.object().put("name", "{manager.name}'s pool").put("volume_liters", volume)
  "/pools/{manager.post("/pools", details.finish()).text_at("id")}"
}

pub fn id_of(person: TestClient) -> Text { person.get("/me").text_at("id") }

// Gives a person a role in the pool, and returns their id.
pub fn share(manager: TestClient, pool: Str, person: TestClient, role: Str) -> Text {
  body = json.object().put("role", role).finish()
  manager.put("{pool}/people/{id_of(person)}", body).text_at("id")
}

// A test strip that has a new key for the pool.
pub fn add_strip(manager: TestClient, pool: Str) -> TestClient {
  key = manager.post("{pool}/keys", `{"label":"Deep end"}`).text_at("key")
  as_user("{manager.name}-strip").with_header("authorization", "Bearer {key}")
}

// The body of a request that records this water.
pub fn reading(water: Water, taken_at: Moment? = none) -> Text {
  fields = json.encode(water)
  time = taken_at else return fields
  "{fields.trim_suffix("}")},\"taken_at\":\"{time}\"}"
}

// The body of a request that records this addition.
pub fn addition(product: Product, amount: Int, added_at: Moment? = none) -> Text {
  fields = json.object().put("product", product.name).put("amount", amount)
  time = added_at else return fields.finish()
  fields.put("added_at", time).finish()
}

// A strip's key says which pool it's for, so strips have one route for all pools.
pub fn readings_path(sender: TestClient, pool: Str) -> Text {
  if sender.name.ends_with("-strip") { "/strip/readings" } else { "{pool}/readings" }
}

// The sender is a person, or a strip from `add_strip`.
pub fn send_reading(
  sender: TestClient,
  pool: Str,
  water: Water,
  taken_at: Moment? = none,
) -> Reply {
  sender.post(readings_path(sender, pool), reading(water, taken_at))
}

pub fn send_addition(
  sender: TestClient,
  pool: Str,
  product: Product,
  amount: Int,
  added_at: Moment? = none,
) -> Reply {
  sender.post("{pool}/additions", addition(product, amount, added_at))
}

// These two are for a test that needs no more of the reply than that it's a 201.
pub fn record_reading(sender: TestClient, pool: Str, water: Water, taken_at: Moment? = none) {
  expect send_reading(sender, pool, water, taken_at).status() == 201
}

pub fn record_addition(
  sender: TestClient,
  pool: Str,
  product: Product,
  amount: Int,
  added_at: Moment? = none,
) {
  expect send_addition(sender, pool, product, amount, added_at).status() == 201
}

// The reply to opening the plan of a new pool, which has just had this reading.
pub fn fresh_plan(manager: TestClient, water: Water, volume: Liters = 50_000) -> Reply {
  pool = add_pool(manager, volume)
  record_reading(manager, pool, water)
  manager.get("{pool}/plan")
}

// The ids on the first page of the pool's "readings" or "additions".
pub fn listed_ids(client: TestClient, pool: Str, list: Str) -> List<Text> {
  listed = client.get("{pool}/{list}")
  List.filled_by(listed.int_at("{list}.size"), i => listed.text_at("{list}.{i}.id"))
}

pub fn now() -> Moment { Moment.from_ms(checkpoint().at) }

pub fn time_at(reply: Reply, field: Str) -> Moment? {
  json.decode<Moment?>(reply.json_at(field)) catch _ { panic("it isn't a time") }
}
